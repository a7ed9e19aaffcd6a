// Where a head moves a pledge from a duplicate to its kept request.
import calls { Seen }
import widgets/toasts
import ../../share/days { in_days }
import ../../share/direction { quoted }
import ../../src/ledger { Entry }
import ../../src/moves { Move }
import ./lasting_question

pub view MovablePledges(entries: List<Entry>) {
  <ul class="list">
    for entry in entries key entry.stake.id {
      kept = entry.move?.kept else continue
      <li>
        <div>
          <a href="/requests/{entry.request_id}"><bdi>{entry.title}</bdi></a>
          " → "
          <a href="/requests/{kept.id}"><bdi>{kept.title}</bdi></a>
          <small>"{in_days(entry.stake.days)} from {entry.quarter.title()}"</small>
        </div>
        <MoveButton entry={entry}/>
      </li>
    }
  </ul>
}

pub view MoveButton(entry: Entry) {
  move = entry.move else return

  <button
    class="small"
    aria-label="Move {in_days(move.days)} from {entry.title}"
    on.click={await send_move(entry, move)}
  >
    "Move"
  </button>
}

fn send_move(entry: Entry, move: Move) {
  (title, amount) = (move.kept.title, in_days(move.days))
  part = if move.days < entry.stake.days {
    "{move.days} of your {entry.stake.days} days"
  } else {
    amount
  }

  outcome = if move.completes {
    "will complete it. It will join the build queue, and nobody will be able to withdraw their pledge"
  } else {
    "won't complete it"
  }

  is_sure = await lasting_question.ask(
    "Move {part} to {quoted(title)}?",
    "It costs {in_days(move.price)}, and this {outcome}. Your days stay charged to {entry.quarter.title()}.",
    "Move {amount}",
  )
  if not is_sure { return }

  // allow(unchecked-edit): This is the move in her question, which a refresh doesn't change.
  await Server.moves.move(Seen.of(move))
  if move.completes {
    toasts.show("{quoted(title)} is fully backed, and has joined the queue.", kind: :success)
  } else {
    toasts.show("You've moved {amount} to {quoted(title)}.", kind: :success)
  }
}
