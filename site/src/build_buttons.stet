// The web team's buttons for moving a request through the queue.
import widgets/dialog
import ../../share/direction { quoted }
import ../../src/board { Card }
import ../../src/queue
import ./lasting_question

pub view StartButton(card: Card) {
  <button
    class="primary"
    aria-label="Start building {card.title}"
    on.click={await Server.queue.start(card.id)}
  >
    "Start building"
  </button>
}

// For a request that's being built.
pub view BuildingButtons(card: Card) {
  <ShipButton card={card}/>
  <button class="ghost" aria-label="Put back {card.title}" on.click={await send_put_back(card)}>
    "Put back"
  </button>
}

view ShipButton(card: Card) {
  <button
    aria-label="Mark shipped: {card.title}"
    on.click={
      if await dialog.confirm(
        "Has {quoted(card.title)} shipped?",
        detail: "This can't be undone.",
        accept: "It has shipped",
      ) {
        await Server.queue.ship(card.id)
      }
    }
  >
    "Mark shipped"
  </button>
}

fn send_put_back(card: Card) {
  is_sure = await lasting_question.ask(
    "Put {quoted(card.title)} back in the queue?",
    "It will be number 1, unless a request that was fully backed before it has been put back too. It can't ship until it's been started again.",
    "Put it back",
  )
  if is_sure { await Server.queue.put_back(card.id) }
}
