// The button that takes a pledge back.
import calls
import widgets/dialog
import widgets/toasts
import ../../share/days { in_days }
import ../../share/direction { quoted }
import ../../src/ledger { Entry }
import ../../src/withdrawals

pub view WithdrawButton(entry: Entry) {
  live decision = calls.deciding_on(entry.stake)
  live amount = in_days(entry.stake.days)

  // A pledge from this quarter can simply be made again, so only a lapsed one needs a warning.
  fn withdraw() {
    if entry.stake.has_lapsed {
      is_sure = await dialog.confirm(
        "Withdraw {@amount} from {entry.quarter.title()}?",
        detail: "That quarter is over, so you won't be able to pledge these days to anything else.",
        accept: "Give them up",
        is_destructive: true,
      )
      if not is_sure { return }
    }

    done = "You've withdrawn {@amount} from {quoted(entry.title)}."
    await Server.withdrawals.withdraw(@decision.seen)
    toasts.show(done)
  }

  if entry.may_withdraw {
    <button
      class="small"
      aria-label="Withdraw {@amount} from {entry.title}"
      on.click={await withdraw()}
    >
      "Withdraw"
    </button>
  }
}
