// Shows a lead what each backer would get back, and asks why a request is being abandoned.
import calls
import widgets/dialog
import ../../share/days { in_days, most_days }
import ../../share/direction { isolated }
import ../../src/abandoning { Plan }
import ../../src/board { Share }

pub view AbandonDialog(plan: Plan, shares: List<Share>, on.close) {
  live decision = calls.deciding_on(plan)

  <dialog.Dialog aria-label="Abandon this request?" on.close={on.close()}>
    <h2>"Abandon this request?"</h2>
    <p>
      "It will leave the queue for good. These days will be added to its backers' allowances for {plan.quarter.title()}."
    </p>
    <ul id="paybacks">
      for share in shares key share.department.id {
        payback =
          plan.paybacks.first_where(it => it.department_id == share.department.id) else continue
        <li>
          "{isolated(share.department.name)} will get {in_days(payback.days)} back"
          if payback.days < share.days {
            ", of the {share.days} that it pledged, since an allowance stops at {most_days}"
          }
        </li>
      }
    </ul>
    <form
      on.submit={
        await Server.abandoning.abandon(@decision.seen, form)
        await on.close()
      }
    >
      <div><label>"Why?" <textarea name="reason" required></textarea></label></div>
      <footer>
        <button type="button" on.click={on.close()}>"Keep it"</button>
        <button class="danger">"Abandon it"</button>
      </footer>
    </form>
  </dialog.Dialog>
}
