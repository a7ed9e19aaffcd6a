// A department's days for the quarter: those that are left, and where the rest have gone.
import locale
import ../../share/days { in_days }
import ../../src/departments { Standing }
import ./day_bar { most_blocks }

pub view Allowance(standing: Standing) {
  live quarter = standing.quarter

  <div class="card allowance color-{standing.department.color}">
    <p class="left">
      <strong>{in_days(standing.left)}</strong>
      " left of {standing.allowance}"
    </p>
    <p class="muted">
      "Days that aren't pledged by {locale.date(@quarter.last_day(), :month_and_day)} don't carry over."
    </p>
    <AllowanceBar standing={standing}/>
    <ul class="key">
      <li><span class="swatch spent"></span>"{standing.spent} spent on fully backed requests"</li>
      <li>
        <span class="swatch held"></span>
        "{standing.pledged - standing.spent} pledged, but not yet final"
      </li>
      <li><span class="swatch free"></span>"{standing.left} free to pledge"</li>
    </ul>
  </div>
}

pub view AllowanceBar(standing: Standing) {
  <div
    class="day-bar color-{standing.department.color}"
    class.blocks={0 < standing.allowance <= most_blocks}
    style.--days="{standing.allowance}"
    role="img"
    aria-label="{standing.pledged} of {in_days(standing.allowance)} pledged"
  >
    <span class="spent" style.flex-grow="{standing.spent}"></span>
    <span class="held" style.flex-grow="{standing.pledged - standing.spent}"></span>
    <span class="free" style.flex-grow="{standing.left}"></span>
  </div>
}
