// What a visitor sees beside the forms for signing in.
import icons { Icon }

// The colors of the days in the picture. A 0 is a day that nobody has pledged yet.
const pictured_days = [1, 1, 1, 1, 1, 2, 2, 2, 3, 3, 0, 0]

pub view Welcome(children: view()) {
  <main class="welcome">
    <div class="pitch">
      <p class="name"><Icon name={icons.blocks}/>"Developer Days"</p>
      <p class="headline">"Pool your days. Build what none of you could afford alone."</p>
      <div class="picture" aria-hidden="true">
        for i, color in pictured_days key i { <span class="color-{color}"></span> }
      </div>
      <p class="muted">
        "Every department has a share of the web team's time. Pledge yours to the tools that you'd use, and they join the build queue as soon as they're fully backed."
      </p>
    </div>
    <div class="card stack">children()</div>
  </main>
}
