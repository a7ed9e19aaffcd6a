// Developer days, drawn as a row of blocks in the colors of the departments that gave them.
import ../../share/days { in_days }
import ../../share/direction { isolated }
import ../../src/board { Card, Share }
import ./parts { DepartmentTag }

// Blocks would be too thin to see in a longer bar, so it's drawn as one strip.
pub const most_blocks = 40

// The rest of `total`, after the shares, is drawn empty.
pub view DayBar(shares: List<Share>, total: Int, label: Str) {
  live rest = total - shares.sum(share => share.days)

  <div
    class="day-bar"
    class.blocks={total <= most_blocks}
    style.--days="{total}"
    role="img"
    aria-label={label}
  >
    for share in shares key share.department.id {
      <span
        class="color-{share.department.color}"
        style.flex-grow="{share.days}"
        title="{isolated(share.department.name)}: {in_days(share.days)}"
      ></span>
    }
    if @rest > 0 { <span class="rest" style.flex-grow="{@rest}"></span> }
  </div>
}

// How far a request is toward its price.
pub view Progress(card: Card) {
  price = card.price else return
  summary = "{card.pledged} of {in_days(price)} pledged"

  <div class="backing">
    <DayBar shares={card.shares} total={price} label={summary}/>
    <p class="figures">
      <span>{summary}</span>
      if card.stage is :open { <strong>"{card.gap} to go"</strong> }
    </p>
  </div>
}

// The key to a bar's colors.
pub view Backers(shares: List<Share>) {
  <p class="byline backers">
    for share in shares key share.department.id {
      <span><DepartmentTag department={share.department}/>" {share.days}"</span>
    }
  </p>
}
