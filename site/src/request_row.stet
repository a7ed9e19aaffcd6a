// A fully backed request, drawn as one row of a list.
import icons { Icon }
import ../../share/days { in_days }
import ../../src/board { Card }
import ./day_bar { Backers, DayBar }

// `note` goes under its title, and `children` are its buttons.
pub view RequestRow(card: Card, note: view(), children: view()) {
  <li>
    <span class="marker {card.stage.name}">
      match card.stage {
        :building => <Icon name={icons.hammer}/>
        :shipped => <Icon name={icons.check}/>
        else => "{card.position else 0}"
      }
    </span>
    <div class="about">
      <h3><a href="/requests/{card.id}">{card.title}</a></h3>
      <p class="byline">note()</p>
    </div>
    <div class="days">
      <DayBar shares={card.shares} total={card.pledged} label={in_days(card.pledged)}/>
      <Backers shares={card.shares}/>
    </div>
    <strong class="price">{in_days(card.pledged)}</strong>
    <div class="buttons">children()</div>
  </li>
}
