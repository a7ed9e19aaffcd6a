// Requests, drawn as cards.
import widgets/relative_time { RelativeTime }
import ../../src/board { Card }
import ./parts { DepartmentTag }

pub view CardGrid(cards: List<Card>, empty: Str) {
  if cards.is_empty() {
    <p class="empty">{empty}</p>
  } else {
    <ul class="cards">
      for card in cards { <RequestCard card={card}/> }
    </ul>
  }
}

view RequestCard(card: Card) {
  <li class="card">
    <h3><a href="/requests/{card.id}">{card.title}</a></h3>
    <p class="byline">
      <DepartmentTag department={card.department}/>
      <RelativeTime at={card.posted_at} is_past={true}/>
    </p>
    <p class="need">{card.need}</p>
  </li>
}
