// Requests, drawn as cards.
import widgets/relative_time { RelativeTime }
import ../../src/board { Card }
import ./day_bar { Backers, Progress }
import ./parts { DepartmentTag }
import ./pledge_form { CompleteButton, Prospect }

// `days_left` is 0 for a reader who heads no department.
pub view CardGrid(cards: List<Card>, days_left: Int, empty: Str) {
  if cards.is_empty() {
    <p class="empty">{empty}</p>
  } else {
    <ul class="cards">
      for card in cards {
        <RequestCard card={card}>
          if card.stage is :open and card.gap <= days_left {
            <span class="badge success">"Your days could complete this"</span>
          }
        </RequestCard>
      }
    </ul>
  }
}

// Each of these has a button that completes it.
pub view SuggestionGrid(prospects: List<Prospect>) {
  <ul class="cards">
    for prospect in prospects key prospect.card.id {
      <RequestCard card={prospect.card}>
        <div class="above-link"><CompleteButton prospect={prospect}/></div>
      </RequestCard>
    }
  </ul>
}

view RequestCard(card: Card, children: view()) {
  <li class="card">
    <h3><a href="/requests/{card.id}">{card.title}</a></h3>
    <p class="byline">
      <DepartmentTag department={card.department}/>
      <RelativeTime at={card.posted_at} is_past={true}/>
    </p>
    <p class="need">{card.need}</p>
    <Progress card={card}/>
    if not card.shares.is_empty() { <Backers shares={card.shares}/> }
    children()
  </li>
}
