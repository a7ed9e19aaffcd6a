// The web team's buttons for moving a request through the queue.
import widgets/dialog
import ../../src/board { Card }
import ../../src/queue

pub view StartButton(card: Card) {
  <button
    class="primary"
    aria-label="Start building {card.title}"
    on.click={await Server.queue.start(card.id)}
  >
    "Start building"
  </button>
}

pub view ShipButton(card: Card) {
  <button
    aria-label="Mark shipped: {card.title}"
    on.click={
      if await dialog.confirm(
        "Has “{card.title}” shipped?",
        detail: "This can't be undone.",
        accept: "It has shipped",
      ) {
        await Server.queue.ship(card.id)
      }
    }
  >
    "Mark shipped"
  </button>
}
