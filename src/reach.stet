// Which nearly backed requests a department's remaining days could complete.
import ../share/days { Days }
import ./board { Card }

// Gives those that need the fewest days first.
pub fn within_reach(cards: [Card], days_left: Days) -> List<Card> {
  claim is_permutation(
    result,
    cards.filter(
      card => card.stage is :open
        and card.price is some(price)
        and 2 * card.pledged >= price
        and price - card.pledged <= days_left
    ),
  )
  claim every i in 1..result.size { result[i - 1].gap <= result[i].gap }
  claim if cards.all_distinct(card => card.id) { result.all_distinct(card => card.id) }

  // She's never sent to a request that's beyond her days, or that can't take them.
  claim every card in result {
    card.stage is :open and card.pledged + days_left >= (card.price else 0)
  }

  found = cards.filter(
    card => card.stage is :open
      and card.price is not none
      and card.gap <= min(card.pledged, days_left)
  )
  found.sorted_by(card => card.gap)
}

// How many of these, from the first on, her days could complete together.
pub fn count_affordable(cards: [Card], days_left: Days) -> Size {
  claim result <= cards.size and cards[..result].sum(card => card.gap) <= days_left
  claim result == cards.size or cards[..result + 1].sum(card => card.gap) > days_left

  var spent = 0
  for count, card in cards {
    // `spent` is what the cards so far would cost.
    invariant 0 <= spent <= days_left and spent == cards[..count].sum(it => it.gap)

    if card.gap > days_left - spent { return count }
    spent += card.gap
  }

  cards.size
}
