// The questions that still need something from someone, at all of a person's stores.
import server/backend { Now, User }
import ./access
import ./card { Card }
import ./shelf_proofs { shelved }
import ./state { State }

export query open_questions(user: User, db: State, now: Now) -> List<Card> {
  spec shop_ids = access.shop_ids(db, user)
  claim succeeds and result.size == shop_ids.sum(shop_id => shelved(db, shop_id, :desk).size)
  claim succeeds and every shop_id in shop_ids {
    every (id, saved) in shelved(db, shop_id, :desk) {
      any listed in result { listed.shows(id, saved, now) }
    }
  }

  claim succeeds and every i in 1..result.size { not is_more_urgent(result[i], result[i - 1]) }

  by_urgency(access.shops(db, user).flat_map(viewer => card.on_shelf(db, viewer, :desk, now)))
}

// The earliest deadline comes first, and then the most hours at risk. Any tie that's left goes to
// the oldest question, since ids sort by age.
fn by_urgency(cards: [Card]) -> List<Card> {
  claim is_permutation(result, cards)
  claim every i in 1..result.size { not is_more_urgent(result[i], result[i - 1]) }

  cards.sorted_by(it => (it.details.deadline, -it.details.undo_hours.units, it.id[..]))
}

spec fn is_more_urgent(a: Card, b: Card) -> Bool {
  a.details.deadline < b.details.deadline
    or (a.details.deadline == b.details.deadline and a.details.undo_hours > b.details.undo_hours)
}
