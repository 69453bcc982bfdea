// The questions that still need something from someone, at all of a person's stores.
import server/backend { Now, User }
import ./access
import ./card { Card }
import ./state { State }

export query open_questions(user: User, db: State, now: Now) -> List<Card> {
  by_urgency(access.shops(db, user).flat_map(viewer => card.on_shelf(db, viewer, :open, now)))
}

// The earliest deadline comes first, and then the most hours at risk. Any tie that's left goes to
// the oldest question, since ids sort by age.
fn by_urgency(cards: [Card]) -> List<Card> {
  claim is_permutation(result, cards)
  claim every i in 1..result.size { not is_more_urgent(result[i], result[i - 1]) }

  cards.sorted_by(it => (it.details.deadline, -it.details.undo_hours.units, it.id[..]))
}

spec fn is_more_urgent(a: Card, b: Card) -> Bool {
  a.details.deadline < b.details.deadline
    or (a.details.deadline == b.details.deadline and a.details.undo_hours > b.details.undo_hours)
}
