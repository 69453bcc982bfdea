// The screens read shelves, which are an index, but their claims are about all of a store's
// questions. This file says what those are, and has the lemmas that join the two.
import server/private_rows { Private }
import ./question { Question }
import ./state { Shelf, State }

// Every question at a store, with its id, found by reading the whole table.
pub spec fn questions_at(db: State, shop_id: Str) -> List<(Text, Question)> {
  opaque
  opened(db.questions.entries(), shop_id)
}

// The one with this id, if it's among them.
pub spec fn question_at(db: State, shop_id: Str, id: Str) -> Question? {
  stored = try db.questions.row(id)
  copy (try stored.read(private_rows.read_as(shop_id)))
}

// Those of them that belong on a shelf.
pub spec fn shelved(db: State, shop_id: Str, shelf: Shelf) -> List<(Text, Question)> {
  questions_at(db, shop_id).filter(row => belongs_on(shelf, row.1))
}

spec fn opened(rows: [(Text, Private<Question>)], shop_id: Str) -> List<(Text, Question)> {
  rows.filter_map(((id, stored)) => (id, copy (try stored.read(private_rows.read_as(shop_id)))))
}

// What each shelf has to hold. This only reads fields, so a slip in `has_work` can't change it too.
pub spec fn belongs_on(shelf: Shelf, saved: Question) -> Bool {
  opaque
  is_confirmed = saved.built is not none and saved.answer?.choice == saved.details.fallback
  is_settled = saved.answer is not none and (is_confirmed or saved.finished is not none)
  match shelf {
    :log => true
    :desk => saved.withdrawn is none and not is_settled
    :built_then_answered => saved.built is not none and saved.answer is not none
  }
}

pub spec fn is_shelved(stored: Private<Question>, shop_id: Str, shelf: Shelf) -> Bool {
  opaque
  stored.read(private_rows.read_as(shop_id)) is some(saved) and belongs_on(shelf, saved)
}

// Picking out a shelf's rows and then opening them gives the same as opening them all first.
pub proof fn opening_keeps_the_shelf(
  rows: [(Text, Private<Question>)],
  shop_id: Str,
  shelf: Shelf,
) {
  claim identical(
    opened(rows.filter(row => is_shelved(row.1, shop_id, shelf)), shop_id),
    opened(rows, shop_id).filter(row => belongs_on(shelf, row.1)),
  )

  if rows.size > 0 {
    opening_keeps_the_shelf(rows[..rows.size - 1], shop_id, shelf)
  }
}

// A shelf has each question that belongs on it, once, as the table has it.
pub proof fn a_shelf_has_each_once(db: State, shop_id: Str, shelf: Shelf) {
  spec rows = shelved(db, shop_id, shelf)
  claim is_in_id_order(rows)
  claim every (id, saved) in rows { identical(question_at(db, shop_id, id), some(saved)) }
  claim every id: Text {
    if question_at(db, shop_id, id) is some(saved) and belongs_on(shelf, saved) {
      any row in rows { row.0 == id }
    }
  }

  opening_keeps_the_order(db.questions.entries(), shop_id)
}

proof fn opening_keeps_the_order(rows: [(Text, Private<Question>)], shop_id: Str) {
  require is_in_id_order(rows)
  claim is_in_id_order(opened(rows, shop_id))

  if rows.size > 0 { opening_keeps_the_order(rows[..rows.size - 1], shop_id) }
}

// A walk that finds just the right rows, in the order of their ids, has each of them once.
pub proof fn walk_is_a_filter<V: Exact>(
  rows: [(Text, V)],
  all: [(Text, V)],
  keeps: fn((Text, V)) -> Bool,
) {
  require is_in_id_order(rows), is_in_id_order(all)
  require every row in rows {
    keeps(row) and any other in all { identical(other, row) }
  }

  require every row in all {
    not keeps(row) or any other in rows { identical(other, row) }
  }

  claim identical(rows, all.filter(keeps))

  same_members_sorted(rows, all.filter(keeps), (a, b) => a.0 < b.0)
}

spec fn is_in_id_order<V: Exact>(rows: [(Text, V)]) -> Bool {
  every i in 0..rows.size {
    every j in 0..i { rows[j].0 < rows[i].0 }
  }
}
