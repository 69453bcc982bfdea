// Asking a question, and reading one.
import calls
import server/backend { Now, Tx, User }
import server/private_rows { Private }
import ../share/details { Details }
import ./access
import ./card { Card }
import ./news_mail { announce }
import ./question
import ./refusals { explain }
import ./state { Shelf, State, stamp }

export query one(user: User, db: State, now: Now, id: Text) -> Card {
  spec found = access.open_to(db, user, id, :read)
  claim succeeds == (found is not none)
  claim if succeeds and found is some(row) { result.shows(id, row, now) }

  (viewer, saved) = access.question(db, user, id, :read)
  Card(db, viewer, id, saved, now)
}

pub data NewQuestion { shop_id: Text, details: Details }

export mutation ask(user: User, edit db: State, edit tx: Tx, new: NewQuestion) -> Text {
  NewQuestion { shop_id, details } = new
  viewer = access.shop(db, user, shop_id)
  viewer.permit(:ask)
  if viewer.shop.is_handed_over {
    fail calls.invalid("{viewer.shop.name} has been handed over, so it takes no new questions.")
  }

  number = db.questions.count_by(it => it.shelf, (shop_id, Shelf.log.name)) + 1
  asked = question.ask(number, details, stamp(tx)) catch refusal {
    fail explain(db, details, refusal)
  }

  id = tx.new_id()
  announce(edit tx, :asked, viewer.shop, id, asked)
  db.questions.insert(id, Private(shop_id, asked))
  id
}
