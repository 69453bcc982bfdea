// Every question that has been asked at a store, and how it turned out.
import fields
import server/backend { Now, User }
import ../share/hours { Hours }
import ../share/status { Status }
import ./access
import ./card { Card, on_shelf }
import ./shelf_proofs { questions_at }
import ./state { State }

pub data Entry {
  id: Text,
  number: Int,
  label: Text,  // such as "Q4", since the table can only search what's in a field
  title: Text,
  place: Text,
  status: Status,
  decision: Text,  // the option that stands, if there's one yet
  rework: Hours,
}

pub Entry is fields.Fields

export query entries(user: User, db: State, now: Now, shop_id: Text) -> List<Entry> {
  spec all = questions_at(db, shop_id)
  claim succeeds == access.works_at(db, user, shop_id)
  claim if succeeds { result.size == all.size }
  claim if succeeds {
    every i in 0..all.size {
      result[i].id == all[i].0 and result[i].rework == all[i].1.rework()
    }
  }

  on_shelf(db, access.shop(db, user, shop_id), :log, now).map(entry_for)
}

fn entry_for(card: Card) -> Entry {
  Card { id, number, details, status, rework, .. } = card
  decision = match card.answer {
    some(given) => given.text
    none => if card.built is none { "" } else { details.fallback_text() }
  }

  Entry {
    id,
    number,
    label: "Q{number}",
    title: details.title,
    place: details.place,
    status,
    decision,
    rework,
  }
}
