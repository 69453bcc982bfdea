// Every question that has been asked at a store, and how it turned out.
import fields
import server/backend { Now, User }
import ../share/hours { Hours }
import ../share/status { Status }
import ./access
import ./card { Card, on_shelf }
import ./state { State }

pub data Entry {
  id: Text,
  number: Int,
  title: Text,
  place: Text,
  status: Status,
  decision: Text,  // the option that stands, if there's one yet
  rework: Hours,
}

pub Entry is fields.Fields

export query entries(user: User, db: State, now: Now, shop_id: Text) -> List<Entry> {
  on_shelf(db, access.shop(db, user, shop_id), :log, now).map(entry_for)
}

fn entry_for(card: Card) -> Entry {
  Card { id, number, details, status, rework, .. } = card
  decision = match card.answer {
    some(given) => details.option_text(given.choice)
    none => if card.built is none { "" } else { details.fallback_text() }
  }

  Entry { id, number, title: details.title, place: details.place, status, decision, rework }
}
