// The rework that late answers have caused, at all of a person's stores.
import fields
import server/backend { User }
import ../share/hours { Hours }
import ./access { Viewer }
import ./account
import ./question { Question }
import ./shelf_proofs { questions_at }
import ./state { State }

// An answer that differed from what was built.
pub data Case {
  id: Text,
  shop: Text,
  number: Int,
  title: Text,
  built: Text,
  answer: Text,
  designer: Text,
  answered_at: Moment,
  minutes_late: Int,
  hours: Hours,
  is_done: Bool,
}

pub Case is fields.Fields

// `agreed` counts the answers that came after a go-ahead, and chose what was built.
pub data ShopRework { key id: Text, name: Text, cases: List<Case>, hours: Hours, agreed: Int }

// The store with the most rework comes first.
export query by_shop(user: User, db: State) -> List<ShopRework> {
  access.shops(db, user).map(viewer => at_shop(db, viewer)).sorted_by(shop => -shop.hours.units)
}

fn at_shop(db: State, viewer: Viewer) -> ShopRework {
  spec all = questions_at(db, viewer.shop_id())
  claim result.id == viewer.shop_id()
  claim result.hours.units == all.sum(row => row.1.rework().units)

  // The page adds up the cases, so those have to come to the same.
  claim result.cases.sum(case => case.hours.units) == result.hours.units
  claim result.cases.size == all.count(row => is_overruled(row.1))
  claim every (id, saved) in all {
    if is_overruled(saved) {
      any case in result.cases { case.id == id and case.hours == saved.rework() }
    }
  }

  claim result.agreed
    == all.count(row => row.1.built is not none and row.1.answer?.choice == row.1.details.fallback)

  late = access.questions(db, viewer, :built_then_answered)
  cases = late.filter_map(((id, saved)) => case_of(db, viewer, id, saved))
  ShopRework {
    id: viewer.shop_id(),
    name: viewer.shop.name,
    hours: cases.sum(case => case.hours),
    agreed: late.size - cases.size,
    cases,
  }
}

fn case_of(db: State, viewer: Viewer, id: Str, saved: Question) -> Case? {
  claim (result?.hours else 0) == saved.rework()
  claim (result is not none) == is_overruled(saved)
  claim if result is some(case) { case.id == id }

  given = try saved.answer
  if not saved.has_rework() { return none }
  Case {
    id,
    shop: viewer.shop.name,
    number: saved.number,
    title: saved.details.title,
    built: saved.details.fallback_text(),
    answer: saved.details.option_text(given.choice),
    designer: account.name_of(db, given.stamp.by),
    answered_at: given.stamp.at,
    minutes_late: (given.stamp.at - saved.details.deadline).ms() / 60_000,
    hours: saved.rework(),
    is_done: saved.finished is not none,
  }
}

// The brief's words for rework: an answer that differs from a fallback already recorded as built.
spec fn is_overruled(saved: Question) -> Bool {
  saved.built is not none and saved.answer is some(given) and given.choice != saved.details.fallback
}
