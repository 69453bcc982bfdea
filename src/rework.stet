// The rework that late answers have caused, at all of a person's stores.
import fields
import server/backend { User }
import ../share/hours { Hours }
import ./access { Viewer }
import ./account
import ./question { Question }
import ./shelf_proofs { belongs_on, questions_at }
import ./state { State }

// An answer that differed from what was built.
pub data Case {
  id: Text,
  shop: Text,
  number: Int,
  title: Text,
  built: Text,
  answer: Text,
  designer: Text,
  answered_at: Moment,
  minutes_late: Int,
  hours: Hours,
  is_done: Bool,

  // The table can only search what's in a field, so these have its words for two of the above.
  label: Text,  // such as "Q4"
  progress: Text,
}

pub Case is fields.Fields

// `agreed` counts the answers that came after a go-ahead, and chose what was built.
pub data ShopRework { key id: Text, name: Text, cases: List<Case>, hours: Hours, agreed: Int }

// The store with the most rework comes first.
export query by_shop(user: User, db: State) -> List<ShopRework> {
  spec shop_ids = access.shop_ids(db, user)
  claim succeeds and is_permutation(result.map(shop => shop.id), shop_ids)
  claim succeeds and every shop in result { shop.hours.units == total_at(db, shop.id) }
  claim succeeds and every shop in result { lists_each_case(shop.cases, questions_at(db, shop.id)) }

  // The page gets its grand total by adding up the cases.
  claim succeeds
    and result.sum(shop => shop.cases.sum(case => case.hours.units))
      == shop_ids.sum(id => total_at(db, id))

  shops = access.shops(db, user).map(viewer => at_shop(db, viewer))
  prove shops.map(shop => shop.id) == shop_ids
  proof sum_same(
    shops,
    shop => shop.cases.sum(case => case.hours.units),
    shop => total_at(db, shop.id),
  )
  shops.sorted_by(shop => -shop.hours.units)
}

fn at_shop(db: State, viewer: Viewer) -> ShopRework {
  spec all = questions_at(db, viewer.shop_id())
  claim result.id == viewer.shop_id()
  claim result.hours.units == total_at(db, viewer.shop_id())

  // The page adds up the cases, so those have to come to the same.
  claim result.cases.sum(case => case.hours.units) == result.hours.units
  claim lists_each_case(result.cases, all)
  claim result.agreed == all.count(row => is_confirmed(row.1))

  late = access.questions(db, viewer, :built_then_answered)
  cases = late.filter_map(((id, saved)) => case_of(db, viewer, id, saved))
  proof other_questions_add_nothing(all, cases)
  prove every (id, saved) in late {
    (case_of(db, viewer, id, saved) is some(case)
        and case.id == id
        and case.hours == saved.rework())
      == is_overruled(saved)
  }

  prove cases.size == late.count(row => is_overruled(row.1))
  prove lists_each_case(cases, late)
  ShopRework {
    id: viewer.shop_id(),
    name: viewer.shop.name,
    hours: cases.sum(case => case.hours),
    agreed: late.size - cases.size,
    cases,
  }
}

fn case_of(db: State, viewer: Viewer, id: Str, saved: Question) -> Case? {
  claim (result?.hours else 0) == saved.rework()
  claim (result is not none) == is_overruled(saved)
  claim if result is some(case) { case.id == id }

  given = try saved.answer
  if not saved.has_rework() { return none }
  Case {
    id,
    shop: viewer.shop.name,
    number: saved.number,
    title: saved.details.title,
    built: saved.details.fallback_text(),
    answer: given.text(saved.details),
    designer: account.name_of(db, given.stamp.by),
    answered_at: given.stamp.at,
    minutes_late: (given.stamp.at - saved.details.deadline).ms() / 60_000,
    hours: saved.rework(),
    is_done: saved.finished is not none,
    label: "Q{saved.number}",
    progress: if saved.finished is none { "To do" } else { "Done" },
  }
}

// The brief's words for rework: an answer that differs from a fallback already recorded as built.
spec fn is_overruled(saved: Question) -> Bool {
  opaque
  saved.built is not none and saved.answer is some(given) and given.choice != saved.details.fallback
}

// A store's rework, in hundredths of an hour, from every question that was ever asked there.
spec fn total_at(db: State, shop_id: Str) -> Int {
  opaque
  questions_at(db, shop_id).sum(row => row.1.rework().units)
}

spec fn is_confirmed(saved: Question) -> Bool {
  opaque
  saved.built is not none and saved.answer?.choice == saved.details.fallback
}

// Whether there's one case for each question that has rework, with its hours, and no other.
spec fn lists_each_case(cases: [Case], all: [(Text, Question)]) -> Bool {
  opaque
  cases.size == all.count(row => is_overruled(row.1)) and every (id, saved) in all {
    not is_overruled(saved) or any case in cases { case.id == id and case.hours == saved.rework() }
  }
}

// This is why a store's figures only need the one shelf.
proof fn other_questions_add_nothing(all: [(Text, Question)], cases: [Case]) {
  spec late = all.filter(row => belongs_on(:built_then_answered, row.1))
  claim late.sum(row => row.1.rework().units) == all.sum(row => row.1.rework().units)
  claim late.count(row => is_overruled(row.1)) == all.count(row => is_overruled(row.1))
  claim late.size == all.count(row => is_overruled(row.1)) + all.count(row => is_confirmed(row.1))
  claim if lists_each_case(cases, late) { lists_each_case(cases, all) }

  if all.size > 0 { other_questions_add_nothing(all[..all.size - 1], cases) }
}
