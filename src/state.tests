// These tests break each rule in `State.rules` on purpose. The mutations never do, so nothing else
// would notice if a rule were weakened or removed.
import server/attachments
import ../share/details { Details }
import ./question { Answer, answer_of, due, notch, offering, pipe_details, pipe_question, shift }

const high_street = Shop { name: "High Street", address: "", team: ["fay", "frank", "dana"] }

// Returns whether the rules let this person make this edit.
fn is_allowed(
  user_id: Str,
  role: Role,
  make_edit: fn(edit State),
  at: Moment = due,
  saved: Question = pipe_question(),
  shop: Shop = high_street,
) -> Bool {
  var before = State {}
  before.shops.insert("high", shop)
  before.shops.insert("quay", high_street)
  before.questions.insert("pipe", Private("high", saved))
  before.comments.insert(("pipe", "1"), Private("high", Comment { stamp: by_frank, text: "50 mm" }))
  before.photos.insert(("pipe", "0"), photo_by(Stamp { by: "lee", at: due }))  // who has since left
  before.photos.insert(("pipe", "1"), photo_by(early))
  var after = copy before, tx = saved_state.fake_tx(user_id, at, role.rank())
  make_edit(edit after)
  saved_state.run_rules(before, after, edit tx)
  tx.broken_rule is none
}

test "only a manager sets someone else's name" (role: Role) {
  expect is_allowed("fay", role, db => db.names.put("fay", "Fay"))
  expect is_allowed("frank", role, db => db.names.put("fay", "Fay")) == (role is :manager)
}

test "only a manager changes a store, and nobody deletes one" (role: Role) {
  (id, changed) = (each("high", "new"), Shop { ..high_street, name: "Market", team: ["fay"] })
  expect is_allowed("fay", role, db => db.shops.put(id, changed)) == (role is :manager)
  expect not is_allowed("fay", role, db => db.shops.remove("high"))
}

// The store "quay" is called High Street too, as one that an earlier release saved may be.
test "no store gets a name that reads like another's, but it can keep the one that it has" {
  shop = Shop { ..high_street, name: "Market", is_handed_over: each(false, true) }
  for (id, name, is_fine) in [
    ("new", "market", false),
    ("new", "Market 2", true),
    ("high", "MARKET", true),
    ("high", "High  Street", false),
    ("quay", " Market", false),
  ] {
    renamed = Shop { ..high_street, name }
    expect is_allowed("amy", :manager, db => db.shops.put(id, renamed), shop: shop) == is_fine
  }

  expect is_allowed("amy", :manager, db => db.shops.put("high", Shop { ..high_street, team: [] }))
  expect not is_allowed("amy", :manager, db => db.shops.put("high", Shop {
    ..high_street,
    name: "HIGH STREET",
  }))

  expect not is_allowed("amy", :manager, db => {
    for id in ["one", "two"] { db.shops.put(id, shop) }
  })
}

// Returns whether the rules let whoever made the stamp turn one question into the other.
fn may_change(was: Question, new: Question, by: Stamp, role: Role) -> Bool {
  is_allowed(
    by.by,
    role,
    db => db.questions.put("pipe", Private("high", new)),
    at: by.at,
    saved: was,
  )
}

const by_frank = Stamp { by: "frank", at: due }
const by_fay = Stamp { by: "fay", at: due }
const early = Stamp { by: "frank", at: due - 1ms }
const asked = pipe_question()
const built = Question { ..asked, built: by_frank }
const answered = Question { ..asked, answer: answer_of(notch) }
const withdrawn = Question { ..asked, withdrawn: by_frank }

test "only its team changes a question, which stays at its store" {
  outsider = Stamp { by: "otto", at: due }
  expect not may_change(asked, Question { ..asked, built: outsider }, outsider, :foreman)
  expect not is_allowed("frank", :foreman, db => db.questions.remove("pipe"))
  expect not is_allowed("frank", :foreman, db => db.questions.put("pipe", Private("quay", asked)))
}

fn may_ask(new: Question, user_id: Str, role: Role) -> Bool {
  is_allowed(user_id, role, db => db.questions.put("new", Private("high", new)), at: new.asked.at)
}

test "only the crew asks, in their own name, with time left and nothing decided" (role: Role) {
  expect may_ask(asked, "fay", role) == (role is :fitter | :foreman)
  expect not may_ask(asked, "frank", role)
  expect not may_ask(Question { ..asked, asked: by_frank }, "frank", role)
  expect not may_ask(each(built, answered), "fay", role)
}

test "a store that's been handed over takes no new questions, but settles its old ones" {
  (shop, at) = (Shop { ..high_street, is_handed_over: true }, asked.asked.at)
  owner = each("high", "quay")
  expect is_allowed(
    "fay",
    :fitter,
    db => db.questions.put("new", Private(owner, asked)),
    at: at,
    shop: shop,
  ) == (owner == "quay")
  expect is_allowed(
    "frank",
    :foreman,
    db => db.questions.put("pipe", Private("high", built)),
    shop: shop,
  )
}

test "only a designer answers, in their own name, and with one of the options" (role: Role) {
  by_dana = answer_of(notch).stamp
  expect may_change(asked, answered, by_dana, role) == (role is :designer)
  expect not may_change(asked, answered, by_frank, role)
  expect not may_change(asked, Question { ..asked, answer: answer_of(99) }, by_dana, role)
}

test "only a foreman goes ahead, never early, and never after an answer" (role: Role) {
  expect may_change(asked, built, by_frank, role) == (role is :foreman)
  expect not may_change(asked, Question { ..asked, built: early }, early, role)
  expect not may_change(answered, Question { ..answered, built: by_frank }, by_frank, role)
}

test "whatever is saved first stands" (role: Role) {
  finished = Question { ..answered, finished: by_frank }
  other = answer_of(shift)
  expect not may_change(each(built, answered, withdrawn), asked, by_frank, role)
  expect not may_change(finished, answered, by_frank, role)
  expect not may_change(answered, Question { ..answered, answer: other }, other.stamp, role)
  expect not may_change(withdrawn, answered, other.stamp, role)
  expect not may_change(built, Question { ..built, built: other.stamp }, other.stamp, role)
  expect not may_change(finished, Question { ..finished, finished: by_fay }, by_fay, role)
  expect not may_change(withdrawn, Question { ..withdrawn, withdrawn: by_fay }, by_fay, role)
  expect not may_change(withdrawn, edited_by(by_fay, was: withdrawn), by_fay, role)
}

const later = pipe_details(due + 1h)

fn edited_by(stamp: Stamp, details: Details = later, was: Question = asked) -> Question {
  Question { ..was, details, edited: stamp }
}

test "no question is asked or edited into having lookalikes, but an old one can be settled" {
  details = offering("Oak trim", "Oak  trim", due)
  earlier = Question { ..asked, details }
  expect not may_ask(earlier, "fay", :fitter)
  expect not may_change(asked, edited_by(early, details), early, :foreman)
  expect may_change(earlier, edited_by(early, pipe_details(due)), early, :foreman)
  expect may_change(earlier, Question { ..earlier, built: by_frank }, by_frank, :foreman)
}

test "only its asker or a foreman revises a question, while it's undecided" (role: Role) {
  for revised in [edited_by(by_frank), withdrawn] {
    expect may_change(asked, revised, by_frank, role) == (role is :foreman)
  }

  for revised in [edited_by(by_fay), Question { ..asked, withdrawn: by_fay }] {
    expect may_change(asked, revised, by_fay, role) == (role is :fitter | :foreman)
  }

  decided = each(built, answered)
  expect not may_change(decided, edited_by(by_frank, was: decided), by_frank, role)
  expect not may_change(decided, withdrawn, by_frank, role)
}

test "an edit never brings the deadline forward, or leaves it in the past" {
  expect not may_change(asked, edited_by(asked.asked, pipe_details(due - 1h)), asked.asked, :fitter)
  swapped = Details { ..asked.details, fallback: notch }
  expect may_change(asked, edited_by(early, swapped), early, :foreman)
  expect not may_change(asked, edited_by(by_frank, swapped), by_frank, :foreman)
}

test "a question is marked as edited when its details change, and only then" (role: Role) {
  expect not may_change(asked, Question { ..asked, details: later }, by_frank, role)
  for was in [asked, built, answered] {
    expect not may_change(was, Question { ..was, edited: by_frank }, by_frank, role)
  }

  // A second edit can't hide behind the first one's stamp, and that stamp can't be wiped.
  (once, latest) = (edited_by(by_fay), pipe_details(due + 2h))
  expect may_change(once, edited_by(by_frank, latest), by_frank, :foreman)
  expect not may_change(once, Question { ..once, details: latest }, by_frank, role)
  expect not may_change(once, Question { ..once, edited: none }, by_frank, role)
}

test "only the crew ticks off an answer, and only if it left something to build" (role: Role) {
  for was in [
    answered,
    Question { ..built, answer: answer_of(notch) },
    Question { ..asked, answer: answer_of(shift) },
  ] {
    expect may_change(was, Question { ..was, finished: by_frank }, by_frank, role)
      == (role is :fitter | :foreman)
  }

  confirmed = Question { ..built, answer: answer_of(shift) }
  for was in [asked, built, withdrawn, confirmed] {
    expect not may_change(was, Question { ..was, finished: by_frank }, by_frank, role)
  }
}

test "each stamp has the person who made the change, and its time" {
  stamp = Stamp { by: each("frank", "fay"), at: each(due, due - 1ms, due + 1ms) }
  is_true = stamp == by_frank
  for new in [
    edited_by(stamp),
    Question { ..asked, withdrawn: stamp },
    Question { ..asked, built: stamp },
  ] {
    expect may_change(asked, new, by_frank, :foreman) == is_true
  }

  given = Answer { stamp, choice: notch }
  expect may_change(asked, Question { ..asked, answer: given }, by_frank, :designer) == is_true
  expect may_change(answered, Question { ..answered, finished: stamp }, by_frank, :foreman)
    == is_true
}

test "a question keeps its number and its asker" (role: Role) {
  expect not may_change(asked, Question { ..asked, number: 2 }, by_frank, role)
  expect not may_change(asked, Question { ..asked, asked: by_frank }, by_frank, role)
}

test "a comment stays as it was written, at its question's store" {
  reply = Comment { stamp: by_frank, text: "Noted" }
  expect is_allowed("frank", :foreman, db => db.comments.put(("pipe", "2"), Private("high", reply)))
  expect not is_allowed("frank", :foreman, db => db.comments.remove(("pipe", "1")))
  for (key, owner) in [(("pipe", "1"), "high"), (("pipe", "2"), "quay"), (("none", "2"), "high")] {
    expect not is_allowed("frank", :foreman, db => db.comments.put(key, Private(owner, reply)))
  }
}

test "only its team or a manager comments, in their own name" (role: Role) {
  (user_id, stamp) = (each("frank", "otto"), any_stamp())
  comment = Private("high", Comment { stamp, text: "Noted" })
  expect is_allowed(user_id, role, db => db.comments.put(("pipe", "2"), comment))
    == (stamp == Stamp { by: user_id, at: due } and (user_id == "frank" or role is :manager))
}

// Frank is on the team and Otto isn't. The changes are made at `due`.
fn any_stamp() -> Stamp {
  Stamp { by: each("frank", "otto"), at: each(due, due - 1ms) }
}

fn photo_by(stamp: Stamp, owner: Str = "high") -> Private<Photo> {
  file = SavedFile { file: attachments.fake_file(), name: "pipe.gif", media_type: "image/gif" }
  Private(owner, Photo { stamp, file })
}

test "a photo belongs to its question's store, and is never swapped for another" (role: Role) {
  expect is_allowed("frank", role, db => db.photos.put(("pipe", "2"), photo_by(by_frank)))
  for (key, owner) in [(("pipe", "1"), "high"), (("pipe", "2"), "quay"), (("none", "2"), "high")] {
    expect not is_allowed("frank", role, db => db.photos.put(key, photo_by(by_frank, owner)))
  }
}

test "only its team or a manager adds a photo, in their own name" (role: Role) {
  (user_id, stamp) = (each("frank", "otto"), any_stamp())
  expect is_allowed(user_id, role, db => db.photos.put(("pipe", "2"), photo_by(stamp)))
    == (stamp == Stamp { by: user_id, at: due } and (user_id == "frank" or role is :manager))
}

test "only a manager, or whoever added a photo and is still on the team, removes it" (role: Role) {
  expect is_allowed("frank", role, db => db.photos.remove(("pipe", "1")))
  expect is_allowed("fay", role, db => db.photos.remove(("pipe", "1"))) == (role is :manager)
  expect is_allowed("lee", role, db => db.photos.remove(("pipe", "0"))) == (role is :manager)
}
