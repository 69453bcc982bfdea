// These tests break each rule in `State.rules` on purpose. The mutations never do, so nothing else
// would notice if a rule were weakened or removed.
import server/attachments
import server/backend_uploads { SavedFile }
import ../share/details { Details, Option, OptionText }
import ../share/objection { Objection }
import ./changes { Change, Changes }
import ./helpers/samples { answer_of, due, notch, offering, pipe_details, pipe_question, shift }
import ./question { Acceptance, Answer, Reply, SendBack }
import ./state { Comment, Photo, Shop }

const high_street = Shop { name: "High Street", address: "", team: ["fay", "frank", "dana"] }

// Returns whether the rules let this person make this edit.
fn is_allowed(
  user_id: Str,
  role: Role,
  make_edit: fn(edit State),
  at: Moment = due,
  saved: Question = pipe_question(),
  shop: Shop = high_street,
) -> Bool {
  var before = State {}
  before.shops.insert("high", shop)
  before.shops.insert("quay", high_street)
  before.questions.insert("pipe", Private("high", saved))
  before.history.insert(("pipe", 0), Private("high", typo_fix))
  before.comments.insert(("pipe", "1"), Private("high", Comment { stamp: by_frank, text: "50 mm" }))
  before.photos.insert(("pipe", "0"), photo_by(Stamp { by: "lee", at: due }))  // who has since left
  before.photos.insert(("pipe", "1"), photo_by(early))
  var after = copy before, tx = saved_state.fake_tx(user_id, at, role.rank())
  make_edit(edit after)
  saved_state.run_rules(before, after, edit tx)
  tx.broken_rule is none
}

test "only a manager sets someone else's name" (role: Role) {
  expect is_allowed("fay", role, db => db.names.put("fay", "Fay"))
  expect is_allowed("frank", role, db => db.names.put("fay", "Fay")) == (role is :manager)
}

test "only a manager changes a store, and nobody deletes one" (role: Role) {
  (id, changed) = (each("high", "new"), Shop { ..high_street, name: "Market", team: ["fay"] })
  expect is_allowed("fay", role, db => db.shops.put(id, changed)) == (role is :manager)
  expect not is_allowed("fay", role, db => db.shops.remove("high"))
}

// The store "quay" is called High Street too, as one that an earlier release saved may be.
test "no store gets a name that reads like another's, but it can keep the one that it has" {
  shop = Shop { ..high_street, name: "Market", is_handed_over: each(false, true) }
  for (id, name, is_fine) in [
    ("new", "market", false),
    ("new", "Market 2", true),
    ("high", "MARKET", true),
    ("high", "High  Street", false),
    ("quay", " Market", false),
  ] {
    renamed = Shop { ..high_street, name }
    expect is_allowed("amy", :manager, db => db.shops.put(id, renamed), shop: shop) == is_fine
  }

  expect is_allowed("amy", :manager, db => db.shops.put("high", Shop { ..high_street, team: [] }))
  expect not is_allowed("amy", :manager, db => db.shops.put("high", Shop {
    ..high_street,
    name: "HIGH STREET",
  }))

  expect not is_allowed("amy", :manager, db => {
    for id in ["one", "two"] { db.shops.put(id, shop) }
  })
}

// Returns whether the rules let whoever made the stamp turn one question into the other. If that's
// an edit or a message, it's truly recorded.
fn may_change(was: Question, new: Question, by: Stamp, role: Role) -> Bool {
  step = HistoryStep {
    stamp: by,
    changes: changes.between(was.details, new.details),
    message: if new.send_back == was.send_back { none } else { latest_message(new) },
    is_after_go_ahead: was.built is not none,
  }

  is_allowed(by.by, role, db => {
    db.questions.put("pipe", Private("high", new))
    if new.details != was.details or step.message is not none {
      db.history.put(("pipe", 1), Private("high", step))
    }
  }, at: by.at, saved: was)
}

const by_frank = Stamp { by: "frank", at: due }
const by_fay = Stamp { by: "fay", at: due }
const early = Stamp { by: "frank", at: due - 1ms }
const asked = pipe_question()
const built = Question { ..asked, built: by_frank }
const answered = Question { ..asked, answer: answer_of(notch) }
const withdrawn = Question { ..asked, withdrawn: by_frank }

test "only its team changes a question, which stays at its store" {
  outsider = Stamp { by: "otto", at: due }
  expect not may_change(asked, Question { ..asked, built: outsider }, outsider, :foreman)
  expect not is_allowed("frank", :foreman, db => db.questions.remove("pipe"))
  expect not is_allowed("frank", :foreman, db => db.questions.put("pipe", Private("quay", asked)))
}

fn may_ask(new: Question, user_id: Str, role: Role) -> Bool {
  is_allowed(user_id, role, db => db.questions.put("new", Private("high", new)), at: new.asked.at)
}

test "only the crew asks, in their own name, with time left and nothing decided" (role: Role) {
  expect may_ask(asked, "fay", role) == (role is :fitter | :foreman)
  expect not may_ask(asked, "frank", role)
  expect not may_ask(Question { ..asked, asked: by_frank }, "frank", role)
  expect not may_ask(each(built, answered), "fay", role)
}

test "a store that's been handed over takes no new questions, but settles its old ones" {
  (shop, at) = (Shop { ..high_street, is_handed_over: true }, asked.asked.at)
  owner = each("high", "quay")
  expect is_allowed(
    "fay",
    :fitter,
    db => db.questions.put("new", Private(owner, asked)),
    at: at,
    shop: shop,
  ) == (owner == "quay")
  expect is_allowed(
    "frank",
    :foreman,
    db => db.questions.put("pipe", Private("high", built)),
    shop: shop,
  )
}

test "only a designer answers, in their own name, and with one of the options" (role: Role) {
  stamp = answer_of(notch).stamp
  expect may_change(asked, answered, stamp, role) == (role is :designer)
  expect not may_change(asked, answered, by_frank, role)
  expect not may_change(asked, Question { ..asked, answer: answer_of(99) }, stamp, role)
}

test "only a foreman goes ahead, never early, and never after an answer" (role: Role) {
  expect may_change(asked, built, by_frank, role) == (role is :foreman)
  expect not may_change(asked, Question { ..asked, built: early }, early, role)
  expect not may_change(answered, Question { ..answered, built: by_frank }, by_frank, role)
}

test "whatever is saved first stands" (role: Role) {
  finished = Question { ..answered, finished: by_frank }
  other = answer_of(shift)
  expect not may_change(each(built, answered, withdrawn), asked, by_frank, role)
  expect not may_change(finished, answered, by_frank, role)
  expect not may_change(answered, Question { ..answered, answer: other }, other.stamp, role)
  expect not may_change(withdrawn, answered, other.stamp, role)
  expect not may_change(built, Question { ..built, built: other.stamp }, other.stamp, role)
  expect not may_change(finished, Question { ..finished, finished: by_fay }, by_fay, role)
  expect not may_change(withdrawn, Question { ..withdrawn, withdrawn: by_fay }, by_fay, role)
  expect not may_change(withdrawn, edited(was: withdrawn), by_fay, role)
}

const later = pipe_details(due + 1h)

fn edited(details: Details = later, was: Question = asked) -> Question {
  Question { ..was, details, edit_count: was.edit_count + 1 }
}

test "each edit is counted, and nothing else is" {
  edit_count = each(-1, 0, 1, 2)
  expect may_change(asked, Question { ..edited(), edit_count }, by_frank, :foreman)
    == (edit_count == 1)
  expect may_change(asked, Question { ..built, edit_count }, by_frank, :foreman)
    == (edit_count == 0)
}

test "no question is asked or edited into having lookalikes, but an old one can be settled" {
  details = offering("Oak trim", "Oak  trim", due)
  earlier = Question { ..asked, details }
  expect not may_ask(earlier, "fay", :fitter)
  expect not may_change(asked, edited(details), early, :foreman)
  expect may_change(earlier, edited(pipe_details(due)), early, :foreman)
  expect may_change(earlier, Question { ..earlier, built: by_frank }, by_frank, :foreman)
}

test "an old question keeps its lookalikes through an edit only if a foreman puts it off" {
  earlier = Question { ..asked, details: offering("Oak trim", "Oak  trim", due) }
  put_off = Details { ..earlier.details, deadline: due + 1h }
  expect may_change(earlier, edited(put_off), by_frank, :foreman)
  expect not may_change(earlier, edited(put_off), by_fay, :fitter)
  expect not may_change(earlier, edited(Details { ..put_off, undo_hours: 1 }), by_frank, :foreman)
}

test "only its asker or a foreman revises a question, while it's undecided" (role: Role) {
  for revised in [edited(), withdrawn] {
    expect may_change(asked, revised, by_frank, role) == (role is :foreman)
  }

  for revised in [edited(), Question { ..asked, withdrawn: by_fay }] {
    expect may_change(asked, revised, by_fay, role) == (role is :fitter | :foreman)
  }

  decided = each(built, answered)
  expect not may_change(decided, edited(was: decided), by_frank, role)
  expect not may_change(decided, withdrawn, by_frank, role)
}

test "an edit never brings the deadline forward, or leaves it in the past" {
  expect not may_change(asked, edited(pipe_details(due - 1h)), asked.asked, :fitter)
  swapped = Details { ..asked.details, fallback: notch }
  expect may_change(asked, edited(swapped), early, :foreman)
  expect not may_change(asked, edited(swapped), by_frank, :foreman)
}

const typo_fix = HistoryStep {
  stamp: early,
  changes: Changes { title: Change { was: "A pip", became: "A pipe is in the way" } },
}

const postponement = HistoryStep {
  stamp: by_frank,
  changes: Changes { deadline: Change { was: due, became: due + 1h } },
}

// Returns whether Frank may put the deadline back an hour, and do this to the history.
fn may_postpone(record: fn(edit State)) -> Bool {
  is_allowed("frank", :foreman, db => {
    db.questions.put("pipe", Private("high", edited()))
    record(edit db)
  })
}

fn State.record(edit self, position: Int, step: HistoryStep, owner: Str = "high") {
  @history.put(("pipe", position), Private(owner, step))
}

test "each edit is added to the end of its question's history, once" {
  expect may_postpone(db => db.record(1, postponement))
  expect not may_postpone(_ => {})
  expect not may_postpone(db => db.record(each(-1, 0, 2), postponement))
  expect not may_postpone(db => db.record(1, postponement, owner: "quay"))
  expect not may_postpone(db => {
    db.record(1, postponement)
    db.record(2, postponement)
  })
}

test "an edit is recorded with who really made it, when, and all that it changed" {
  for stamp in [by_fay, early, Stamp { by: "frank", at: due + 1ms }] {
    expect not may_postpone(db => db.record(1, HistoryStep { ..postponement, stamp }))
  }

  for untrue in [
    Changes {},
    Changes { deadline: Change { was: due + 1h, became: due } },
    Changes { ..postponement.changes, title: typo_fix.changes.title },
  ] {
    expect not may_postpone(db => db.record(1, HistoryStep { stamp: by_frank, changes: untrue }))
  }
}

test "nothing gets into a history without an edit that a person could see" (role: Role) {
  for was in [asked, built, answered] {
    for step in [postponement, HistoryStep { stamp: by_frank, changes: Changes {} }] {
      expect not is_allowed("frank", role, db => db.record(1, step), saved: was)
    }
  }

  options = asked.details.options.map(option => Option { ..option, id: option.id + 1 })
  renumbered = Details { ..asked.details, options, fallback: shift + 1 }
  expect not may_change(asked, edited(renumbered), early, role)
}

test "nothing in a history is altered or removed" (role: Role) {
  expect not is_allowed("frank", role, db => db.history.remove(("pipe", 0)))
  expect not is_allowed("frank", role, db => db.record(0, HistoryStep {
    ..typo_fix,
    stamp: by_frank,
  }))

  expect not may_postpone(db => {
    db.record(1, postponement)
    db.history.remove(("pipe", 0))
  })

  // Nor is the stamp that an earlier release left, and no other question gets one.
  once = Question { ..asked, undetailed_edit: by_fay }
  expect may_change(once, edited(was: once), by_frank, :foreman)
  restamped = Question { ..asked, undetailed_edit: by_frank }
  for (was, new) in [(once, asked), (once, restamped), (asked, restamped)] {
    expect not may_change(was, new, by_frank, role)
    expect not may_change(was, edited(was: new), by_frank, role)
  }
}

test "only the crew ticks off an answer, and only if it left something to build" (role: Role) {
  for was in [
    answered,
    Question { ..built, answer: answer_of(notch) },
    Question { ..asked, answer: answer_of(shift) },
  ] {
    expect may_change(was, Question { ..was, finished: by_frank }, by_frank, role)
      == (role is :fitter | :foreman)
  }

  confirmed = Question { ..built, answer: answer_of(shift) }
  for was in [asked, built, withdrawn, confirmed] {
    expect not may_change(was, Question { ..was, finished: by_frank }, by_frank, role)
  }
}

test "each stamp has the person who made the change, and its time" {
  stamp = Stamp { by: each("frank", "fay"), at: each(due, due - 1ms, due + 1ms) }
  is_true = stamp == by_frank
  for new in [Question { ..asked, withdrawn: stamp }, Question { ..asked, built: stamp }] {
    expect may_change(asked, new, by_frank, :foreman) == is_true
  }

  given = Answer { stamp, choice: notch }
  expect may_change(asked, Question { ..asked, answer: given }, by_frank, :designer) == is_true
  expect may_change(answered, Question { ..answered, finished: stamp }, by_frank, :foreman)
    == is_true
}

test "a question keeps its number and its asker" (role: Role) {
  expect not may_change(asked, Question { ..asked, number: 2 }, by_frank, role)
  expect not may_change(asked, Question { ..asked, asked: by_frank }, by_frank, role)
}

const by_dana = Stamp { by: "dana", at: due }
const steel = Objection { note: "Not rated", option: "Steel", deadline: due + 24h }
const sent_back = with_objection(asked, steel)

fn with_objection(was: Question, objection: Objection, stamp: Stamp = by_dana) -> Question {
  send_back = SendBack { stamp, objection, is_after_go_ahead: was.built is not none }
  Question { ..was, send_back, message_count: was.message_count + 1 }
}

test "only a designer sends back, in their own name, and only what awaits an answer" (role: Role) {
  plain = Objection { note: "Why?" }
  for was in [asked, built] {
    expect may_change(was, with_objection(was, plain), by_dana, role) == (role is :designer)
    expect not may_change(was, with_objection(was, plain, by_frank), by_dana, role)
  }

  for was in [answered, withdrawn, sent_back] {
    expect not may_change(was, with_objection(was, plain), by_dana, role)
  }
}

test "a send-back is counted, changes nothing else, and is never taken back" (role: Role) {
  answer = Answer { stamp: by_dana, choice: notch }
  for new in [
    edited(was: sent_back),
    Question { ..sent_back, message_count: 0 },
    Question { ..sent_back, answer },
    Question { ..asked, message_count: 1 },
  ] {
    expect not may_change(asked, new, by_dana, role)
  }

  expect not may_change(
    sent_back,
    Question { ..asked, message_count: each(0, 1, 2) },
    by_frank,
    role,
  )
  expect not may_change(sent_back, edited(was: sent_back), by_frank, role)
}

test "a send-back has a new option, and asks for a time that's later, to come and within 14 days" {
  stamp = Stamp { by: "dana", at: each(due - 1h, due + 1h) }
  earliest = max(due, stamp.at)
  for (objection, is_fine) in [
    (Objection { ..steel, option: "box it IN" }, false),
    (Objection { ..steel, deadline: earliest }, false),
    (Objection { ..steel, deadline: earliest + 1ms }, true),
    (Objection { ..steel, deadline: stamp.at + 336h }, true),
    (Objection { ..steel, deadline: stamp.at + 336h + 1ms }, false),
  ] {
    expect may_change(asked, with_objection(asked, objection, stamp), stamp, :designer) == is_fine
  }

  expect not may_change(built, with_objection(built, steel), by_dana, :designer)
}

test "a send-back can't pass for one from before the go-ahead" {
  backdated = Question { ..with_objection(asked, Objection { note: "Why?" }), built: by_frank }
  expect not may_change(built, backdated, by_dana, :designer)
}

test "going ahead over a send-back takes a reason, which then never changes" {
  overruled = Question { ..sent_back, built: by_frank, reason: "No steel" }
  expect may_change(sent_back, overruled, by_frank, :foreman)
  expect not may_change(sent_back, Question { ..overruled, reason: none }, by_frank, :foreman)
  for was in [asked, built, overruled] {
    expect not may_change(was, Question { ..was, reason: "Other" }, by_frank, :foreman)
  }
}

test "a send-back is added to the history as it was written" {
  entry = HistoryStep { stamp: by_dana, changes: Changes {}, message: :sent_back(steel) }
  expect not is_allowed(
    "dana",
    :designer,
    db => db.questions.put("pipe", Private("high", sent_back)),
  )
  for recorded in [
    entry,
    HistoryStep { ..entry, message: :sent_back(Objection { ..steel, option: none }) },
    HistoryStep { ..entry, is_after_go_ahead: true },
  ] {
    expect is_allowed("dana", :designer, db => {
      db.questions.put("pipe", Private("high", sent_back))
      db.record(1, recorded)
    }) == (recorded == entry)
  }
}

fn with_reply(was: Question, stamp: Stamp = by_frank) -> Question {
  send_back = was.send_back.map(sent => SendBack { ..sent, reply: Reply { stamp, text: "42 mm" } })
  Question { ..was, send_back, message_count: was.message_count + 1 }
}

test "only its asker or a foreman replies, in their own name, to a send-back that's open" (
  role: Role,
) {
  expect may_change(sent_back, with_reply(sent_back), by_frank, role) == (role is :foreman)
  expect may_change(sent_back, with_reply(sent_back, by_fay), by_fay, role)
    == (role is :fitter | :foreman)
  expect not may_change(sent_back, with_reply(sent_back, by_fay), by_frank, role)
  expect not may_change(
    sent_back,
    with_reply(with_objection(asked, Objection { note: "Fine" })),
    by_frank,
    role,
  )
  for closed in [
    with_reply(sent_back, by_fay),
    Question { ..sent_back, built: by_frank, reason: "No steel" },
    Question { ..sent_back, answer: answer_of(notch) },
  ] {
    expect not may_change(closed, with_reply(closed), by_frank, role)
  }
}

test "a reply changes nothing but the deadline, to the one that was asked for and is still to come" {
  granted = pipe_details(due + 24h)
  for details in [granted, pipe_details(due + 23h), Details { ..granted, undo_hours: 1 }] {
    expect may_change(sent_back, edited(details, was: with_reply(sent_back)), by_frank, :foreman)
      == (details == granted)
  }

  late = Stamp { by: "frank", at: due + 24h }
  expect not may_change(
    sent_back,
    edited(granted, was: with_reply(sent_back, late)),
    late,
    :foreman,
  )
  expect not may_change(sent_back, edited(granted, was: sent_back), by_frank, :foreman)
  expect not may_change(
    sent_back,
    Question { ..with_reply(sent_back), built: by_frank, reason: "Due" },
    by_frank,
    :foreman,
  )
}

fn own_answer(option: OptionText = "Steel", by: Stamp = by_frank) -> Answer {
  Answer {
    stamp: by_dana,
    choice: none,
    remark: "Not rated",
    accepted: Acceptance { option, stamp: by },
  }
}

test "only its asker or a foreman accepts an option, from a send-back that's open" (role: Role) {
  for stamp in [by_frank, by_fay, by_dana] {
    expect may_change(
      sent_back,
      Question { ..sent_back, answer: own_answer(by: stamp) },
      stamp,
      role,
    ) == (role is :foreman or (role is :fitter and stamp == by_fay))
  }

  for was in [
    asked,
    with_objection(asked, Objection { note: "Not rated" }),
    with_reply(sent_back),
    Question { ..sent_back, built: by_frank, reason: "No steel" },
  ] {
    expect not may_change(was, Question { ..was, answer: own_answer() }, by_frank, role)
  }
}

test "an option is accepted word for word, as its designer's, and with nothing else changed" {
  for answer in [
    own_answer("steel"),
    own_answer(by: by_fay),
    Answer { ..own_answer(), stamp: by_frank },
    Answer { ..own_answer(), remark: "" },
  ] {
    expect not may_change(sent_back, Question { ..sent_back, answer }, by_frank, :foreman)
  }

  accepted = Question { ..sent_back, answer: own_answer() }
  for new in [edited(was: accepted), Question { ..accepted, built: by_frank, reason: "Due" }] {
    expect not may_change(sent_back, new, by_frank, :foreman)
  }
}

test "a comment stays as it was written, at its question's store" {
  reply = Comment { stamp: by_frank, text: "Noted" }
  expect is_allowed("frank", :foreman, db => db.comments.put(("pipe", "2"), Private("high", reply)))
  expect not is_allowed("frank", :foreman, db => db.comments.remove(("pipe", "1")))
  for (key, owner) in [(("pipe", "1"), "high"), (("pipe", "2"), "quay"), (("none", "2"), "high")] {
    expect not is_allowed("frank", :foreman, db => db.comments.put(key, Private(owner, reply)))
  }
}

test "only its team or a manager comments, in their own name" (role: Role) {
  (user_id, stamp) = (each("frank", "otto"), any_stamp())
  comment = Private("high", Comment { stamp, text: "Noted" })
  expect is_allowed(user_id, role, db => db.comments.put(("pipe", "2"), comment))
    == (stamp == Stamp { by: user_id, at: due } and (user_id == "frank" or role is :manager))
}

// Frank is on the team and Otto isn't. The changes are made at `due`.
fn any_stamp() -> Stamp {
  Stamp { by: each("frank", "otto"), at: each(due, due - 1ms) }
}

fn photo_by(stamp: Stamp, owner: Str = "high") -> Private<Photo> {
  file = SavedFile { file: attachments.fake_file(), name: "pipe.gif", media_type: "image/gif" }
  Private(owner, Photo { stamp, file })
}

test "a photo belongs to its question's store, and is never swapped for another" (role: Role) {
  expect is_allowed("frank", role, db => db.photos.put(("pipe", "2"), photo_by(by_frank)))
  for (key, owner) in [(("pipe", "1"), "high"), (("pipe", "2"), "quay"), (("none", "2"), "high")] {
    expect not is_allowed("frank", role, db => db.photos.put(key, photo_by(by_frank, owner)))
  }
}

test "only its team or a manager adds a photo, in their own name" (role: Role) {
  (user_id, stamp) = (each("frank", "otto"), any_stamp())
  expect is_allowed(user_id, role, db => db.photos.put(("pipe", "2"), photo_by(stamp)))
    == (stamp == Stamp { by: user_id, at: due } and (user_id == "frank" or role is :manager))
}

test "only a manager, or whoever added a photo and is still on the team, removes it" (role: Role) {
  expect is_allowed("frank", role, db => db.photos.remove(("pipe", "1")))
  expect is_allowed("fay", role, db => db.photos.remove(("pipe", "1"))) == (role is :manager)
  expect is_allowed("lee", role, db => db.photos.remove(("pipe", "0"))) == (role is :manager)
}
