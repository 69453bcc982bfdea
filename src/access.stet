// Who may see and do what. Queries and mutations get their rows from these functions, and don't
// test the user themselves.
import calls
import server/backend { User }
import server/members { Member }
import server/private_rows { Private, Reader }
import ../share/roles { Role }
import ./changes { Changes }
import ./question { Question }
import ./shelf_proofs { is_shelved, shelved }
import ./state { Comment, HistoryStep, Photo, Shelf, Shop, State }

// To discuss is to add a comment or a photo. To respond is to reply to a send-back, or to accept
// its option. What's put off is a store's night.
pub type Action =
  | read
  | discuss
  | ask
  | revise
  | answer
  | send_back
  | respond
  | go_ahead
  | finish
  | put_off

// Why someone at a store may not do something, or none if they may. The first row that matches
// wins.
table refusal(action: Action, role: Role, is_asker: Bool) -> Str? {
  :read or :discuss   | _                   | _    => none
  :ask or :finish     | :fitter or :foreman | _    => none
  :ask                | _                   | _    => "Only the crew can ask a question."
  :finish             | _                   | _    => "Only the crew can tick off their work."
  :revise or :respond | :foreman            | _    => none
  :revise or :respond | :fitter             | true => none
  :respond            | _                   | _    => "Only its asker or a foreman can reply or accept."
  :revise             | _                   | _    => "Only its asker or a foreman can change it."
  :answer             | :designer           | _    => none
  :answer             | _                   | _    => "Only a designer can answer."
  :send_back          | :designer           | _    => none
  :send_back          | _                   | _    => "Only a designer can send it back."
  :go_ahead           | :foreman            | _    => none
  :go_ahead           | _                   | _    => "Only a foreman can go ahead."
  :put_off            | :foreman            | _    => none
  :put_off            | _                   | _    => "Only a foreman can put off a night."
}

// Whether the user's role lets them do this at their own stores.
pub fn may(user: User, action: Action) -> Bool {
  refusal(action, roles.with_rank(user.role), is_asker: false) is none
}

// Someone who has been let in to one store. Only this file can make one.
pub check Viewer { reader: Reader, user_id: Text, role: Role, pub readonly shop: Shop }

pub fn Viewer.shop_id(self) -> Str { @reader.owner }

pub fn Viewer.permit(self, action: Action, is_asker: Bool = false) {
  if refusal(action, @role, is_asker) is some(reason) { fail calls.forbidden(reason) }
}

// The page offers just these, so it needn't test roles itself.
pub fn Viewer.allowed(self, saved: Question) -> List<Action> {
  Action.all.filter(action => refusal(action, @role, saved.asked.by == @user_id) is none)
}

pub fn viewer_for(db: State, user_id: Str, role: Role, shop_id: Str) -> Viewer? {
  claim (result is not none)
    == (db.shops.row(shop_id) is some(saved) and (role is :manager or saved.team.has(user_id)))
  claim if result is some(viewer) { viewer.shop_id() == shop_id }

  found = try db.shops.get(shop_id)
  if role is not :manager and not found.team.has(user_id) { return none }
  Viewer { reader: private_rows.read_as(shop_id), user_id, role, shop: found }
}

fn let_in(db: State, user: User, shop_id: Str) -> Viewer? {
  viewer_for(db, user.id, roles.with_rank(user.role), shop_id)
}

// A stranger gets the same answer as they would for a store that doesn't exist.
pub fn shop(db: State, user: User, id: Str) -> Viewer {
  let_in(db, user, id)
    else fail calls.not_found("That store doesn't exist, or you aren't on its team.")
}

pub fn shops(db: State, user: User) -> List<Viewer> {
  claim result.map(viewer => viewer.reader.owner) == shop_ids(db, user)

  db.shops.all().keys().filter_map(id => let_in(db, user, id))
}

// The stores that someone may see, each once.
pub spec fn shop_ids(db: State, user: User) -> List<Text> {
  db.shops.entries().map(row => row.0).filter(id => works_at(db, user, id))
}

pub spec fn works_at(db: State, user: User, shop_id: Str) -> Bool {
  db.shops.row(shop_id) is some(saved)
    and (roles.with_rank(user.role) is :manager or saved.team.has(user.id))
}

// Returns the question if the user may do `action` to it. Otherwise the page shows why they may
// not.
pub fn question(db: State, user: User, id: Str, action: Action) -> (Viewer, Question) {
  (viewer, saved) = find_question(db, user.id, roles.with_rank(user.role), id)
    else fail calls.not_found("That question doesn't exist, or you aren't on its store's team.")
  viewer.permit(action, is_asker: saved.asked.by == user.id)
  (viewer, saved)
}

// The saved question with this id, if it's at one of the user's stores and they may do this to it.
pub spec fn open_to(db: State, user: User, id: Str, action: Action) -> Question? {
  opaque
  stored = try db.questions.row(id)
  saved = try stored.read(private_rows.read_as(stored.owner))
  if works_at(db, user, stored.owner) and role_allows(action, user, saved) { saved } else { none }
}

// The table of roles in NOTES.md, written apart from `refusal` so that one slip can't alter both.
spec fn role_allows(action: Action, user: User, saved: Question) -> Bool {
  match roles.with_rank(user.role) {
    :fitter => action is :read | :discuss | :ask | :finish
      or (action is :revise | :respond and saved.asked.by == user.id)
    :foreman =>
      action is :read | :discuss | :ask | :finish | :revise | :respond | :go_ahead | :put_off
    :designer => action is :read | :discuss | :answer | :send_back
    :manager => action is :read | :discuss
  }
}

// Mail tells someone only what they could see by signing in. An invitation may have a mistyped
// address, so it has to be accepted first.
pub fn question_to_mail(db: State, member: Member, id: Str) -> (Viewer, Question)? {
  if member.disabled or member.invited { return none }
  find_question(db, member.id, roles.with_rank(member.role), id)
}

fn find_question(db: State, user_id: Str, role: Role, id: Str) -> (Viewer, Question)? {
  stored = try db.questions.get(id)
  viewer = try viewer_for(db, user_id, role, stored.owner)
  saved = copy (try stored.read(viewer.reader))
  (viewer, saved)
}

// The questions on one of the store's shelves, each with its id, from the oldest on.
pub fn questions(db: State, viewer: Viewer, shelf: Shelf) -> List<(Text, Question)> {
  claim identical(result, shelved(db, viewer.shop_id(), shelf))

  rows = db.questions.all_with_key(it => it.shelf, (viewer.shop_id(), shelf.name)).to_list()
  prove every (id, stored) in db.questions.entries() {
    if is_shelved(stored, viewer.shop_id(), shelf) {
      any row in rows { row.0 == id }
    }
  }

  proof shelf_proofs.walk_is_a_filter(
    rows,
    db.questions.entries(),
    row => is_shelved(row.1, viewer.shop_id(), shelf),
  )
  proof shelf_proofs.opening_keeps_the_shelf(db.questions.entries(), viewer.shop_id(), shelf)
  rows.filter_map(((id, stored)) => (id, copy (try stored.read(viewer.reader))))
}

pub fn comments(db: State, user: User, question_id: Str) -> List<(Text, Comment)> {
  (viewer, _) = question(db, user, question_id, :read)
  viewer.read_all(db.comments.all().under(question_id).to_list())
}

// A question's edits and messages, from the oldest on.
pub fn history(db: State, user: User, question_id: Str) -> List<HistoryStep> {
  claim succeeds == (open_to(db, user, question_id, :read) is not none)
  claim if succeeds {
    every position: Int {
      if step_at(db, question_id, position) is some(it) {
        any listed in result { identical(listed, it) }
      }
    }
  }

  (viewer, saved) = question(db, user, question_id, :read)
  rows = db.history.all().under(question_id).to_list()
  kept = rows.filter_map(row => copy (try row.1.read(viewer.reader)))
  stamp = saved.undetailed_edit else return kept
  [HistoryStep { stamp, changes: Changes {} }] + kept
}

pub fn Viewer.history_step(self, db: State, question_id: Str, position: Int) -> HistoryStep? {
  stored = try db.history.get((question_id, position))
  copy (try stored.read(@reader))
}

// One of a question's saved edits or messages, whoever is asking.
pub spec fn step_at(db: State, id: Str, position: Int) -> HistoryStep? {
  reader = private_rows.read_as((try db.questions.row(id)).owner)
  stored = try db.history.row((id, position))
  copy (try stored.read(reader))
}

pub fn photos(db: State, user: User, question_id: Str) -> List<(Text, Photo)> {
  (viewer, _) = question(db, user, question_id, :read)
  viewer.read_all(db.photos.all().under(question_id).to_list())
}

pub fn photo(db: State, user: User, question_id: Str, id: Str) -> Photo {
  found = photos(db, user, question_id).first_where(it => it.0 == id).map(it => copy it.1)
  found else fail calls.not_found("That photo has been removed.")
}

pub fn may_remove(user: User, saved: Photo) -> Bool {
  saved.stamp.by == user.id or roles.with_rank(user.role) is :manager
}

// Opens the rows that hang off a question, and gives each with its own id.
fn Viewer.read_all<T: Copy + Owned>(self, rows: [((Text, Text), Private<T>)]) -> List<(Text, T)> {
  rows.filter_map((((_, id), stored)) => (id, copy (try stored.read(@reader))))
}
