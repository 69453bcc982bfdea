// What the server saves, and the rules that it follows. Rows are held in memory, and each change is
// synced to a log on disk before the reply is sent.
import server/backend_uploads { SavedFile }
import server/members
import server/private_rows { Private }
import server/saved_state
import server/store
import ../share/objection { Note, Objection }
import ../share/roles { Role }
import ./changes { Changes }
import ./question { Question, Stamp }
import ./question_rules { Actor }
import ./reading { as_read }
import ./shelf_proofs

// A form shows the message that follows each `where`.
pub type Name = Text
  where not it.is_blank() and it.char_count() <= 100, "Enter a name of up to 100 characters."

pub type Address = Text where it.char_count() <= 200, "Keep the address to 200 characters."

// A store that's being remodeled. The code calls it a shop, since `store` is Stet's database.
pub data Shop {
  name: Name,
  address: Address,
  team: List<Text>,  // user ids
  is_handed_over: Bool = false,
}

pub type CommentText = Text
  where not it.is_blank() and it.char_count() <= 2_000, "Write a comment of up to 2,000 characters."

pub data Comment { stamp: Stamp, text: CommentText }
pub data Photo { stamp: Stamp, file: SavedFile }

pub type Message = sent_back(Objection) | replied(Note)

// A step in a question's history that can happen more than once: an edit, or a message. A reply
// that grants the time is both.
pub data HistoryStep {
  stamp: Stamp,
  changes: Changes,
  message: Message? = none,
  is_after_go_ahead: Bool = false,  // Two steps may have the same time, so that can't order them.
}

// The lists that a store's questions are kept in, so that a screen needn't read its whole history.
// The desk's has those that await an answer, or have something left to build.
pub type Shelf = log | desk | built_then_answered

fn is_on(shelf: Shelf, saved: Question) -> Bool {
  claim result == shelf_proofs.belongs_on(shelf, saved)

  match shelf {
    :log => true
    :desk => saved.awaits_answer() or (saved.has_work() and saved.finished is none)
    :built_then_answered => saved.built is not none and saved.answer is not none
  }
}

pub data QuestionIndexes { shelf: store.Index<(Text, Text)> }  // by store id and the shelf's name

pub QuestionIndexes is store.Indexes<Text, Private<Question>> {
  fn add_keys(edit self, _id: Text, stored: Private<Question>) {
    claim every shop_id: Text, shelf: Shelf {
      @shelf.has((shop_id, shelf.name))
        == (old @shelf.has((shop_id, shelf.name))
          or shelf_proofs.is_shelved(stored, shop_id, shelf))
    }

    saved = stored.read_for_index(@shelf)
    for shelf in Shelf.all {
      if is_on(shelf, saved) { @shelf.add((stored.owner, shelf.name)) }
    }
  }
}

pub type State {
  // By user id. Show these to others, and not email addresses.
  pub names: store.Table<Text, Name> = store.Table(),
  pub shops: store.Table<Text, Shop> = store.Table(),  // by id

  // By id. A question's owner is its store, so only that store's team can look inside it.
  pub questions: store.Table<Text, Private<Question>, store.InMemory, QuestionIndexes> =
    store.Table(),

  // By their question's id, and then their own. These belong to the question's store too.
  pub comments: store.Table<(Text, Text), Private<Comment>> = store.Table(),
  pub photos: store.Table<(Text, Text), Private<Photo>> = store.Table(),

  // By their question's id, and then how many it had before. They're kept apart from the question,
  // so that no number of edits or messages slows the desk or a decision.
  pub history: store.Table<(Text, Int), Private<HistoryStep>> = store.Table(),
}

pub State is store.Tables { history as "revisions" }

pub const database = saved_state.Database<State>.new()

// Users sign in with an email address that they've shown is theirs. Their session is in a cookie.
pub const store_options: saved_state.Options = saved_state.Options {
  members: members.Options {
    token_transport: :cookie,
    names: :confirmed_emails,
    top_role: Role.manager.rank(),  // This lets one manager remove another who has left.
  },
}

pub State is saved_state.Stored {
  keeps_members = true
  keeps_jobs = true
  keeps_files = true
  staff_role = Role.manager.rank()  // The lowest rank for an export that takes `Staff`.

  // This runs after every change, whichever mutation, job or sign-up made it. If a rule is broken,
  // nothing is saved. state.tests breaks each on purpose.
  fn rules(before: State, after: State, edit tx: saved_state.Tx) {
    State { names, shops, questions, comments, photos, history } = after
    is_manager = tx.role >= Role.manager.rank()

    only_own_name = names.all_changes(before.names, (member_id, _, _) => member_id == tx.user_id)
    kept_names =
      tx.keeps_rule("only a manager sets someone else's name", only_own_name or is_manager)
    proved require kept_names

    shops_hold = shops.all_changes(before.shops, (_, _, shop) => is_manager and shop is not none)
    kept_shops = tx.keeps_rule("only a manager changes a store, and nobody deletes one", shops_hold)
    proved require kept_shops

    // This isn't a unique index, since stores that were saved before it may share a name.
    told_apart = shops.all_changes(before.shops, (id, was, new) => {
      shop = new else return true
      shop.name == was?.name or not after.is_name_taken(shop.name, by_other_than: id)
    })

    kept_apart = tx.keeps_rule("no store gets a name that reads like another's", told_apart)
    proved require kept_apart

    by_the_team = questions.all_changes(before.questions, (_, was, new) => {
      new is some(row)
        and before.is_on_team(tx.user_id, row.owner)
        and (was is none or was?.owner == row.owner)
    })

    kept_team =
      tx.keeps_rule("only its team changes a question, which stays at its store", by_the_team)
    proved require kept_team

    actor = Actor { stamp: stamp(tx), role: roles.with_rank(tx.role) }
    in_order = questions.all_changes(before.questions, (_, old_row, new_row) => {
      row = new_row else return false
      new = row.read(private_rows.read_as(row.owner)) else return false
      earlier = old_row else return question_rules.starts_properly(new, actor)
      was = earlier.read(private_rows.read_as(earlier.owner)) else return false
      question_rules.changes_properly(was, new, actor)
    })

    kept_order =
      tx.keeps_rule("a question starts and changes as question_rules.stet says", in_order)
    proved require kept_order

    still_fitting = questions.all_changes(before.questions, (_, was, new) => {
      was is not none or (new is some(row) and shops.get(row.owner)?.is_handed_over == false)
    })

    kept_handover =
      tx.keeps_rule("a store that's handed over takes no new questions", still_fitting)
    proved require kept_handover

    all_recorded = questions.all_changes(before.questions, (id, was, new) => {
      due = step_between(was, new, actor) else return true
      history.get(before.next_step_key(id)) == due
    })

    kept_recorded =
      tx.keeps_rule("each edit or message is added to its question's history", all_recorded)
    proved require kept_recorded

    all_true = history.all_changes(before.history, (key, was, new) => {
      was is none
        and key == before.next_step_key(key.0)
        and new == step_between(before.questions.get(key.0), questions.get(key.0), actor)
    })

    kept_true = tx.keeps_rule("a history has only real steps, in order and for good", all_true)
    proved require kept_true

    comments_hold = comments.all_changes(before.comments, ((question_id, _), was, new) => {
      was is none
        and new is some(row)
        and row.owner == questions.get(question_id)?.owner
        and before.lets_in(actor, row.owner)
        and row.read(private_rows.read_as(row.owner))?.stamp == actor.stamp
    })

    kept_comments = tx.keeps_rule(
      "only its team or a manager comments on a question, in their own name and for good",
      comments_hold,
    )
    proved require kept_comments

    added_properly = photos.all_changes(before.photos, ((question_id, _), was, new) => {
      row = new else return true
      was is none
        and row.owner == questions.get(question_id)?.owner
        and before.lets_in(actor, row.owner)
        and row.read(private_rows.read_as(row.owner))?.stamp == actor.stamp
    })

    kept_additions = tx.keeps_rule(
      "only its team or a manager adds a photo to a question, in their own name",
      added_properly,
    )
    proved require kept_additions

    removed_properly = photos.all_old_rows(before.photos, row => {
      added_by = row.read(private_rows.read_as(row.owner))?.stamp.by
      before.lets_in(actor, row.owner) and (is_manager or added_by == tx.user_id)
    })

    kept_removals = tx.keeps_rule(
      "only a manager, or the teammate who added a photo, removes it",
      removed_properly,
    )
    proved require kept_removals
  }
}

// What a change to a question has to add to its history, or none if it's neither an edit nor a
// message.
pub fn step_between(
  old_row: Private<Question>?,
  new_row: Private<Question>?,
  actor: Actor,
) -> Private<HistoryStep>? {
  (earlier, row) = (try old_row, try new_row)
  was = try earlier.read(private_rows.read_as(earlier.owner))
  new = try row.read(private_rows.read_as(row.owner))
  message = if new.send_back == was.send_back { none } else { latest_message(new) }
  if new.details == was.details and message is none { return none }
  Private(row.owner, HistoryStep {
    stamp: actor.stamp,
    changes: changes.between(was.details, new.details),
    message,
    is_after_go_ahead: was.built is not none,
  })
}

fn latest_message(saved: Question) -> Message? {
  sent = try saved.send_back
  if sent.reply is some(reply) { :replied(reply.text) } else { :sent_back(sent.objection) }
}

pub fn State.next_step_key(self, question_id: Str) -> (Text, Int) {
  (Text(question_id), @history.count_under(question_id))
}

pub fn State.is_name_taken(self, name: Str, by_other_than: Str) -> Bool {
  claim result == any id: Text {
    id != by_other_than and @shops.row(id) is some(shop) and as_read(shop.name) == as_read(name)
  }

  wanted = as_read(name)
  @shops.all().to_list().any(((id, shop)) => id != by_other_than and as_read(shop.name) == wanted)
}

fn State.is_on_team(self, user_id: Str, shop_id: Str) -> Bool {
  @shops.get(shop_id) is some(shop) and shop.team.has(user_id)
}

fn State.lets_in(self, actor: Actor, shop_id: Str) -> Bool {
  actor.role is :manager or @is_on_team(actor.stamp.by, shop_id)
}

// Who is making this change, and when.
pub fn stamp(tx: saved_state.Tx) -> Stamp { Stamp { by: tx.user_id, at: tx.now } }
