// What the server saves. Rows are held in memory, and each change is synced to a log on disk before
// the reply is sent.
import server/backend_uploads { SavedFile }
import server/members
import server/private_rows { Private }
import server/saved_state
import server/store
import ../share/objection { Note, Objection }
import ../share/roles { Role }
import ./changes { Changes }
import ./question { Question, Stamp }
import ./reading { as_read }
import ./shelf_proofs
import ./state_rules { is_manager }

// A form shows the message that follows each `where`.
pub type Name = Text
  where not it.is_blank() and it.char_count() <= 100, "Enter a name of up to 100 characters."

pub type Address = Text where it.char_count() <= 200, "Keep the address to 200 characters."

// A store that's being remodeled. The code calls it a shop, since `store` is Stet's database.
pub data Shop {
  name: Name,
  address: Address,
  team: List<Text>,  // user ids
  is_handed_over: Bool = false,
}

pub type CommentText = Text
  where not it.is_blank() and it.char_count() <= 2_000, "Write a comment of up to 2,000 characters."

pub data Comment { stamp: Stamp, text: CommentText }
pub data Photo { stamp: Stamp, file: SavedFile }

pub type Message = sent_back(Objection) | replied(Note)

// A step in a question's history that can happen more than once: an edit, or a message. A reply
// that grants the time is both.
pub data HistoryStep {
  stamp: Stamp,
  changes: Changes,
  message: Message? = none,
  is_after_go_ahead: Bool = false,  // Two steps may have the same time, so that can't order them.
}

// The lists that a store's questions are kept in, so that a screen needn't read its whole history.
// The desk's has those that await an answer, or have something left to build.
pub type Shelf = log | desk | built_then_answered

fn is_on(shelf: Shelf, saved: Question) -> Bool {
  claim result == shelf_proofs.belongs_on(shelf, saved)

  match shelf {
    :log => true
    :desk => saved.awaits_answer() or (saved.has_work() and saved.finished is none)
    :built_then_answered => saved.built is not none and saved.answer is not none
  }
}

pub data QuestionIndexes { shelf: store.Index<(Text, Text)> }  // by store id and the shelf's name

pub QuestionIndexes is store.Indexes<Text, Private<Question>> {
  fn add_keys(edit self, _id: Text, stored: Private<Question>) {
    claim every shop_id: Text, shelf: Shelf {
      @shelf.has((shop_id, shelf.name))
        == (old @shelf.has((shop_id, shelf.name))
          or shelf_proofs.is_shelved(stored, shop_id, shelf))
    }

    saved = stored.read_for_index(@shelf)
    for shelf in Shelf.all {
      if is_on(shelf, saved) { @shelf.add((stored.owner, shelf.name)) }
    }
  }
}

pub type State {
  // By user id. Show these to others, and not email addresses.
  pub names: store.Table<Text, Name> = store.Table(),
  pub shops: store.Table<Text, Shop> = store.Table(),  // by id

  // By id. A question's owner is its store, so only that store's team can look inside it.
  pub questions: store.Table<Text, Private<Question>, store.InMemory, QuestionIndexes> =
    store.Table(),

  // By their question's id, and then their own. These belong to the question's store too.
  pub comments: store.Table<(Text, Text), Private<Comment>> = store.Table(),
  pub photos: store.Table<(Text, Text), Private<Photo>> = store.Table(),

  // By their question's id, and then how many it had before. They're kept apart from the question,
  // so that no number of edits or messages slows the desk or a decision.
  pub history: store.Table<(Text, Int), Private<HistoryStep>> = store.Table(),
}

pub State is store.Tables { history as "revisions" }

pub const database = saved_state.Database<State>.new()

// Users sign in with an email address that they've shown is theirs. Their session is in a cookie.
pub const store_options: saved_state.Options = saved_state.Options {
  members: members.Options {
    token_transport: :cookie,
    names: :confirmed_emails,
    top_role: Role.manager.rank(),  // This lets one manager remove another who has left.
  },
}

pub State is saved_state.Stored {
  keeps_members = true
  keeps_jobs = true
  keeps_files = true
  staff_role = Role.manager.rank()  // The lowest rank for an export that takes `Staff`.

  // This runs after every change, whichever mutation, job or sign-up made it. If a rule is broken,
  // nothing is saved.
  fn rules(before: State, after: State, edit tx: saved_state.Tx) {
    // A new table won't compile until it's listed here.
    State { names, shops: _, questions: _, history: _, comments: _, photos: _ } = after

    // This rule stays here, since the others' `proved require` lines only pass through a function
    // that has one of its own.
    only_own_name = names.all_changes(before.names, (member_id, _, _) => member_id == tx.user_id)
    kept_names =
      tx.keeps_rule("only a manager sets someone else's name", only_own_name or is_manager(tx))
    proved require kept_names

    state_rules.for_shops(before, after, edit tx)
    state_rules.for_questions(before, after, edit tx)
    state_rules.for_history(before, after, edit tx)
    state_rules.for_comments(before, after, edit tx)
    state_rules.for_photos(before, after, edit tx)
  }
}

pub fn State.next_step_key(self, question_id: Str) -> (Text, Int) {
  (Text(question_id), @history.count_under(question_id))
}

pub fn State.is_name_taken(self, name: Str, by_other_than: Str) -> Bool {
  claim result == any id: Text {
    id != by_other_than and @shops.row(id) is some(shop) and as_read(shop.name) == as_read(name)
  }

  wanted = as_read(name)
  @shops.all().to_list().any(((id, shop)) => id != by_other_than and as_read(shop.name) == wanted)
}

// Who is making this change, and when.
pub fn stamp(tx: saved_state.Tx) -> Stamp { Stamp { by: tx.user_id, at: tx.now } }
