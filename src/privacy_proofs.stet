// A refusal could give a question away, by naming it or just by differing from the refusal for one
// that doesn't exist. This proves that none does. Nothing runs this code.
import calls { CallError }
import server/backend { Tx, User }
import ./access
import ./comments
import ./history
import ./mutation_proofs { Request }
import ./photos
import ./questions
import ./state { CommentText, State }

// Each call that takes a question's id, apart from a photo's upload and download. Add a case for a
// new one.
pub type Probe =
  | read_question
  | list_history
  | list_comments
  | list_photos
  | change(Request)
  | comment(text: CommentText)
  | remove_photo(photo_id: Text)

// Take any two databases, in each of which a question either doesn't exist or is at a store that
// isn't the user's. Whatever they try with its id, both refuse them in exactly the same way.
pub fn a_stranger_learns_nothing(
  user: User,
  edit one_db: State,
  edit other_db: State,
  edit tx: Tx,
  id: Text,
  probe: Probe,
) -> ProofOnly<Bool> fails nothing {
  claim if is_hidden(old one_db, user, id) and is_hidden(old other_db, user, id) { result }

  one = refusal(user, edit one_db, edit tx, id, probe)
  other = refusal(user, edit other_db, edit tx, id, probe)
  proof_only(one is not none and identical(one, other))
}

spec fn is_hidden(db: State, user: User, id: Str) -> Bool {
  stored = db.questions.row(id) else return true
  not access.works_at(db, user, stored.owner)
}

// Returns none if the call is accepted, or fails in some other way.
fn refusal(user: User, edit db: State, edit tx: Tx, id: Text, probe: Probe) -> CallError? {
  {
    match probe {
      :read_question => _ = questions.one(user, db, tx.now, id)
      :list_history => _ = history.entries(user, db, id)
      :list_comments => _ = comments.list(user, db, id)
      :list_photos => _ = photos.list(user, db, id)
      :change(request) => mutation_proofs.changing(user, edit db, edit tx, id, request)
      :comment(text) => comments.add(user, edit db, edit tx, id, text)
      :remove_photo(photo_id) => photos.remove(user, edit db, id, photo_id)
    }
  } catch failure {
    return if failure is CallError(why) { why } else { none }
  }

  none
}
