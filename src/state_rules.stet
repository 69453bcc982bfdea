// What a change may do to each table. `State.rules` calls these, and has the one rule for `names`.
// state_rules.tests breaks each rule on purpose.
import server/private_rows { Private }
import server/saved_state { Tx }
import ../share/roles { Role }
import ./changes
import ./question { Question, Stamp }
import ./question_rules { Actor }
import ./state { HistoryStep, Message, State }

pub fn for_shops(before: State, after: State, edit tx: Tx) {
  saved_by_a_manager =
    after.shops.all_changes(before.shops, (_, _, shop) => is_manager(tx) and shop is not none)
  kept_managers =
    tx.keeps_rule("only a manager changes a store, and nobody deletes one", saved_by_a_manager)
  proved require kept_managers

  // This isn't a unique index, since stores that were saved before it may share a name.
  new_names_are_free = after.shops.all_changes(before.shops, (id, was, new) => {
    shop = new else return true
    shop.name == was?.name or not after.is_name_taken(shop.name, by_other_than: id)
  })

  kept_shop_names =
    tx.keeps_rule("no store gets a name that reads like another's", new_names_are_free)
  proved require kept_shop_names
}

pub fn for_questions(before: State, after: State, edit tx: Tx) {
  actor = actor_of(tx)
  saved_by_its_team = after.questions.all_changes(before.questions, (_, was, new) => {
    new is some(row)
      and is_on_team(before, tx.user_id, row.owner)
      and (was is none or was?.owner == row.owner)
  })

  kept_team =
    tx.keeps_rule("only its team changes a question, which stays at its store", saved_by_its_team)
  proved require kept_team

  follows_question_rules = after.questions.all_changes(before.questions, (_, old_row, new_row) => {
    row = new_row else return false
    new = opened(row) else return false
    earlier = old_row else return question_rules.starts_properly(new, actor)
    was = opened(earlier) else return false
    question_rules.changes_properly(was, new, actor)
  })

  kept_question_rules = tx.keeps_rule(
    "a question starts and changes as question_rules.stet says",
    follows_question_rules,
  )
  proved require kept_question_rules

  asked_before_handover = after.questions.all_changes(before.questions, (_, was, new) => {
    was is not none or (new is some(row) and after.shops.get(row.owner)?.is_handed_over == false)
  })

  kept_handover =
    tx.keeps_rule("a store that's handed over takes no new questions", asked_before_handover)
  proved require kept_handover
}

pub fn for_history(before: State, after: State, edit tx: Tx) {
  actor = actor_of(tx)
  misses_no_step = after.questions.all_changes(before.questions, (id, was, new) => {
    due = step_between(was, new, actor) else return true
    after.history.get(before.next_step_key(id)) == due
  })

  kept_every_step =
    tx.keeps_rule("each edit or message is added to its question's history", misses_no_step)
  proved require kept_every_step

  only_gains_real_steps = after.history.all_changes(before.history, (key, was, new) => {
    was is none
      and key == before.next_step_key(key.0)
      and new == step_between(before.questions.get(key.0), after.questions.get(key.0), actor)
  })

  kept_real_steps =
    tx.keeps_rule("a history has only real steps, in order and for good", only_gains_real_steps)
  proved require kept_real_steps
}

pub fn for_comments(before: State, after: State, edit tx: Tx) {
  actor = actor_of(tx)
  only_added_properly = after.comments.all_changes(
    before.comments,
    ((question_id, _), was, new) => {
      row = new else return false
      was is none and may_add(before, after, actor, question_id, row.owner, opened(row)?.stamp)
    },
  )

  kept_comments = tx.keeps_rule(
    "only its team or a manager comments on a question, in their own name and for good",
    only_added_properly,
  )
  proved require kept_comments
}

pub fn for_photos(before: State, after: State, edit tx: Tx) {
  actor = actor_of(tx)
  added_properly = after.photos.all_changes(before.photos, ((question_id, _), was, new) => {
    row = new else return true
    was is none and may_add(before, after, actor, question_id, row.owner, opened(row)?.stamp)
  })

  kept_additions = tx.keeps_rule(
    "only its team or a manager adds a photo to a question, in their own name",
    added_properly,
  )
  proved require kept_additions

  removed_properly = after.photos.all_old_rows(before.photos, row => {
    lets_in(before, actor, row.owner) and (is_manager(tx) or opened(row)?.stamp.by == tx.user_id)
  })

  kept_removals =
    tx.keeps_rule("only a manager, or the teammate who added a photo, removes it", removed_properly)
  proved require kept_removals
}

// What a change to a question has to add to its history, or none if it's neither an edit nor a
// message. This is the check on `history.save_step`, so it's worked out apart from that.
pub fn step_between(
  old_row: Private<Question>?,
  new_row: Private<Question>?,
  actor: Actor,
) -> Private<HistoryStep>? {
  (earlier, row) = (try old_row, try new_row)
  was = try opened(earlier)
  new = try opened(row)
  message = if new.send_back == was.send_back { none } else { latest_message(new) }
  if new.details == was.details and message is none { return none }
  Private(row.owner, HistoryStep {
    stamp: actor.stamp,
    changes: changes.between(was.details, new.details),
    message,
    is_after_go_ahead: was.built is not none,
  })
}

fn latest_message(saved: Question) -> Message? {
  sent = try saved.send_back
  if sent.reply is some(reply) { :replied(reply.text) } else { :sent_back(sent.objection) }
}

// Whether a new comment or photo is at its question's store, and has the stamp of someone who is
// let in there.
fn may_add(
  before: State,
  after: State,
  actor: Actor,
  question_id: Str,
  owner: Str,
  stamp: Stamp?,
) -> Bool {
  owner == after.questions.get(question_id)?.owner
    and lets_in(before, actor, owner)
    and stamp == actor.stamp
}

// The rules may look inside any store's row. A claim in main.stet keeps other code from using this.
fn opened<T>(row: Private<T>) -> read T? {
  from row

  row.read(private_rows.read_as(row.owner))
}

fn actor_of(tx: Tx) -> Actor {
  Actor { stamp: state.stamp(tx), role: roles.with_rank(tx.role) }
}

pub fn is_manager(tx: Tx) -> Bool { tx.role >= Role.manager.rank() }

fn is_on_team(db: State, user_id: Str, shop_id: Str) -> Bool {
  db.shops.get(shop_id) is some(shop) and shop.team.has(user_id)
}

fn lets_in(db: State, actor: Actor, shop_id: Str) -> Bool {
  actor.role is :manager or is_on_team(db, actor.stamp.by, shop_id)
}
