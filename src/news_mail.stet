// The two shifts are never at work together, so each is mailed when the other has done something.
import error
import json { Json }
import smtp
import zone
import server/backend { Tx }
import server/jobs
import server/mail
import ../share/hours { in_hours }
import ../share/roles { Role }
import ./access
import ./mail_settings { Mailer }
import ./question { Question }
import ./state { HistoryStep, Shop, database }

pub type Topic = asked | edited | built | answered | sent_back | replied | accepted

Topic is Json

table is_told(topic: Topic, role: Role, is_asker: Bool) -> Bool {
  :asked or :edited or :built | :designer | _    => true
  :replied or :accepted       | :designer | _    => true
  :answered or :sent_back     | :foreman  | _    => true
  :answered or :sent_back     | _         | true => true
  _                           | _         | _    => false
}

// This holds only ids, so that someone who leaves the team before it's sent learns nothing.
// `position` is a message's place in the history, since another may follow it before it's sent.
data News { topic: Topic, question_id: Text, user_id: Text, position: Int? = none }

News is Json { is_saved = true }

data Outbox {}

Outbox is jobs.Queue {
  name = "news"
  Value = News
}

// Call this in the change that makes the news, so that both are saved or neither is.
pub fn announce(
  edit tx: Tx,
  topic: Topic,
  shop: Shop,
  question_id: Str,
  saved: Question,
  position: Int? = none,
) {
  for user_id in shop.team {
    role = roles.with_rank(tx.members.get(user_id)?.role else continue)
    if is_told(topic, role, is_asker: user_id == saved.asked.by) {
      Outbox {}.add(edit tx, user_id, News { topic, question_id, user_id, position })
    }
  }
}

// Sends the news until the server stops. account_mail.stet logs what's wrong with the settings.
pub fn send_all() {
  (mailer, site_url) = (mail_settings.mailer(), mail_settings.site_url()) catch _ { return }
  options = jobs.Options { give_up: :not_ever }  // The relay may be down for any length of time.
  Outbox {}.run_calls(
    database,
    :one_peer,
    job => send(mailer, site_url, job.value),
    options: options,
  )
}

fn send(mailer: Mailer, site_url: Href, news: News) {
  member = database.members().get(news.user_id) else return
  (viewer, saved) = access.question_to_mail(database.state(), member, news.question_id) else return
  step = if news.position is some(position) {
    viewer.history_step(database.state(), news.question_id, position)
  } else {
    none
  }

  (headline, body) = wording(news.topic, saved, step) else return
  address =
    smtp.Address.parse_international(member.name) else fail jobs.give_up(error.other("bad address"))
  link: Href = "{site_url}/questions/{news.question_id}"
  message = smtp.Mail {
    sender: smtp.Mailbox { name: "", address: mailer.sender },
    to: [smtp.Mailbox { name: "", address }],
    subject: "{headline}: Q{saved.number} at {viewer.shop.name}",
    text: "{saved.details.title}\n\n{body}\n\n{link}\n",
  }

  // This queue would otherwise go on trying a mail that the relay has refused for good.
  verdict = mail.try_send_smtp(mailer.relay, "", message)
  if verdict is :give_up(refusal, _) { fail jobs.give_up(refusal) }
  jobs.require_sent(verdict)
}

// Returns a headline and a body, or none if the news has gone stale while it waited to be sent.
// What someone wrote never goes stale.
fn wording(topic: Topic, saved: Question, step: HistoryStep?) -> (Text, Text)? {
  match topic {
    :asked | :edited if saved.is_undecided() =>
      (if topic is :asked { "New question" } else { "Edited" }, stakes(saved))
    :built if saved.awaits_answer() or saved.reason is not none => {
      reason = saved.reason.map(it => "The foreman's reason for going ahead: {it}")
      ("Fallback built", paragraphs([stakes(saved), reason else ""]))
    }
    :sent_back if step?.message is some(:sent_back(objection)) => (
      "Sent back",
      paragraphs([
        "The designer has sent this back: {objection.note}",
        objection.option.map(it => "Their own option is “{it}”.") else "",
        objection.deadline.map(it => "They ask for until {in_utc(it)}.") else "",
        stakes(saved),
      ]),
    )
    :replied if step?.message is some(:replied(text)) => (
      "Reply",
      paragraphs([
        "The crew has replied: {text}",
        step?.changes.deadline.map(it => "They've granted the time, until {in_utc(it.became)}.")
          else "",
        stakes(saved),
      ]),
    )
    :accepted => {
      option = try saved.answer?.accepted?.option
      ("Option accepted", "The crew has accepted “{option}” as the answer. {rework_in(saved)}")
    }
    :answered => {
      given = try saved.answer
      (
        "Answered",
        "The answer is “{given.text(saved.details)}”. {rework_in(saved)}\n{given.remark}",
      )
    }
    else => none
  }
}

// What hangs on the answer, or nothing if none is awaited any more.
fn stakes(saved: Question) -> Text {
  if not saved.awaits_answer() { return "" }
  (fallback, cost) = (saved.details.fallback_text(), in_hours(saved.details.undo_hours))
  if saved.built is not none {
    return "The crew has built “{fallback}”. Any other answer causes {cost} of rework."
  }

  "If there's no answer by {in_utc(saved.details.deadline)}, the crew may build “{fallback}”, which takes {cost} to undo."
}

fn rework_in(saved: Question) -> Text {
  if not saved.has_rework() { return "There's no rework." }
  "The fallback has to come out: {in_hours(saved.rework())} of rework."
}

fn in_utc(at: Moment) -> Text { zone.format("%a, %b %-d, %H:%M UTC", at) }
fn paragraphs(texts: [Text]) -> Text { texts.filter(text => text != "").join("\n\n") }
