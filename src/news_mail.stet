// The two shifts are never at work together, so each is mailed when the other has done something.
import error
import json { Json }
import smtp
import zone
import server/backend { Tx }
import server/jobs
import server/mail
import ../share/hours { in_hours }
import ../share/roles { Role }
import ./access
import ./mail_settings { Mailer }
import ./question { Question }
import ./state { Shop, database }

pub type Topic = asked | edited | built | answered

Topic is Json

table is_told(topic: Topic, role: Role, is_asker: Bool) -> Bool {
  :asked or :edited or :built | :designer | _    => true
  :answered                   | :foreman  | _    => true
  :answered                   | _         | true => true
  _                           | _         | _    => false
}

// This holds only ids, so that someone who leaves the team before it's sent learns nothing.
data News { topic: Topic, question_id: Text, user_id: Text }

News is Json { is_saved = true }

data Outbox {}

Outbox is jobs.Queue {
  name = "news"
  Value = News
}

// Call this in the change that makes the news, so that both are saved or neither is.
pub fn announce(edit tx: Tx, topic: Topic, shop: Shop, question_id: Str, saved: Question) {
  for user_id in shop.team {
    role = roles.with_rank(tx.members.get(user_id)?.role else continue)
    if is_told(topic, role, is_asker: user_id == saved.asked.by) {
      Outbox {}.add(edit tx, user_id, News { topic, question_id, user_id })
    }
  }
}

// Sends the news until the server stops. account_mail.stet logs what's wrong with the settings.
pub fn send_all() {
  (mailer, site_url) = (mail_settings.mailer(), mail_settings.site_url()) catch _ { return }
  Outbox {}.run_calls(database, :one_peer, job => send(mailer, site_url, job.value))
}

fn send(mailer: Mailer, site_url: Href, news: News) {
  member = database.members().get(news.user_id) else return
  (viewer, saved) = access.question_to_mail(database.state(), member, news.question_id) else return
  (headline, body) = wording(news.topic, saved) else return
  address =
    smtp.Address.parse_international(member.name) else fail jobs.give_up(error.other("bad address"))
  link: Href = "{site_url}/questions/{news.question_id}"
  message = smtp.Mail {
    sender: smtp.Mailbox { name: "", address: mailer.sender },
    to: [smtp.Mailbox { name: "", address }],
    subject: "{headline}: Q{saved.number} at {viewer.shop.name}",
    text: "{saved.details.title}\n\n{body}\n\n{link}\n",
  }

  jobs.require_sent(mail.try_send_smtp(mailer.relay, "", message))
}

// Returns a headline and a body, or none if the news has gone stale while it waited to be sent.
fn wording(topic: Topic, saved: Question) -> (Text, Text)? {
  (fallback, cost) = (saved.details.fallback_text(), in_hours(saved.details.undo_hours))
  match topic {
    :asked | :edited if saved.is_undecided() => {
      deadline = zone.format("%a, %b %-d, %H:%M UTC", saved.details.deadline)
      (
        if topic is :asked { "New question" } else { "Edited" },
        "If there's no answer by {deadline}, the crew may build “{fallback}”, which takes {cost} to undo.",
      )
    }
    :built if saved.awaits_answer() => (
      "Fallback built",
      "The crew has built “{fallback}”. Any other answer causes {cost} of rework.",
    )
    :answered => {
      given = try saved.answer
      rework = if saved.has_rework() {
        "The fallback has to come out: {cost} of rework."
      } else {
        "There's no rework."
      }

      ("Answered", "The answer is “{given.text(saved.details)}”. {rework}\n{given.remark}")
    }
    else => none
  }
}
