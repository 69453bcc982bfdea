// Small pieces that several screens show.
import locale
import ../../share/details { Terms }
import ../../share/status { Status }
import ../../src/card { Card }

// Night shifts cross midnight, so a time always comes with its day, as in "Mon, Mar 1, 10:00 PM".
pub fn day_and_time(at: Moment) -> Text {
  (weekday, day) = (locale.moment_date(at, :short_weekday), locale.moment_date(at, :month_and_day))
  "{weekday}, {day}, {locale.moment_time(at)}"
}

// Says which question this is, as in "High Street · Q4 · Fitting rooms".
pub fn reference(card: Card) -> Text {
  place = if card.details.place.is_blank() { "" } else { " · {card.details.place}" }
  "{card.shop_name} · Q{card.number}{place}"
}

pub fn awaits_answer(card: Card) -> Bool { card.status is :waiting | :overdue | :built }

// This is the server's word, from `Question.open_send_back`.
pub fn has_open_send_back(card: Card) -> Bool { card.send_back?.is_open == true }

// What a decision about this card is sent with.
pub fn terms_of(card: Card) -> Terms {
  Terms {
    details: card.details,
    is_built: card.built is not none,
    edit_count: card.edit_count,
    message_count: card.message_count,
  }
}

// Options are lettered, so that people can name one over the phone.
pub fn letter(position: Int) -> Text { "{Char(u8('A' + position))}" }

pub view StatusBadge(status: Status) { <span class="badge {status.tone}">{status.label}</span> }

pub view InvitedBadge() { <span class="badge warning">"Invited"</span> }
