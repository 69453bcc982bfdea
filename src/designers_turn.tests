// Sending a question back through the page, and what becomes of a designer who's overtaken.
import test_tabs { BrowserTab, css }
import server/scenarios { becomes_true, wait }
import ../share/details { Details }
import ../share/objection { Objection }
import ./helpers/forms { more_time, note, own_option, press_send, write_steel }
import ./helpers/monday { QuietMonday, play_quiet_monday }
import ./helpers/samples { ash, gap, steel, which_trim }
import ./helpers/screen { times_said }
import ./helpers/times { tonight, tuesday_night, wait_until }
import ./helpers/trim { Trim, play_trim }
import ./upkeep

with scenarios, test_tabs

fn still_has_steel(tab: BrowserTab) -> Bool {
  tab.value(note) == "Neither is fire rated" and tab.value(own_option) == "Painted steel"
}

test "a send-back is saved whole and once, after a reload or whatever the network does" {
  play_trim(trim => {
    dana = write_steel(trim)
    dana.type(more_time, "2027-03-02T22:00")
    if each(false, true) { dana.reload() }
    dana.set_network(each(:ok, :lost_request(1), :lost_reply(1)), only: "/_calls/send_backs/send")
    press_send(dana)
    expect becomes_true(30s, () => dana.address() == "/")
    expect trim.team.history(trim.id) is [only]
      and only.message == :sent_back(Objection { ..steel, deadline: tuesday_night })
    dana.click("Which trim?")
    expect dana.is_visible("Send answer") and not dana.is_visible("Send it back instead")
    expect not dana.is_visible(note) and not dana.screen().contains("while you were deciding")
  })
}

test "a refused send-back says why at its field, and a canceled one doesn't come back" {
  play_trim(trim => {
    dana = write_steel(trim)
    (field, typed, why) = each(
      (own_option, " OAK ", "That's already one of the options."),
      (more_time, "2027-03-01T22:00", "Ask for a later time than the deadline."),
      (more_time, "2027-03-15T15:01", "Ask for at most 14 days from now."),
      (note, " ", "Write from 1 to 2,000 characters."),
    )

    dana.type(field, typed)
    press_send(dana)
    expect dana.texts(css(".field-error")) == [Text(why)] and dana.is_focused(field)
    dana.click("Cancel")
    dana.reload()
    expect not dana.is_visible(note) and trim.team.history(trim.id).is_empty()
  })
}

test "a designer whose send-back is overtaken by a go-ahead sees its cost, and can send it again" {
  play_trim(trim => {
    Trim { team, id, .. } = trim
    wait_until(tonight + 5m)
    dana = write_steel(trim)
    dana.type(more_time, each("", "2027-03-02T22:00"))
    dana.set_network(:late_request(2s))
    press_send(dana)
    team.frank.send(team.going_ahead(id))
    wait(6s)
    dana.set_network(:ok)
    expect team.card(id).send_back is none and dana.count(css("button", text: "Send it back")) == 0
    expect times_said(dana, "The crew has built “Oak”. Any other answer now causes 6 h of rework.")
      == 1
    expect not dana.screen().contains("frank has gone ahead") and not dana.is_visible("Dismiss")
    expect still_has_steel(dana) and dana.is_disabled(more_time) and dana.value(more_time) == ""

    if each(false, true) { dana.reload() } else { dana.click("I've read this") }
    wait(1s)
    press_send(dana)
    expect team.card(id).send_back?.objection == steel
  })
}

test "a designer whose send-back is overtaken by another keeps it until the crew has replied" {
  play_trim(trim => {
    Trim { team, dirk, id, .. } = trim
    dana = write_steel(trim)
    dirk.send(team.sending_back(id, gap))
    wait(3s)
    expect dana.texts(css(".caution :is(h2, .words)"))
      == ["dirk sent this back while you were deciding", "How wide is the gap?"]
    dana.click("I've read this")
    expect still_has_steel(dana) and dana.count(css("button", text: "Send it back")) == 0

    team.fay.send(team.replying(id, "42 mm"))
    wait(3s)
    expect dana.texts(css(".caution :is(h2, .words)"))
      == ["fay replied while you were deciding", "How wide is the gap?", "42 mm"]
    expect not dana.is_visible("Send answer")
    dana.click("I've read this")
    wait(1s)
    press_send(dana)
    expect team.card(id).send_back?.objection == steel
  })
}

test "a designer whose send-back comes after an answer or a withdrawal is told once, and keeps it" {
  play_trim(trim => {
    Trim { team, dirk, id, .. } = trim
    dana = write_steel(trim)
    (person, call, news) = each(
      (dirk, team.answering(id, ash), "dirk answered while you were deciding"),
      (
        team.fay,
        Server.upkeep.withdraw(id, which_trim()),
        "fay withdrew this question while you were deciding",
      ),
    )

    dana.set_network(:late_request(2s))
    press_send(dana)
    person.send(call)
    wait(6s)
    expect times_said(dana, news) == 1 and still_has_steel(dana)
    expect dana.count(css(".form-error")) == 0 and not dana.is_visible("Dismiss")
  })
}

test "a designer whose answer comes after an acceptance is told once, and keeps their remark" {
  play_trim(trim => {
    Trim { team, id, .. } = trim
    team.dana.send(team.sending_back(id, steel))
    dirk = trim.dirk.open_tab("/questions/{id}")
    dirk.click("Ash")
    dirk.type("Anything to add? (optional)", "Treat it first")
    dirk.set_network(:late_request(2s))
    dirk.click("Send answer")
    team.frank.send(team.accepting(id))
    wait(6s)
    expect dirk.texts(css(".caution :is(h2, p)")) == [
      "frank accepted dana's option while you were deciding",
      "The answer is “Painted steel”, and it stands.",
    ]
    expect dirk.value("Anything to add? (optional)") == "Treat it first"
    expect not dirk.is_visible("Dismiss")
    expect not dirk.screen().contains("That answer stands") and not dirk.is_visible("Send answer")
  })
}

const wednesday_at_ten = "2027-03-03T22:00"

test "a half-written send-back comes back, and loses only its time if the fallback is built" {
  play_quiet_monday(monday => {
    QuietMonday { team, q1, .. } = monday
    var dana = team.dana.open_tab("/questions/{q1}")
    dana.click("Send it back instead")
    dana.type(note, "Neither is fire rated")
    dana.type(own_option, "Painted steel")
    dana.type(more_time, wednesday_at_ten)
    has_closed = each(false, true)
    if has_closed { dana.close() } else { dana.click("Answer Before We Build") }
    is_built = each(true, false)
    if is_built { team.frank.send(team.going_ahead(q1)) }
    wait(5s)

    if has_closed { dana = team.dana.open_tab("/") }
    dana.click("Pipe")
    if each(false, true) { dana.reload() }
    wait(1s)
    expect still_has_steel(dana) and not dana.screen().contains("be put back")
    expect dana.value(more_time) == if is_built { "" } else { wednesday_at_ten }
    expect dana.is_disabled(more_time) == is_built
    press_send(dana)
    deadline = if is_built { none } else { some(tonight + 48h) }
    expect team.card(q1).send_back?.objection == Objection { ..steel, deadline }
  })
}

type Absence = desk | desk_and_back | closed_tab

test "whatever happens while a designer is away, what they wrote is back in its fields" {
  set_time_limit(2m)
  play_trim(trim => {
    Trim { team, dirk, id, .. } = trim
    wait_until(tonight + 5m)
    var dana = write_steel(trim)
    dana.type(more_time, wednesday_at_ten)
    absence: Absence = each(:desk, :desk_and_back, :closed_tab)
    if absence is :closed_tab { dana.close() } else { dana.click("Answer Before We Build") }

    is_built = each(true, false)
    if is_built { team.frank.send(team.going_ahead(id)) }
    match each(0..5) {
      0 => dirk.send(team.sending_back(id, Objection { note: "How wide is the gap?" }))
      1 => dirk.send(team.answering(id, ash))
      2 if not is_built => team.revise(id, Details { ..which_trim(), deadline: tuesday_night })
      3 if not is_built => team.fay.send(Server.upkeep.withdraw(id, which_trim()))
      else => {}
    }

    wait(5s)
    match absence {
      :desk => dana.visit("/questions/{id}")
      :desk_and_back => dana.back()
      :closed_tab => dana = team.dana.open_tab("/questions/{id}")
    }

    wait(3s)
    expect still_has_steel(dana) and not dana.screen().contains("be put back")
    expect dana.value(more_time) == if is_built { "" } else { wednesday_at_ten }
  })
}
