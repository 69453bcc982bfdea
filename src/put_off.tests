// Putting off a night, through the page.
import test_tabs { BrowserTab, css }
import server/scenarios { TestClient, checkpoint, wait }
import ../share/objection { Objection }
import ./helpers/cast { Team }
import ./helpers/forms { back_when, tuesday_at_ten }
import ./helpers/mailbox { mailed }
import ./helpers/monday { Monday, QuietMonday, play_monday, play_quiet_monday }
import ./helpers/samples { gap, notch, steel }
import ./helpers/screen { history_in, times_said, told }
import ./helpers/times { tonight, tuesday_night }
import ./nights

with scenarios, test_tabs

fn open_form(monday: Monday, foreman: TestClient) -> BrowserTab {
  tab = foreman.open_tab("/stores/{monday.team.shop_id}")
  tab.click("Put off the night")
  tab
}

fn send(tab: BrowserTab, until: Str = tuesday_at_ten) {
  tab.type(back_when, until)
  tab.click("Put it off")
}

const moved_heading = "The night is put off at High Street"

test "the foreman is told what moved, and another store's question then heads the designer's list" {
  play_monday(monday => {
    dana = monday.team.dana.open_tab("/")
    expect dana.texts(css(".desk-row a")) == ["Pipe", "Trim", "Safe", "Grout"]
    expect dana.texts(css(".stats dd"))[0] == "51 h"

    (frank, since) = (open_form(monday, monday.team.frank), checkpoint())
    frank.set_network(each(:ok, :lost_request(1), :lost_reply(1)), only: "/_calls/nights/put_off")
    send(frank)
    expect mailed(since) == ["dana", "dana", "dana"]
    expect told(frank) == [moved_heading, "Q1, Q2 and Q3 moved to Tue, Mar 2, 10:00 PM."]
    frank.click("Done")
    expect frank.count(css("dialog")) == 0 and not frank.is_visible("Dismiss")
    expect frank.texts(css("tbody .badge")) == ["Waiting", "Waiting", "Waiting"]

    expect dana.texts(css("#waiting .desk-row a")) == ["Grout", "Safe", "Pipe", "Trim"]
    expect dana.texts(css(".when small"))
      == ["12:00", "10:00", "10:00", "10:00"].map(time => "Tue, Mar 2, {time} PM")
    expect dana.texts(css(".stats dd"))[0] == "51 h"
    dana.visit("/questions/{monday.q1}")
    expect history_in(dana) == [
      "fay asked Mon, Mar 1, 9:00 AM",
      "frank edited it Mon, Mar 1, 9:00 PM Deadline From Mar 1, 2027, 8:00 PM To Mar 2, 2027, 10:00 PM",
    ]

    flo = open_form(monday, monday.flo)
    send(flo)
    expect told(flo) == ["No questions moved at High Street"]
  })
}

test "it goes by the questions as they stand when it's saved" {
  play_monday(monday => {
    Monday { team, flo, q1, q2, .. } = monday
    frank = open_form(monday, team.frank)
    frank.type(back_when, tuesday_at_ten)
    flo.send(team.going_ahead(q1))
    team.dana.send(team.answering(q2, notch))
    q4 = team.ask_about("Shelf", 1, tonight + 1h)
    (built, answered) = (team.card(q1), team.card(q2))
    wait(each(0s, 3s))
    frank.click("Put it off")
    expect told(frank) == [moved_heading, "Q3 and Q4 moved to Tue, Mar 2, 10:00 PM."]
    expect team.card(q1) == built and built.status is :built
    expect team.card(q2) == answered and answered.status is :to_build
    expect monday.deadlines() == [tonight - 2h, tonight, tuesday_night, tonight + 14h]
    expect team.card(q4).details.deadline == tuesday_night

    team.dana.send(team.answering(q1, notch))
    expect team.card(q1).rework == 6
  })
}

test "a time that's missing, has come or is too far off is refused at its field" {
  play_monday(monday => {
    (frank, were, since) = (open_form(monday, monday.team.frank), monday.deadlines(), checkpoint())
    send(frank, "")
    expect frank.count(css("dialog .field-error")) == 1
    for (until, reason) in [
      ("2027-03-01T21:00", "Choose a time that's still to come."),
      ("2027-03-15T21:01", "Choose a time at most 14 days from now."),
    ] {
      wait(1s)
      send(frank, until)
      expect frank.texts(css("dialog .field-error")) == [reason] and frank.value(back_when) == until
    }

    expect monday.deadlines() == were and mailed(since) == []
    send(frank, "2027-03-15T21:00")
    expect told(frank) == [moved_heading, "Q1, Q2 and Q3 moved to Mon, Mar 15, 9:00 PM."]
  })
}

test "only a foreman is offered the button" {
  play_monday(monday => {
    team = monday.team
    for person in [team.fay, team.dana, team.manager] {
      tab = person.open_tab("/stores/{team.shop_id}")
      expect tab.is_visible("Pipe") and not tab.is_visible("Put off the night")
    }
  })
}

test "the foreman is told which questions a send-back held, apart from those that moved" {
  play_monday(monday => {
    Monday { team, q1, q3, .. } = monday
    for id in [copy q1, copy q3] { team.dana.send(team.sending_back(id, gap)) }
    held = "Sent back, and so not moved: Q1 and Q3. Reply to the designer, and then put off the night again."
    frank = open_form(monday, team.frank)
    send(frank)
    expect told(frank) == [moved_heading, "Q2 moved to Tue, Mar 2, 10:00 PM.", held]

    frank.click("Done")
    wait(1s)
    frank.click("Put off the night")
    expect frank.value(back_when) == ""
    send(frank)
    expect told(frank) == ["No questions moved at High Street", held]
  })
}

test "a foreman who leaves while it's being saved is still told" {
  play_monday(monday => {
    frank = monday.team.frank.open_tab("/stores")
    frank.click("High Street")
    frank.click("Put off the night")
    frank.set_network(:late_request(5s), only: "/_calls/nights/put_off")
    send(frank)
    frank.back()
    wait(10s)
    expect frank.texts(css("h1")) == ["Stores"]
    expect told(frank) == [moved_heading, "Q1, Q2 and Q3 moved to Tue, Mar 2, 10:00 PM."]
    expect not frank.is_visible("Dismiss")
  })
}

test "a foreman who's about to go ahead is stopped if another puts off the night" {
  play_quiet_monday(monday => {
    QuietMonday { team, q1, .. } = monday
    flo = team.hire("flo", :foreman)
    frank = team.frank.open_tab(if each(true, false) { "/" } else { "/questions/{q1}" })
    frank.click("Go ahead with the fallback")
    _ = flo.send(Server.nights.put_off(team.shop_id, tuesday_night))
    wait(each(0s, 3s))
    frank.click("Record as built")
    expect told(frank) == [
      "Stop: your go-ahead wasn't recorded",
      "This question has been edited since you saw it. Please read it again.",
    ]
    expect frank.texts(css("dialog button")) == ["See the question"]

    wait(1s)
    frank.click("See the question")
    expect frank.address() == "/questions/{q1}" and frank.is_visible("Waiting")
    expect frank.texts(css(".history p")) == ["fay asked", "flo edited it"]
    expect not frank.is_visible("Go ahead with the fallback")
  })
}

test "on a night that isn't put off, the foreman's desk says what was asked for and what's done" {
  play_monday(monday => {
    Monday { team, q2, q3, .. } = monday
    team.dana.send(team.sending_back(q2, Objection { ..steel, deadline: tonight + 48h }))
    frank = team.frank.open_tab("/")
    expect frank.texts(css("#sent_back :is(.note, .request, .when small)")) == [
      "dana: Neither is fire rated",
      "Own option Painted steel",
      "Time asked for Until Wed, Mar 3, 10:00 PM",
      "Mon, Mar 1, 10:00 PM",
    ]

    frank.click("Go ahead with the fallback")
    frank.click("Record as built")
    expect frank.texts(css("#built .when strong")) == ["Built just now"]
    team.dana.send(team.answering(q3, notch))
    wait(3s)
    expect frank.texts(css("#to_build .when strong")) == ["Answered just now"]
  })
}

const doubt = "This may or may not have been saved. Please check."

// Whether anything on the screen is about an earlier try, or has yet to be dismissed.
fn has_old_news(tab: BrowserTab) -> Bool {
  ["been saved", "earlier try", "Dismiss"].any(words => tab.screen().contains(words))
}

test "the same time again, after a lost response, goes by the questions as they then stand" {
  play_quiet_monday(monday => {
    QuietMonday { team, q1, q2 } = monday
    team.dana.send(team.sending_back(q1, gap))
    (frank, since) = (team.frank.open_tab("/stores/{team.shop_id}"), checkpoint())
    frank.click("Put off the night")
    frank.set_network(:lost_reply(1_000))
    send(frank)
    wait(2m)
    expect times_said(frank, doubt) == 1 and has_old_news(frank)
    expect team.card(q2).details.deadline == tuesday_night

    has_canceled = each(true, false)
    if has_canceled { frank.click("Cancel") }
    frank.set_network(:ok)
    team.fay.send(team.replying(q1, "42 mm"))
    wait(10m)
    if has_canceled {
      frank.click("Put off the night")
      frank.type(back_when, tuesday_at_ten)
    }

    frank.click("Put it off")
    wait(10s)
    expect told(frank) == [moved_heading, "Q1 moved to Tue, Mar 2, 10:00 PM."]
    expect not has_old_news(frank)
    for (id, title) in [(q1, "Pipe"), (q2, "Trim")] {
      expect team.card(id).details.deadline == tuesday_night and editors(team, id) == ["frank"]
      edits = since.outgoing_calls("MAIL dana@").filter(it => it.body.starts_with(title))
      expect edits.count(it => it.header("subject").starts_with("Edited")) == 1
    }
  })
}

test "the page's own retry of a press gets that press's report" {
  play_quiet_monday(monday => {
    QuietMonday { team, q1, q2 } = monday
    frank = team.frank.open_tab("/stores/{team.shop_id}")
    frank.click("Put off the night")
    frank.set_network(:lost_reply(1), only: "/_calls/nights/put_off")
    send(frank)
    wait(10s)
    expect told(frank) == [moved_heading, "Q1 and Q2 moved to Tue, Mar 2, 10:00 PM."]
    expect editors(team, q1) == ["frank"] and editors(team, q2) == ["frank"]
  })
}

fn editors(team: Team, id: Str) -> List<Text> {
  team.history(id).filter(entry => entry.message is none).map(entry => copy entry.event.by)
}

// What the foreman does about a press that has had no response.
type Reaction = waits | cancels_early | cancels_late | goes_back

test "whatever became of one press, the next is told just what it moved or left as sent back" {
  set_time_limit(2m)
  play_quiet_monday(monday => {
    QuietMonday { team, q1, q2 } = monday
    team.dana.send(team.sending_back(q1, gap))
    frank = team.frank.open_tab("/stores")
    frank.click("High Street")
    frank.click("Put off the night")
    match each(0..3) {
      0 => frank.set_network(:lost_reply(1_000))
      1 => frank.set_network(:lost_request(1_000))
      else => frank.set_network(:lost_reply(1_000), only: "/_calls/")
    }

    send(frank)
    reaction: Reaction = each(:waits, :cancels_early, :cancels_late, :goes_back)
    wait(if reaction is :cancels_late { 2m } else { 33s })
    match reaction {
      :waits => {}
      :cancels_early | :cancels_late => frank.click("Cancel")
      :goes_back => frank.back()
    }

    wait(1m)
    expect frank.screen().contains("may not have been saved")
    frank.set_network(:ok)
    var ids = [copy q1, copy q2].list()
    match each(0..3) {
      0 => team.fay.send(team.replying(q1, "42 mm"))
      1 => team.dana.send(team.sending_back(q2, steel))
      else => ids.push(team.ask_about("Shelf", 1, tonight + 1h))
    }

    wait(1m)
    if frank.is_visible("Done") { frank.click("Done") }
    if reaction is :goes_back { frank.forward() }
    wait(1s)
    if not frank.is_visible(back_when) { frank.click("Put off the night") }

    before = ids.map(id => team.card(id))
    send(frank)
    wait(10s)
    early = before.filter(card => card.details.deadline < tuesday_night)
    moved = early.filter(card => team.card(card.id).details.deadline == tuesday_night)
    held = early.filter(card => card.send_back?.is_open == true)
    expect moved == early.filter(card => not held.has(card))
    expect named(frank, " moved to ") == moved.map(card => "Q{card.number}")
    expect named(frank, "Sent back, and so not moved") == held.map(card => "Q{card.number}")
    expect frank.is_visible("Done") and not has_old_news(frank)
  })
}

// The questions in the report's sentence that has these words.
fn named(tab: BrowserTab, words: Str) -> List<Text> {
  labels: List<Text> = ["Q1", "Q2", "Q3"]
  labels.filter(label => told(tab).any(line => line.contains(words) and line.contains(label)))
}
