import tasks
import test_tabs { BrowserTab, css }
import server/scenarios { becomes_true, power_loss, start, wait }
import ../share/details { Details }
import ../share/hours { Hours }
import ../share/objection { Objection }
import ./helpers/cast { Team, high_street }
import ./helpers/samples { notch, shift }
import ./helpers/times { soon }
import ./main { play }
import ./nights
import ./people { invited }
import ./rework
import ./send_backs
import ./upkeep

with scenarios

test "the foreman has to wait for the deadline" {
  play(() => {
    team = high_street()
    id = team.ask()
    expect team.frank.send(team.going_ahead(id)) fails e and e.message.contains("still has time")
    wait(5m)
    expect team.card(id).status is :overdue
    team.frank.send(team.going_ahead(id))
    expect team.card(id).status is :built
  })
}

test "only the store's designer answers, and only its foreman goes ahead" {
  play(() => {
    team = high_street()
    id = team.ask()
    wait(5m)
    (answering, going_ahead) = (team.answering(id, notch), team.going_ahead(id))
    for person in [team.fay, team.frank, team.manager] {
      expect person.send(answering) fails e and e.message == "Only a designer can answer."
    }

    for person in [team.fay, team.dana, team.manager] {
      expect person.send(going_ahead) fails e and e.message == "Only a foreman can go ahead."
    }

    expect invited("dirk", :designer).0.send(answering) fails e and e.kind is :not_found
    expect invited("flo", :foreman).0.send(going_ahead) fails e and e.kind is :not_found
    expect team.dana.send(team.answering(id, 1)) fails e
      and e.message == "Choose one of the options."
  })
}

test "of an answer and a go-ahead at the same time, one stands and the other is told of it" {
  play(() => {
    team = high_street()
    id = team.ask()
    wait(5m)
    racing = [
      team.dana.new_call(team.answering(id, notch)),
      team.frank.new_call(team.going_ahead(id)),
    ]
    simulate(only: [], () => {
      replies = tasks.map_index(2, i => racing[i].send())
      card = team.card(id)
      expect replies.count(reply => reply.status() == 200) == 1 and card.rework == 0
      if replies[0].status() == 200 {
        expect card.status is :to_build and replies[1].contains("dana answered first")
      } else {
        expect card.status is :built and replies[0].contains("frank has gone ahead")
      }
    })
  })
}

test "a go-ahead still stands after a power cut" {
  play(() => {
    team = high_street()
    id = team.ask()
    wait(5m)
    from_an_old_screen = team.answering(id, notch)
    team.frank.send(team.going_ahead(id))
    power_loss()
    start([])
    expect team.dana.send(from_an_old_screen) fails e
      and e.message == "frank has gone ahead with “Shift the bay”, which takes 6.5 h to undo."
  })
}

test "an answer is saved once, even if the server crashes or its disk fails" {
  play(() => {
    team = high_street()
    id = team.ask()
    (retrying, answering) =
      (team.dana.with_header("idempotency-key", "k1"), team.answering(id, notch))
    _ = simulate(() => retrying.post_call(answering))
    retrying.send(answering)
    expect team.dana.send(team.answering(id, shift)) fails e
      and e.message == "dana answered first, and chose “Notch the panel”. That answer stands."
  })
}

// ## Against a plain model

type Step =
  | time_passes
  | designer_looks
  | crew_looks
  | picks_fallback
  | picks_other
  | goes_ahead
  | goes_ahead_with_reason
  | withdraws
  | edits  // the title, and puts the deadline 5 minutes ahead
  | sends_back
  | offers_option
  | asks_for_time  // until 8 minutes ahead
  | replies
  | grants
  | accepts
  | puts_off  // the night, until 8 minutes ahead

// The rules for one question, from the brief and NOTES.md, written without the server's types. Its
// times are in minutes, and only whole ones pass.
data Model {
  now: Int = 0,
  deadline: Int = 5,
  is_built: Bool = false,
  designer_knows: Bool = true,
  crew_knows: Bool = true,
  is_closed: Bool = false,
  has_open_send_back: Bool = false,
  has_option: Bool = false,
  wanted: Int? = none,
  rework: Hours = 0,
}

// Returns whether the step is accepted, or for a night, whether the question moves.
fn Model.apply(edit self, step: Step) -> Bool {
  (designer_may, crew_may) = (@designer_knows and not @is_closed, @crew_knows and not @is_closed)
  match step {
    :time_passes => @now += 5
    :designer_looks => @designer_knows = true
    :crew_looks => @crew_knows = true
    :picks_fallback if designer_may => @is_closed = true
    :picks_other if designer_may => @answer_differently()
    :accepts if crew_may and @has_open_send_back and @has_option => @answer_differently()
    :goes_ahead if @has_open_send_back => return false
    :goes_ahead | :goes_ahead_with_reason if crew_may and @now >= @deadline and not @is_built =>
      @is_built = true
    :withdraws if not @is_built and not @is_closed => @is_closed = true
    :edits
      if not @is_built and not @is_closed and not @has_open_send_back and @now + 5 >= @deadline =>
        @deadline = @now + 5
    :puts_off
      if not @is_built and not @is_closed and not @has_open_send_back and @now + 8 > @deadline =>
        @deadline = @now + 8
    :asks_for_time if @is_built or @now + 8 <= @deadline => return false
    :sends_back | :offers_option | :asks_for_time if designer_may and not @has_open_send_back => {
      @has_option = step is :offers_option
      @wanted = if step is :asks_for_time { @now + 8 } else { none }
    }
    :replies if crew_may and @has_open_send_back => {}
    :grants if crew_may and @has_open_send_back and @wanted is some(time) and time > @now =>
      @deadline = time
    else => return false
  }

  if step is not :time_passes | :designer_looks | :crew_looks {
    @has_open_send_back = step is :sends_back | :offers_option | :asks_for_time
    @designer_knows = false
    @crew_knows = false
  }

  true
}

fn Model.answer_differently(edit self) {
  @is_closed = true
  if @is_built { @rework = 6.5 }
}

// Takes each step on the server and in the model, which have to agree.
fn compare_with_model(steps: [Step]) {
  play(() => {
    team = high_street()
    id = team.ask()
    var model = Model {}, by_designer = team.terms(id), by_crew = team.terms(id)
    for position, step in steps {
      (now, details) = (soon + 1m * (model.now - 5), team.card(id).details)
      objection = Objection {
        note: "No",
        option: if step is :offers_option { "Move the pipe" } else { none },
        deadline: if step is :asks_for_time { now + 8m } else { none },
      }

      var has_effect = true
      is_accepted = {
        match step {
          :time_passes => wait(5m)
          :designer_looks => by_designer = team.terms(id)
          :crew_looks => by_crew = team.terms(id)
          :picks_fallback => team.dana.send(Server.decisions.answer(id, by_designer, shift, ""))
          :picks_other => team.dana.send(Server.decisions.answer(id, by_designer, notch, ""))
          :goes_ahead => team.frank.send(Server.decisions.go_ahead(id, by_crew, none))
          :goes_ahead_with_reason => team.frank.send(Server.decisions.go_ahead(id, by_crew, "Due"))
          :withdraws => team.fay.send(Server.upkeep.withdraw(id, details))
          :edits => team.revise(id, Details { ..details, title: "{position}", deadline: now + 5m })
          :sends_back | :offers_option | :asks_for_time =>
            team.dana.send(Server.send_backs.send(id, by_designer, objection))
          :replies | :grants =>
            team.fay.send(Server.send_backs.reply(id, by_crew, "Yes", step is :grants))
          :accepts => team.fay.send(Server.send_backs.accept(id, by_crew))
          :puts_off => {
            report = team.frank.send(Server.nights.put_off(team.shop_id, now + 8m))
            has_effect = report.moved == [1]
          }
        }

        has_effect
      } catch refusal {
        expect refusal.kind is :invalid and step is not :puts_off
        false
      }

      is_expected = model.apply(step)
      expect is_accepted == is_expected
      expect team.manager.send(Server.rework.by_shop())[0].hours == model.rework
      card = team.card(id)
      expect card.details.deadline == soon + 1m * (model.deadline - 5)
      expect (card.send_back?.is_open == true) == model.has_open_send_back
    }
  })
}

// These draw from just some of the steps, since few runs of them all would get far.
const deciding: List<Step> = [
  :time_passes, :designer_looks, :picks_fallback, :picks_other, :goes_ahead, :withdraws,
]

const settling: List<Step> = [:accepts, :picks_fallback, :picks_other, :withdraws]

test "in any order of events, the server accepts and totals what the model does" (picks: [u8; 10]) {
  set_time_limit(5m)
  compare_with_model(picks.map(it => deciding[Int(it) % deciding.size]))
}

test "the same holds through any send-backs and replies, whoever has kept up with them" (
  talk: [(u8, u8); 14],
  ending: [(u8, u8); 4],
) {
  set_time_limit(5m)
  talking =
    Step.all.filter(step => not settling.has(step) and step is not :designer_looks | :crew_looks)
  compare_with_model(
    talk.flat_map(it => after_looks(talking, it)) + ending.flat_map(it => after_looks(settling, it))
  )
}

// One of the steps, before which both sides usually look at the question.
fn after_looks(steps: [Step], drawn: (u8, u8)) -> List<Step> {
  step = steps[Int(drawn.0) % steps.size]
  if drawn.1 % 4 == 3 { [step] } else { [:designer_looks, :crew_looks, step] }
}

// ## Through the page

// Opens an overdue question for Dana and for Frank.
fn open_overdue(team: Team) -> (Text, BrowserTab, BrowserTab) {
  id = team.ask()
  wait(5m)
  (id, team.dana.open_tab("/questions/{id}"), team.frank.open_tab("/questions/{id}"))
}

fn outcome(tab: BrowserTab) -> List<Text> { tab.texts(css(".outcome h2, .outcome p")) }

test "the foreman's button appears at the deadline, and nobody else gets it" with test_tabs {
  play(() => {
    team = high_street()
    address = "/questions/{team.ask()}"
    wait(290s)
    frank = team.frank.open_tab(address)
    expect not frank.is_visible("Go ahead with the fallback")
      and not frank.is_visible("Send answer")
    expect becomes_true(15s, () => frank.is_visible("Go ahead with the fallback"))
    for person in [team.fay, team.dana, team.manager] {
      expect not person.open_tab(address).is_visible("Go ahead with the fallback")
    }
  })
}

test "the crew sees the answer and its remark, whatever the network does" with test_tabs {
  play(() => {
    (_, dana, frank) = open_overdue(high_street())
    dana.click("Box it in")
    dana.type("Anything to add? (optional)", "Leave a hatch.")
    dana.set_network(each(:ok, :lost_request(1), :lost_reply(1)), only: "/_calls/decisions/answer")
    dana.click("Send answer")
    expect becomes_true(30s, () => dana.address() == "/")
    wait(3s)
    expect outcome(frank)
      == ["Build this: Box it in", "dana answered, and there's no rework.", "Leave a hatch."]
    expect frank.texts(css(".chosen .option-text")) == ["Box it in"]
  })
}

test "a designer whose answer is overtaken sees the go-ahead, and then decides again"
    with test_tabs {
  play(() => {
    team = high_street()
    (id, dana, frank) = open_overdue(team)
    dana.click("Notch the panel")
    dana.set_network(:late_request(2s))
    dana.click("Send answer")
    frank.click("Go ahead with the fallback")
    frank.click("Record as built")
    wait(6s)
    dana.set_network(:ok)
    expect team.card(id).answer is none and not dana.is_visible("Send answer")
    expect dana.is_visible("frank went ahead while you were deciding")
    expect dana.texts(css(".option .badge"))
      == ["6.5 h of rework", "Fallback, built", "6.5 h of rework"]

    dana.click("I've read this")
    wait(1s)
    dana.click("Send answer")
    wait(3s)
    expect outcome(frank) == [
      "Take out the fallback, and build this: Notch the panel",
      "dana answered after the crew had built “Shift the bay”. That's 6.5 h of rework.",
    ]
  })
}

test "a go-ahead that arrives unnoticed can't be answered past, even by the keyboard"
    with test_tabs {
  play(() => {
    team = high_street()
    (id, dana, frank) = open_overdue(team)
    dana.click("Notch the panel")
    team.frank.send(team.going_ahead(id))
    wait(3s)
    expect outcome(dana) == [
      "Built: Shift the bay",
      "frank went ahead with the fallback. Any other answer causes 6.5 h of rework.",
    ]

    // Enter doesn't send a form that has no button in every browser, so this sends it as well.
    dana.press_in("Notch the panel", "enter")
    dana.fire_event(css(".question > :first-child form"), "submit")
    expect dana.received_text().contains("frank has gone ahead with “Shift the bay”")
    expect dana.is_visible("frank went ahead while you were deciding")
    expect not dana.screen().contains("frank has gone ahead")  // The banner has said so.
    expect team.card(id).answer is none

    wait(1s)
    dana.click("I've read this")
    dana.click("Shift the bay")
    dana.click("Send answer")
    wait(3s)
    expect outcome(frank)
      == ["It stays as built: Shift the bay", "dana answered, and there's no rework."]
  })
}

test "a foreman who is about to confirm is told of the answer that came first" with test_tabs {
  play(() => {
    team = high_street()
    (id, _, frank) = open_overdue(team)
    frank.click("Go ahead with the fallback")
    expect frank.texts(css("dialog .option-text")) == ["Shift the bay"]
    expect frank.has_text(css("dialog"), "counts as 6.5 h of rework")
    team.dana.send(team.answering(id, notch))
    wait(each(0s, 3s))
    frank.click("Record as built")
    expect frank.has_text(css("dialog"), "dana answered first, and chose “Notch the panel”.")
    wait(1s)
    expect frank.screen().split_text("dana answered first").list().size == 2
    expect not frank.is_visible("Dismiss")
    frank.click("See the question")
    expect outcome(frank)[0] == "Build this: Notch the panel" and team.card(id).built is none
  })
}
