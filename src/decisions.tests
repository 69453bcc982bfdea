import tasks
import test_tabs { BrowserTab, css }
import server/scenarios { becomes_true, power_loss, start, wait }
import ../share/hours { Hours }
import ./cast { Team, high_street, soon }
import ./main { play }
import ./people { invited }
import ./question { notch, pipe_details, shift }
import ./rework
import ./upkeep

with scenarios

test "the foreman has to wait for the deadline" {
  play(() => {
    team = high_street()
    id = team.ask()
    expect team.frank.send(team.going_ahead(id)) fails e and e.message.contains("still has time")
    wait(5m)
    expect team.card(id).status is :overdue
    team.frank.send(team.going_ahead(id))
    expect team.card(id).status is :built
  })
}

test "only the store's designer answers, and only its foreman goes ahead" {
  play(() => {
    team = high_street()
    id = team.ask()
    wait(5m)
    (answering, going_ahead) = (team.answering(id, notch), team.going_ahead(id))
    for person in [team.fay, team.frank, team.manager] {
      expect person.send(answering) fails e and e.message == "Only a designer can answer."
    }

    for person in [team.fay, team.dana, team.manager] {
      expect person.send(going_ahead) fails e and e.message == "Only a foreman can go ahead."
    }

    expect invited("dirk", :designer).0.send(answering) fails e and e.kind is :not_found
    expect invited("flo", :foreman).0.send(going_ahead) fails e and e.kind is :not_found
    expect team.dana.send(team.answering(id, 1)) fails e
      and e.message == "Choose one of the options."
  })
}

test "of an answer and a go-ahead at the same time, one stands and the other is told of it" {
  play(() => {
    team = high_street()
    id = team.ask()
    wait(5m)
    racing = [
      team.dana.new_call(team.answering(id, notch)),
      team.frank.new_call(team.going_ahead(id)),
    ]
    simulate(only: [], () => {
      replies = tasks.map_index(2, i => racing[i].send())
      card = team.card(id)
      expect replies.count(reply => reply.status() == 200) == 1 and card.rework == 0
      if replies[0].status() == 200 {
        expect card.status is :to_build and replies[1].contains("dana answered first")
      } else {
        expect card.status is :built and replies[0].contains("frank has gone ahead")
      }
    })
  })
}

test "a go-ahead still stands after a power cut" {
  play(() => {
    team = high_street()
    id = team.ask()
    wait(5m)
    from_an_old_screen = team.answering(id, notch)
    team.frank.send(team.going_ahead(id))
    power_loss()
    start([])
    expect team.dana.send(from_an_old_screen) fails e
      and e.message == "frank has gone ahead with “Shift the bay”, which takes 6.5 h to undo."
  })
}

test "an answer is saved once, even if the server crashes or its disk fails" {
  play(() => {
    team = high_street()
    id = team.ask()
    (retrying, answering) =
      (team.dana.with_header("idempotency-key", "k1"), team.answering(id, notch))
    _ = simulate(() => retrying.post_call(answering))
    retrying.send(answering)
    expect team.dana.send(team.answering(id, shift)) fails e
      and e.message == "dana answered first, and chose “Notch the panel”. That answer stands."
  })
}

// ## Against a plain model

type Step = time_passes | designer_looks | picks_fallback | picks_other | goes_ahead | withdraws

// The brief's rules for one question, written without the server's types.
data Model {
  is_due: Bool = false,
  is_built: Bool = false,
  designer_knows: Bool = false,
  is_closed: Bool = false,
  rework: Hours = 0,
}

// Returns whether the step is accepted.
fn Model.apply(edit self, step: Step) -> Bool {
  match step {
    :time_passes => @is_due = true
    :designer_looks => @designer_knows = @is_built
    :picks_fallback | :picks_other if not @is_closed and @designer_knows == @is_built => {
      @is_closed = true
      if @is_built and step is :picks_other { @rework = 6.5 }
    }
    :goes_ahead if @is_due and not @is_built and not @is_closed => @is_built = true
    :withdraws if not @is_built and not @is_closed => @is_closed = true
    else => return false
  }

  true
}

test "in any order of events, the server accepts and totals what the model does" (
  steps: [Step; 10],
) {
  set_time_limit(5m)
  play(() => {
    (team, details) = (high_street(), pipe_details(soon))
    id = team.ask()
    var model = Model {}, seen = Terms { details, is_built: false }
    for step in steps {
      choice = if step is :picks_fallback { shift } else { notch }
      is_accepted = {
        match step {
          :time_passes => wait(5m)
          :designer_looks => seen.is_built = team.card(id).built is not none
          :picks_fallback | :picks_other =>
            team.dana.send(Server.decisions.answer(id, seen, choice, ""))
          :goes_ahead =>
            team.frank.send(Server.decisions.go_ahead(id, Terms { details, is_built: false }, none))
          :withdraws => team.fay.send(Server.upkeep.withdraw(id, details))
        }

        true
      } catch refusal {
        expect refusal.kind is :invalid
        false
      }

      is_expected = model.apply(step)
      expect is_accepted == is_expected
      expect team.manager.send(Server.rework.by_shop())[0].hours == model.rework
    }
  })
}

// ## Through the page

// Opens an overdue question for Dana and for Frank.
fn open_overdue(team: Team) -> (Text, BrowserTab, BrowserTab) {
  id = team.ask()
  wait(5m)
  (id, team.dana.open_tab("/questions/{id}"), team.frank.open_tab("/questions/{id}"))
}

fn outcome(tab: BrowserTab) -> List<Text> { tab.texts(css(".outcome h2, .outcome p")) }

test "the foreman's button appears at the deadline, and nobody else gets it" with test_tabs {
  play(() => {
    team = high_street()
    address = "/questions/{team.ask()}"
    wait(290s)
    frank = team.frank.open_tab(address)
    expect not frank.is_visible("Go ahead with the fallback")
      and not frank.is_visible("Send answer")
    expect becomes_true(15s, () => frank.is_visible("Go ahead with the fallback"))
    for person in [team.fay, team.dana, team.manager] {
      expect not person.open_tab(address).is_visible("Go ahead with the fallback")
    }
  })
}

test "the crew sees the answer and its remark, whatever the network does" with test_tabs {
  play(() => {
    (_, dana, frank) = open_overdue(high_street())
    dana.click("Box it in")
    dana.type("Anything to add? (optional)", "Leave a hatch.")
    dana.set_network(each(:ok, :lost_request(1), :lost_reply(1)), only: "/_calls/decisions/answer")
    dana.click("Send answer")
    expect becomes_true(30s, () => dana.address() == "/")
    wait(3s)
    expect outcome(frank)
      == ["Build this: Box it in", "dana answered, and there's no rework.", "Leave a hatch."]
    expect frank.texts(css(".chosen .option-text")) == ["Box it in"]
  })
}

test "a designer whose answer is overtaken sees the go-ahead, and then decides again"
    with test_tabs {
  play(() => {
    team = high_street()
    (id, dana, frank) = open_overdue(team)
    dana.click("Notch the panel")
    dana.set_network(:late_request(2s))
    dana.click("Send answer")
    frank.click("Go ahead with the fallback")
    frank.click("Record as built")
    wait(6s)
    dana.set_network(:ok)
    expect team.card(id).answer is none and not dana.is_visible("Send answer")
    expect dana.is_visible("frank went ahead while you were deciding")
    expect dana.texts(css(".option .badge"))
      == ["6.5 h of rework", "Fallback, built", "6.5 h of rework"]

    dana.click("I've read this")
    wait(1s)
    dana.click("Send answer")
    wait(3s)
    expect outcome(frank) == [
      "Take out the fallback, and build this: Notch the panel",
      "dana answered after the crew had built “Shift the bay”. That's 6.5 h of rework.",
    ]
  })
}

test "a go-ahead that arrives unnoticed can't be answered past, even by the keyboard"
    with test_tabs {
  play(() => {
    team = high_street()
    (id, dana, frank) = open_overdue(team)
    dana.click("Notch the panel")
    team.frank.send(team.going_ahead(id))
    wait(3s)
    expect outcome(dana) == [
      "Built: Shift the bay",
      "frank went ahead with the fallback. Any other answer causes 6.5 h of rework.",
    ]

    // Enter doesn't send a form that has no button in every browser, so this sends it as well.
    dana.press_in("Notch the panel", "enter")
    dana.fire_event(css(".question > :first-child form"), "submit")
    expect dana.received_text().contains("frank has gone ahead with “Shift the bay”")
    expect dana.is_visible("frank went ahead while you were deciding")
    expect not dana.screen().contains("frank has gone ahead")  // The banner has said so.
    expect team.card(id).answer is none

    wait(1s)
    dana.click("I've read this")
    dana.click("Shift the bay")
    dana.click("Send answer")
    wait(3s)
    expect outcome(frank)
      == ["It stays as built: Shift the bay", "dana answered, and there's no rework."]
  })
}

test "a foreman who is about to confirm is told of the answer that came first" with test_tabs {
  play(() => {
    team = high_street()
    (id, _, frank) = open_overdue(team)
    frank.click("Go ahead with the fallback")
    expect frank.texts(css("dialog .option-text")) == ["Shift the bay"]
    expect frank.has_text(css("dialog"), "counts as 6.5 h of rework")
    team.dana.send(team.answering(id, notch))
    wait(each(0s, 3s))
    frank.click("Record as built")
    expect frank.has_text(css("dialog"), "dana answered first, and chose “Notch the panel”.")
    wait(1s)
    expect frank.screen().split_text("dana answered first").list().size == 2
    expect not frank.is_visible("Dismiss")
    frank.click("See the question")
    expect outcome(frank)[0] == "Build this: Notch the panel" and team.card(id).built is none
  })
}
