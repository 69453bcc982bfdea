import test_tabs { BrowserTab, css, open_blank_tab }
import server/scenarios { anonymous, kill, start, wait }
import ./account { joined, sign_in_by_form }
import ./desk
import ./helpers/cast { Standing, Team, high_street }
import ./helpers/monday { play_quiet_monday }
import ./helpers/samples { pipe_details }
import ./helpers/times { tonight, wait_until }
import ./main { play }

test "each store numbers its own questions" with scenarios {
  play(() => {
    team = high_street()
    ids = [team.ask(), team.at_quayside().ask(), team.ask()]
    expect ids.map(id => team.card(id).number) == [1, 1, 2]
  })
}

test "a question is asked once, even if it's sent again after a restart" with scenarios {
  play(() => {
    team = high_street()
    retrying = Team { ..team, fay: team.fay.with_header("idempotency-key", "k1") }
    id = retrying.ask()
    kill()
    start([])
    expect retrying.ask() == id and team.card(team.ask()).number == 2
  })
}

test "only a store's crew can ask there, and only its team can read the question" with scenarios {
  play(() => {
    (team, stranger) = (high_street(), joined("otto"))
    asking = team.asking(pipe_details(tonight))
    reading = Server.questions.one(team.frank.send(asking))
    for person in [team.dana, team.manager] {
      expect person.send(asking) fails e and e.message == "Only the crew can ask a question."
      expect person.send(reading).asked.by == "frank"
    }

    expect stranger.send(asking) fails e and e.kind is :not_found
    expect stranger.send(reading) fails e and e.kind is :not_found
    expect anonymous().send(reading) fails e and e.kind is :signed_out
  })
}

test "a deadline in the past, or a store that's handed over, is refused" with scenarios {
  play(() => {
    team = high_street()
    expect team.ask(pipe_details(tonight - 24h)) fails e
      and e.message == "Choose a deadline that's still to come."
    team.change_shop(setup => { setup.is_handed_over = true })
    expect team.ask() fails e and e.message.contains("High Street has been handed over")
  })
}

// These can't be built as a Details, so they're sent as JSON.
test "the server refuses options, a fallback or hours that make no sense" with scenarios {
  play(() => {
    team = high_street()
    (one, two) = (`{"id":1,"text":"Oak"}`, `{"id":2,"text":"Ash"}`)
    expect status_of_asking(team, "{one},{two}", fallback: 2, hours: 3) == 200
    expect status_of_asking(team, one, fallback: 1, hours: 3) == 400
    expect status_of_asking(team, "{one},{one}", fallback: 1, hours: 3) == 400
    expect status_of_asking(team, "{one},{two}", fallback: 3, hours: 3) == 400
    expect status_of_asking(team, "{one},{two}", fallback: 2, hours: -3) == 400
  })
}

fn status_of_asking(team: Team, options: Str, fallback: Int, hours: Int) -> Int {
  body = """
    \{"new": \{"shop_id": "{team.shop_id}", "details": \{"title": "Which?", "options": [{options}],
    "fallback": {fallback}, "deadline": "{tonight}", "undo_hours": {hours}}}}
    """
  team.fay.post("/_calls/questions/ask", body).status()
}

// ## Through the page

fn fill_in_question(tab: BrowserTab, marks_fallback: Bool = true) {
  tab.type("Question", "Which trim?")
  tab.type("Option A", "Oak")
  tab.type("Option B", "Ash")
  if marks_fallback { tab.click("Fallback: B") }
  tab.type("Deadline", "2027-03-01T22:00")
  tab.type("Hours to undo the fallback", "2.5")
}

test "a fitter asks, and the fallback stays with its option when another is removed"
    with scenarios, test_tabs {
  play(() => {
    tab = high_street().fay.open_tab("/ask")
    fill_in_question(tab)
    tab.type("Where (optional)", "Tills")
    tab.click("Add an option")
    tab.type("Option C", "Steel")
    tab.click("Remove option A")
    expect tab.texts(css(".suggestions button")) == ["Mon 5:00 PM", "Mon 10:00 PM", "Tue 10:00 PM"]
    tab.click("Tue 10:00 PM")
    tab.click("Send to the designer")

    expect tab.texts(css("h1")) == ["Which trim?"] and tab.is_visible("High Street · Q1 · Tills")
    expect tab.texts(css(".option-text")) == ["Ash", "Steel"]
    expect tab.texts(css(".fallback .option-text")) == ["Ash"]
    expect tab.texts(css(".figure")) == ["Tue, Mar 2, 10:00 PM", "2.5 h"]
  })
}

test "a night shift is offered the same deadlines on either side of midnight"
    with scenarios, test_tabs {
  play_quiet_monday(monday => {
    if each(false, true) { wait_until(tonight + 4h) }
    fay = monday.team.fay.open_tab("/ask")
    expect fay.texts(css(".suggestions button")) == ["Tue 5:00 PM", "Tue 10:00 PM", "Wed 10:00 PM"]
    fay.click("Tue 5:00 PM")
    expect fay.value("Deadline") == "2027-03-02T17:00"
  })
}

test "a mistake is explained, and what was typed stays" with scenarios, test_tabs {
  play(() => {
    tab = high_street().fay.open_tab("/ask")
    for (field, typed, message) in [
      ("Option B", "oak", "Two of the options are the same."),
      ("Hours to undo the fallback", "-1", "Enter from 0 to 999 hours."),
      ("Deadline", "2027-03-01T08:00", "Choose a deadline that's still to come."),
    ] {
      fill_in_question(tab)
      tab.type(field, typed)
      tab.click("Send to the designer")
      expect tab.is_visible(message) and tab.value("Question") == "Which trim?"
    }
  })
}

test "two options that differ only by a second space are refused" with scenarios, test_tabs {
  play(() => {
    tab = high_street().fay.open_tab("/ask")
    fill_in_question(tab)
    tab.type("Option A", "Oak trim")
    tab.type("Option B", "Oak  trim")
    tab.click("Send to the designer")
    expect tab.address() == "/ask" and tab.has_text(css("form"), "Two of the options are the same.")

    tab.type("Option B", "Ash trim")
    tab.click("Send to the designer")
    expect tab.texts(css(".option-text")) == ["Oak trim", "Ash trim"]
  })
}

test "a question can't be sent once its fallback has been removed" with scenarios, test_tabs {
  play(() => {
    tab = high_street().fay.open_tab("/ask")
    fill_in_question(tab)
    tab.click("Add an option")
    tab.type("Option C", "Steel")
    tab.click("Remove option B")
    tab.click("Send to the designer")
    expect tab.is_visible("Mark one of the options as the fallback.")
  })
}

test "a fitter at two stores has to choose the store and the fallback" with scenarios, test_tabs {
  play(() => {
    tab = high_street().at_quayside().fay.open_tab("/")
    tab.click("Ask a question")
    fill_in_question(tab, marks_fallback: false)
    expect tab.value("Store") == ""
    tab.type("Store", "Quayside")
    tab.click("Send to the designer")
    expect tab.is_visible("Mark one of the options as the fallback.")
    tab.click("Fallback: A")
    tab.click("Send to the designer")
    expect tab.is_visible("Quayside · Q1") and tab.texts(css(".fallback .option-text")) == ["Oak"]
  })
}

test "a question isn't sent to the fitter's next store if theirs is handed over as they type"
    with scenarios, test_tabs {
  play(() => {
    team = high_street()
    tab = team.fay.open_tab("/ask")
    fill_in_question(tab)
    _ = team.at_quayside()
    team.change_shop(setup => { setup.is_handed_over = true })
    wait(3s)
    tab.click("Send to the designer")
    expect team.manager.send(Server.desk.open_questions()).map(card => copy card.shop_name) == []
    expect tab.value("Question") == "Which trim?"

    tab.type("Store", "Quayside")
    tab.click("Send to the designer")
    expect tab.is_visible("Quayside · Q1")
  })
}

type WayToChoose = only_store | desk_filter | by_hand

test "a question goes to the store that it was begun for, or nowhere, whatever a manager changes"
    with scenarios, test_tabs {
  set_time_limit(5m)
  play(() => {
    team = high_street()
    quayside = team.at_quayside()
    way = each(WayToChoose.all)
    if way is :only_store { quayside.set_standing(:given_to_others) }
    tab = team.fay.open_tab(if way is :desk_filter { "/?shop={team.shop_id}" } else { "/" })
    tab.click("Ask a question")
    if way is :by_hand { tab.type("Store", "High Street") }
    fill_in_question(tab)

    standing = each(Standing.all)
    quayside.set_standing(each(Standing.all))
    team.set_standing(standing)
    wait(3s)
    if tab.is_visible("Send to the designer") { tab.click("Send to the designer") }
    asked_at = team.manager.send(Server.desk.open_questions()).map(card => copy card.shop_name)
    expect asked_at.join(", ") == if standing is :open { "High Street" } else { "" }
  })
}

test "typing that the page has kept only comes back under its own store" with scenarios, test_tabs {
  play(() => {
    team = high_street()
    tab = team.fay.open_tab("/ask")
    fill_in_question(tab)
    is_moved = each(false, true)
    if is_moved {
      _ = team.at_quayside()
      team.set_standing(:handed_over)
    }

    if each(true, false) {
      tab.reload()
    } else {
      tab.click("Rework")
      tab.back()
    }

    wait(3s)
    if is_moved {
      expect tab.value("Question") == ""
      tab.click("Continue here")
      expect tab.value("Question") == "Which trim?" and tab.value("Store") == ""
      tab.click("Send to the designer")
      expect team.manager.send(Server.desk.open_questions()).is_empty()
    } else {
      expect tab.value("Question") == "Which trim?" and tab.value("Store") == team.shop_id
    }
  })
}

test "the form never puts another store in place of the one that its link names"
    with scenarios, test_tabs {
  play(() => {
    team = high_street()
    _ = team.at_quayside()
    standing = each(Standing.all)
    team.set_standing(standing)
    tab = team.fay.open_tab("/ask?shop={team.shop_id}")
    expect tab.value("Store") == if standing is :open { team.shop_id[..] } else { "" }
  })
}

test "a designer in another time zone sees the deadline by their own clock"
    with scenarios, test_tabs {
  play(() => {
    team = high_street()
    tab = open_blank_tab()
    tab.set_time_zone("America/New_York")
    tab.visit("/questions/{team.ask(pipe_details(tonight))}")
    sign_in_by_form(tab, "dana", "a-password")
    expect tab.is_visible("Mon, Mar 1, 5:00 PM")
  })
}
