import test_tabs { BrowserTab, css }
import server/scenarios { becomes_true, wait }
import ../share/objection { Objection }
import ./helpers/cast { Standing, Team, high_street }
import ./helpers/samples { box_in, notch, shift, steel }
import ./helpers/times { soon, tonight }
import ./main { play }
import ./upkeep

with scenarios, test_tabs

// These are asked in an order that's wrong by age, by hours alone and by deadline alone.
fn busy_night() -> Team {
  team = high_street()
  _ = team.ask_about("Tomorrow", 40, tonight + 24h)
  _ = team.ask_about("Small", 1.5, tonight)
  _ = team.at_quayside().ask_about("Large", 12, tonight)
  _ = team.ask_about("Sooner", 0.25, tonight - 1m)
  _ = team.ask_about("Overdue", 2)
  (built, rework, agreed) =
    (team.ask_about("Built", 7), team.ask_about("Rework", 100), team.ask_about("Agreed", 200))
  (answered, finished, withdrawn) = (team.ask_about("Answered", 300), team.ask(), team.ask())
  for id in [copy answered, copy finished] { team.dana.send(team.answering(id, box_in)) }
  team.fay.send(Server.upkeep.finish(finished))
  team.fay.send(Server.upkeep.withdraw(withdrawn, team.card(withdrawn).details))
  wait(15m)
  team.frank.send(team.going_ahead(built))
  wait(10m)
  team.answer_late(rework, notch)
  team.answer_late(agreed, shift)
  team
}

fn titles(tab: BrowserTab) -> List<Text> { tab.texts(css(".desk-row a")) }

test "the designer's list goes by deadline and then by hours at risk, across their stores" {
  play(() => {
    tab = busy_night().dana.open_tab("/")
    expect titles(tab) == ["Overdue", "Sooner", "Large", "Small", "Tomorrow", "Built"]
    expect tab.texts(css(".hours strong")) == ["2 h", "0.25 h", "12 h", "1.5 h", "40 h", "7 h"]
    expect tab.texts(css(".pile > .row .badge")) == ["1", "4", "1"]
    expect tab.texts(css("#waiting .when small")) == [
      "Mon, Mar 1, 9:59 PM",
      "Mon, Mar 1, 10:00 PM",
      "Mon, Mar 1, 10:00 PM",
      "Tue, Mar 2, 10:00 PM",
    ]
    expect tab.texts(css(".stats dd")) == [
      "55.75 h",
      "in 5 open questions",
      "7 h",
      "to undo 1 fallback",
      "in 12 hours",
      "Mon, Mar 1, 9:59 PM",
    ]
    expect not tab.is_visible("Ask a question")

    tab.type("Store", "Quayside")
    expect titles(tab) == ["Large"] and tab.texts(css(".stats dd"))[0] == "12 h"
  })
}

test "a designer who is moved off the store that they'd picked isn't told that all is clear" {
  play(() => {
    team = high_street()
    _ = team.at_quayside().ask_about("Grout", 20)
    tab = team.dana.open_tab("/")
    tab.type("Store", "High Street")
    team.set_standing(:given_to_others)
    wait(3s)
    expect not tab.is_visible("All clear. No question is waiting.") and titles(tab) == ["Grout"]
  })
}

test "the desk only hides a question if its picker names another of the person's stores" {
  play(() => {
    team = high_street()
    quayside = team.at_quayside()
    _ = (team.ask_about("Mirror", 2), quayside.ask_about("Grout", 1))
    picked = each(["", team.shop_id[..], "no-such-store"])
    tab = team.dana.open_tab("/?shop={picked}")
    standing = each(Standing.all)
    team.set_standing(standing)
    wait(3s)
    if each(false, true) { tab.reload() }

    if standing is :given_to_others {
      expect titles(tab) == ["Grout"] and tab.count(css("select")) == 0
    } else if picked == team.shop_id {
      expect titles(tab) == ["Mirror"] and tab.value("Store") == team.shop_id
    } else {
      expect titles(tab) == ["Mirror", "Grout"] and tab.value("Store") == ""
    }
  })
}

test "the crew's list says what to build, and leaves out what's settled" {
  play(() => {
    tab = busy_night().fay.open_tab("/")
    expect tab.texts(css(".pile h2"))
      == ["Deadline passed", "Rework to do", "Ready to build", "Waiting", "Fallback built"]
    expect titles(tab)
      == ["Overdue", "Rework", "Answered", "Sooner", "Large", "Small", "Tomorrow", "Built"]
    expect tab.texts(css("#overdue .when small, #to_redo .when small, #built .when small"))
      == ["Mon, Mar 1, 9:05 AM", "Mon, Mar 1, 9:25 AM", "Mon, Mar 1, 9:15 AM"]
    expect tab.texts(css("#overdue .plan span")) == ["Fallback", "Shift the bay"]
    expect tab.texts(css("#to_redo .plan span")) == ["Answer", "Notch the panel"]
    expect tab.texts(css("#to_build .plan span")) == ["Answer", "Box it in"]
    expect tab.texts(css(".desk-row button")) == ["Tick off as built", "Tick off as built"]
  })
}

// Asks five questions, in an order that's wrong forward or backward, and so is that of their
// stores, their hours or their titles. The older and the newer tie on both deadline and hours.
fn ask_five(team: Team, quayside: Team, group: Str) -> List<Text> {
  [
    team.ask_about("{group} last", 40, soon),
    quayside.ask_about("{group} older", 1.5, soon - 1m),
    team.ask_about("{group} newer", 1.5, soon - 1m),
    team.ask_about("{group} first", 0.25, soon - 2m),
    quayside.ask_about("{group} large", 12, soon - 1m),
  ]
}

test "within every group, the list goes by deadline, then by hours, and then by age" {
  play(() => {
    team = high_street()
    quayside = team.at_quayside()
    (built, to_redo) = (ask_five(team, quayside, "built"), ask_five(team, quayside, "to_redo"))
    _ = ask_five(team, quayside, "overdue")
    for id in ask_five(team, quayside, "to_build") { team.dana.send(team.answering(id, box_in)) }
    wait(5m)
    for id in built { team.frank.send(team.going_ahead(id)) }
    for id in to_redo { team.answer_late(id, notch) }

    all_groups: List<Text> = ["overdue", "built", "to_redo", "to_build"]
    for (person, groups) in [
      (team.dana, all_groups[..2]),
      (team.frank, all_groups[..]),
      (team.manager, all_groups[..]),
    ] {
      tab = person.open_tab("/")
      expect titles(tab).size == 5 * groups.size
      for group in groups {
        expect tab.texts(css("#{group} .desk-row a"))
          == ["first", "large", "older", "newer", "last"].map(title => "{group} {title}")
      }

      expect tab.texts(css(".stats dd"))
        == ["55.25 h", "in 5 open questions", "55.25 h", "to undo 5 fallbacks"]
    }
  })
}

test "a question moves along the desks as it's asked and built" {
  play(() => {
    team = high_street()
    wait(290s)
    (frank, dana) = (team.frank.open_tab("/"), team.dana.open_tab("/"))
    expect dana.is_visible("All clear. No question is waiting.")
    _ = team.ask()
    expect becomes_true(3s, () => dana.texts(css(".pile h2")) == ["Waiting"])
    wait(15s)
    frank.click("Go ahead with the fallback")
    frank.click("Record as built")
    expect becomes_true(3s, () => dana.texts(css(".pile h2")) == ["Fallback built"])
  })
}

test "what's sent back has a group of its own, in the usual order, and counts as before" {
  play(() => {
    team = busy_night()
    figures = team.dana.open_tab("/").texts(css(".stats dd"))
    for card in team.dana.send(Server.desk.open_questions()).reversed() {
      if card.details.title is "Overdue" | "Built" | "Sooner" | "Large" | "Small" {
        team.dana.send(team.sending_back(card.id, steel))
      }
    }

    for (person, group, groups) in [
      (team.fay, "sent_back", "Sent back, Rework to do, Ready to build, Waiting"),
      (team.manager, "sent_back", "Sent back, Rework to do, Ready to build, Waiting"),
      (team.dana, "with_the_crew", "Waiting, With the crew"),
    ] {
      tab = person.open_tab("/")
      expect tab.texts(css(".pile h2")).join(", ") == groups
      expect tab.texts(css("#{group} .desk-row a"))
        == ["Built", "Overdue", "Sooner", "Large", "Small"]
      expect tab.texts(css("#{group} .about .badge"))
        == ["Fallback built", "Deadline passed", "Waiting", "Waiting", "Waiting"]
      expect tab.texts(css("#waiting .desk-row a")) == ["Tomorrow"]
      expect tab.texts(css(".note")) == List.filled(
        if group == "sent_back" { 5 } else { 0 },
        Text("dana: Neither is fire rated"),
      )
      expect tab.texts(css(".stats dd")) == figures
    }
  })
}

test "a row that's sent back has the designer's option and time, and its own deadline" {
  play(() => {
    team = high_street()
    (option, time) = ("Own option Painted steel", "Time asked for Until Wed, Mar 3, 10:00 PM")
    cases: List<(Objection, List<Text>)> = [
      (Objection { ..steel, deadline: tonight + 48h }, [option, time]),
      (Objection { ..steel, option: none, deadline: tonight + 48h }, [time]),
      (steel, [option]),
      (Objection { ..steel, option: none }, []),
    ]

    (objection, requests) = each(cases)
    id = team.ask_about("Which trim?", 2, tonight)
    team.dana.send(team.sending_back(id, objection))
    frank = team.frank.open_tab("/")
    expect frank.texts(css("#sent_back .note")) == ["dana: Neither is fire rated"]
    expect frank.texts(css("#sent_back .request")) == requests
    expect frank.texts(css("#sent_back .when small")) == ["Mon, Mar 1, 10:00 PM"]
    expect frank.has_text(css("#sent_back .when"), "Due in 12 hours")

    // Once it's replied to, neither is on offer any more.
    team.fay.send(team.replying(id, "No steel on site"))
    wait(3s)
    expect titles(frank) == ["Which trim?"] and frank.count(css(".note, .request")) == 0
  })
}

test "what's built or answered says “just now” for a minute, and never reads as an order" {
  play(() => {
    team = high_street()
    id = team.ask()
    _ = team.ask_about("Later", 1, tonight)
    wait(5m + each(0s, 27s))
    frank = team.frank.open_tab("/")
    expect frank.texts(css("#overdue .when strong")) == ["Due now"]

    // The question is built, and then answered, which starts its minute again.
    for (what, group) in [("Built", "built"), ("Answered", "to_redo")] {
      if what == "Built" {
        team.frank.send(team.going_ahead(id))
      } else {
        team.dana.send(team.answering(id, notch))
      }

      wait(3s)
      var readings = List<Text>()
      for second in 3..70 {
        [reading] = frank.texts(css("#{group} .when strong")) else panic("there's one row")
        if reading != readings.last() { readings.push(reading) }
        if second == 58 { expect readings == ["{what} just now"] }
        wait(1s)
      }

      expect readings == ["{what} just now", "{what} 1 minute ago"]
      frank.reload()
      expect frank.texts(css("#{group} .when strong")) == ["{what} 1 minute ago"]
    }
  })
}
