import tasks
import test_tabs { css }
import server/scenarios { checkpoint, wait }
import ../share/details { Option }
import ./helpers/cast { high_street }
import ./helpers/mailbox { mailed }
import ./helpers/monday { QuietMonday, play_quiet_monday }
import ./helpers/samples { gap, notch, offering, pipe_details, shift }
import ./helpers/times { soon, tonight }
import ./main { play }
import ./people { id_of }
import ./changes

with scenarios

test "only its asker or a foreman can edit or withdraw a question" with test_tabs {
  play(() => {
    (team, details) = (high_street(), pipe_details(soon))
    id = team.frank.send(team.asking(details))
    editing = Server.upkeep.revise(id, Edit.of(details, pipe_details(tonight)))
    for person in [team.fay, team.dana, team.manager] {
      expect not person.open_tab("/questions/{id}").is_visible("Withdraw")
      expect person.send(editing) fails e and e.kind is :forbidden
      expect person.send(Server.upkeep.withdraw(id, details)) fails e and e.kind is :forbidden
    }

    team.frank.send(Server.upkeep.withdraw(team.ask(), details))
  })
}

test "an edit can't rush the designer, or raise the hours once the fallback is built" {
  play(() => {
    (team, details) = (high_street(), pipe_details(soon))
    id = team.ask()
    expect team.revise(id, pipe_details(soon - 1m)) fails e
      and e.message.contains("brought forward")
    wait(5m)
    expect team.revise(id, Details { ..details, fallback: notch }) fails e
      and e.message.contains("still to come")
    team.frank.send(team.going_ahead(id))
    expect team.revise(id, Details { ..details, deadline: tonight, undo_hours: 40 }) fails e
      and e.message.contains("frank has gone ahead")
    expect team.fay.send(Server.upkeep.withdraw(id, details)) fails e
      and e.message.contains("frank has gone ahead")
  })
}

test "an edit can't make two options read the same" {
  play(() => {
    team = high_street()
    expect team.revise(team.ask(), offering("Oak trim", "Oak  trim", soon)) fails e
      and e.message == "Two of the options are the same."
  })
}

test "removing an option and typing it back isn't an edit" with test_tabs {
  play(() => {
    team = high_street()
    id = team.ask()
    tab = team.fay.open_tab("/questions/{id}/edit")
    tab.click("Remove option C")
    tab.click("Add an option")
    tab.type("Option C", "Box it in")
    tab.click("Save")
    expect tab.texts(css(".history p")) == ["fay asked"]
    expect team.card(id).details == pipe_details(soon)
  })
}

test "nobody decides on a question that was edited after they saw it" {
  play(() => {
    (team, details) = (high_street(), pipe_details(soon))
    id = team.ask()
    from_old_screens = [
      (team.dana, team.answering(id, shift)),
      (team.frank, team.going_ahead(id)),
      (team.frank, Server.upkeep.withdraw(id, details)),
    ]

    team.revise(id, Details { ..details, fallback: notch })
    wait(5m)
    for (person, call) in from_old_screens {
      expect person.send(call) fails e and e.message.contains("edited since you saw it")
    }
  })
}

test "an edit stops an answer or a go-ahead from before it, even once it's been undone" {
  play(() => {
    (team, details) = (high_street(), pipe_details(soon))
    id = team.ask()
    from_old_screens = [(team.dana, team.answering(id, shift)), (team.frank, team.going_ahead(id))]
    team.revise(id, Details { ..details, fallback: notch })
    team.revise(id, details)
    wait(5m)
    for (person, call) in from_old_screens {
      expect person.send(call) fails e and e.message.contains("edited since you saw it")
    }

    team.answer_late(id, shift)
  })
}

test "a fitter edits a question, and a designer who has it open must read it again" with test_tabs {
  play(() => {
    team = high_street()
    address = "/questions/{team.ask()}"
    (fay, dana) = (team.fay.open_tab(address), team.dana.open_tab(address))
    fay.click("Edit")
    fay.click("Fallback: C")
    fay.type("Hours to undo the fallback", "8")
    fay.click("Mon 10:00 PM")
    fay.click("Save")
    wait(3s)
    expect fay.address() == address and fay.is_visible("fay edited it")
    expect dana.texts(css(".figure")) == ["Mon, Mar 1, 10:00 PM", "8 h"]
    expect dana.texts(css(".fallback .option-text")) == ["Box it in"]
    expect dana.is_visible("The crew edited this question while you were deciding")
    expect not dana.is_visible("Send answer")
  })
}

test "a withdrawn question can't be answered or built" with test_tabs {
  play(() => {
    team = high_street()
    id = team.ask()
    tab = team.fay.open_tab("/questions/{id}")
    tab.click("Withdraw")
    tab.click("Withdraw it")
    expect tab.is_visible("Withdrawn by fay") and not tab.is_visible("Edit")
    tab.close()
    wait(5m)
    expect team.dana.send(team.answering(id, notch)) fails e and e.message.contains("withdrawn")
    expect team.frank.send(team.going_ahead(id)) fails e and e.message.contains("withdrawn")
  })
}

test "a withdrawal isn't stopped by a send-back that came meanwhile, and mails nobody"
    with test_tabs {
  play_quiet_monday(monday => {
    QuietMonday { team, q1, .. } = monday
    (fay, sending) = (team.fay.open_tab("/questions/{q1}"), checkpoint())
    fay.click("Withdraw")
    team.dana.send(team.sending_back(q1, gap))
    expect mailed(sending) == ["fay", "frank"]

    withdrawing = checkpoint()
    fay.click("Withdraw it")
    expect team.card(q1).status is :withdrawn and mailed(withdrawing) == []
    expect fay.texts(css(".history p")) == ["fay asked", "dana sent it back", "fay withdrew it"]
    expect team.dana.open_tab("/").texts(css(".desk-row a")) == ["Trim"]
  })
}

test "a fitter who is made a designer can answer her own question, but no longer change it"
    with test_tabs {
  play_quiet_monday(monday => {
    QuietMonday { team, q2, .. } = monday
    team.manager.send(Server.people.set_role(id_of(team.manager, "fay"), :designer))
    fay = team.fay.open_tab("/questions/{q2}")
    expect fay.is_visible("Send answer")
      and not fay.is_visible("Edit")
      and not fay.is_visible("Withdraw")
    expect team.fay.send(Server.upkeep.withdraw(q2, team.card(q2).details)) fails e
      and e.message == "Only its asker or a foreman can change it."

    fay.click("Notch the panel")
    fay.click("Send answer")
    fay.visit("/questions/{q2}")
    expect fay.texts(css(".history p")) == ["fay asked", "fay answered"]
  })
}

test "the crew ticks off rework once, and it still counts" with test_tabs {
  play(() => {
    team = high_street()
    (id, agreed) = (team.ask(), team.ask())
    expect team.fay.send(Server.upkeep.finish(id)) fails e
      and e.message.contains("no answer to build")
    wait(5m)
    team.answer_late(id, notch)
    team.answer_late(agreed, shift)
    expect team.fay.send(Server.upkeep.finish(agreed)) fails e
      and e.message.contains("no answer to build")
    expect team.dana.send(Server.upkeep.finish(id)) fails e and e.kind is :forbidden

    tab = team.fay.open_tab("/questions/{id}")
    tab.click("Tick off as built")
    tab.click("Yes, it's built")
    expect tab.is_visible("Rework done") and team.card(id).rework == 6.5
    expect tab.texts(css(".history p"))
      == ["fay asked", "frank went ahead", "dana answered", "fay ticked it off"]
    expect team.frank.send(Server.upkeep.finish(id)) fails e
      and e.message == "fay has already ticked this off."
  })
}

// ## Two people at once

test "of two edits at the same time, one is saved whole and the other is refused" {
  play(() => {
    (team, details) = (high_street(), pipe_details(soon))
    id = team.ask()
    typed = [Details { ..details, undo_hours: 8 }, Details { ..details, fallback: notch }]
    racing = [
      team.fay.new_call(Server.upkeep.revise(id, Edit.of(details, typed[0]))),
      team.frank.new_call(Server.upkeep.revise(id, Edit.of(details, typed[1]))),
    ]
    simulate(only: [], () => {
      replies = tasks.map_index(2, i => racing[i].send())
      (winner, loser) = if replies[0].status() == 200 { (0, 1) } else { (1, 0) }
      expect replies[winner].status() == 200 and replies[loser].status() == 400
      expect replies[loser].contains("changed since you saw it")
      expect team.card(id).details == typed[winner]
      expect team.history(id) is [only]
        and only.event.by == ["fay", "frank"][winner]
        and only.changes == changes.between(details, typed[winner])
    })
  })
}

test "an answer that races an edit is never saved against options that the designer didn't see" {
  play(() => {
    (team, details) = (high_street(), pipe_details(soon))
    id = team.ask()
    options = details.options.map(option => Option { id: option.id, text: "Don't: {option.text}" })
    reworded = Details { ..details, options }
    racing = [
      team.dana.new_call(team.answering(id, notch)),
      team.fay.new_call(Server.upkeep.revise(id, Edit.of(details, reworded))),
    ]
    simulate(only: [], () => {
      replies = tasks.map_index(2, i => racing[i].send())
      card = team.card(id)
      expect replies.count(reply => reply.status() == 200) == 1
      if replies[0].status() == 200 {
        expect card.status is :to_build and card.details == details
        expect replies[1].contains("dana answered first")
      } else {
        expect card.status is :waiting and card.details == reworded
        expect replies[0].contains("edited since you saw it")
      }
    })
  })
}

test "whoever's edit is second is shown the first, and chooses where they clash" with test_tabs {
  play(() => {
    team = high_street()
    id = team.ask()
    address = "/questions/{id}/edit"
    (fay, frank) = (team.fay.open_tab(address), team.frank.open_tab(address))
    fay.type("Where (optional)", "Bay 2")
    fay.type("Hours to undo the fallback", "8")
    frank.click("Fallback: A")
    frank.type("Hours to undo the fallback", "3")
    frank.set_network(:late_request(2s))
    frank.click("Save")
    fay.click("Save")
    wait(6s)
    frank.set_network(:ok)
    wait(3s)
    fays = Details { ..pipe_details(soon), place: "Bay 2", undo_hours: 8 }
    expect team.card(id).details == fays
    expect frank.has_text(css("form"), "This changed to “8.00” while you were editing.")

    keeps_his = each(true, false)
    frank.click(if keeps_his { "Keep mine" } else { "Use theirs" })
    frank.click("Save")
    expect frank.is_visible("frank edited it")
    expect team.card(id).details
      == Details { ..fays, fallback: notch, undo_hours: if keeps_his { 3 } else { 8 } }
  })
}
