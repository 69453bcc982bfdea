// What the crew does about a send-back, through the page.
import test_tabs { BrowserTab, css }
import server/scenarios { checkpoint, kill, start, wait }
import ../share/objection { Objection }
import ./helpers/mailbox { mail_to }
import ./helpers/monday { QuietMonday, play_quiet_monday }
import ./helpers/samples { ash, gap, oak, steel, which_trim }
import ./helpers/screen { history_in, times_said, told }
import ./helpers/times { tonight, tuesday_night, wait_until }
import ./helpers/trim { Trim, play_trim }

with scenarios, test_tabs

const why = "Why are you going ahead?"
const grant = "Reply and grant Tue, Mar 2, 10:00 PM"

fn in_dialog(tab: BrowserTab) -> List<Text> { tab.texts(css("dialog :is(.words, .request)")) }

test "a foreman who's about to go ahead is shown a send-back, and then has to give a reason" {
  play_trim(trim => {
    Trim { team, id, .. } = trim
    wait_until(tonight + 5m)
    frank = team.frank.open_tab(if each(true, false) { "/" } else { "/questions/{id}" })
    frank.click("Go ahead with the fallback")
    expect not frank.is_visible(why)
    team.dana.send(team.sending_back(id, steel))
    wait(each(0s, 3s))
    frank.click("Record as built")
    expect team.card(id).built is none and not frank.is_visible("Record as built")
    expect in_dialog(frank) == ["Neither is fire rated", "Own option Painted steel"]
    expect times_said(frank, "dana has sent this question back.") == 1

    wait(1s)
    frank.click("I've read this")
    expect in_dialog(frank) == ["Neither is fire rated", "Own option Painted steel"]
    frank.type(why, each("", "  "))
    frank.click("Record as built")
    expect team.card(id).built is none and frank.count(css("dialog .field-error")) == 1

    (since, reason) = (checkpoint(), "No steel on site, and the store opens at 8")
    wait(1s)
    frank.type(why, reason)
    frank.click("Record as built")
    frank.visit("/questions/{id}")
    expect history_in(frank)[2] == "frank went ahead Mon, Mar 1, 10:05 PM {reason}"
    wait(10s)
    for name in ["dana", "dirk"] {
      expect mail_to(name, since) is [only] and only.contains(reason)
    }

    expect not frank.is_visible("Accept the designer's option")
    expect team.frank.send(team.accepting(id)) fails e and e.message.contains("no open send-back")

    team.dana.send(team.answering(id, oak))
    expect team.card(id).status is :confirmed and team.card(id).rework == 0
  })
}

test "a foreman who's overtaken by a reply is shown it, and keeps his reason" {
  play_trim(trim => {
    Trim { team, id, .. } = trim
    team.dana.send(team.sending_back(id, gap))
    wait_until(tonight)
    frank = team.frank.open_tab("/")
    frank.click("Go ahead with the fallback")
    frank.type(why, "We open at 8")
    grants_time = each(false, true)
    team.fay.send(team.replying(id, "42 mm", grants_time: grants_time))
    frank.click("Record as built")
    expect team.card(id).built is none and in_dialog(frank).has("42 mm")
    wait(3s)
    expect frank.value(why) == "We open at 8" and not frank.is_visible("Dismiss")
    if grants_time {
      frank.click("See the question")
      expect frank.is_visible("Waiting") and not frank.is_visible("Go ahead with the fallback")
      wait(3s)
      expect not frank.is_visible("Dismiss")
    } else {
      frank.click("I've read this")
      expect frank.value("{why} (optional)") == "We open at 8"
      frank.click("Record as built")
      expect team.card(id).reason == "We open at 8"
    }
  })
}

test "whoever is about to accept is shown a newer send-back, and then an answer that beat them" {
  play_trim(trim => {
    Trim { team, dirk, id, .. } = trim
    team.dana.send(team.sending_back(id, steel))
    frank = team.frank.open_tab("/questions/{id}")
    frank.click("Accept the designer's option")
    team.fay.send(team.replying(id, "No steel on site"))
    team.dana.send(team.sending_back(id, Objection {
      note: "Then use board",
      option: "Fire-rated MDF",
    }))

    wait(each(0s, 3s))
    frank.click("Accept it")
    expect team.card(id).answer is none and not frank.is_visible("Accept it")
    expect in_dialog(frank) == ["Then use board", "Own option Fire-rated MDF"]

    wait(1s)
    frank.click("I've read this")
    if each(false, true) {
      dirk.send(team.answering(id, ash))
      frank.click("Accept it")
      expect times_said(frank, "dirk answered first, and chose “Ash”.") == 1
      expect not frank.is_visible("Dismiss")
      wait(1s)
      frank.click("See the question")
      expect frank.is_visible("Build this: Ash")
    } else {
      frank.click("Accept it")
      expect frank.is_visible("Build this: Fire-rated MDF")
    }
  })
}

test "whoever is about to accept can back out, and is stopped by a reply that came first" {
  play_quiet_monday(monday => {
    QuietMonday { team, q2, .. } = monday
    team.dana.send(team.sending_back(q2, steel))
    fay = team.fay.open_tab("/questions/{q2}")
    fay.click("Accept the designer's option")
    fay.click("Not now")
    expect fay.count(css("dialog")) == 0 and team.card(q2).send_back?.is_open == true

    wait(1s)
    fay.click("Accept the designer's option")
    team.frank.send(team.replying(q2, "No steel on site"))
    wait(each(0s, 3s))
    fay.click("Accept it")
    expect told(fay)[0] == "Stop: your acceptance wasn't recorded"
    expect in_dialog(fay).has("No steel on site")
    expect fay.texts(css("dialog button")) == ["See the question"]

    wait(1s)
    fay.click("See the question")
    expect fay.is_visible("Waiting") and not fay.is_visible("Accept the designer's option")
  })
}

test "only its asker and the foreman are offered a reply, and an option or a time if there's one" {
  play_trim(trim => {
    Trim { team, fin, dirk, id } = trim
    objection = each(steel, gap)
    team.dana.send(team.sending_back(id, objection))
    for (person, may_respond) in [
      (team.fay, true),
      (team.frank, true),
      (fin, false),
      (dirk, false),
      (team.manager, false),
    ] {
      tab = person.open_tab("/questions/{id}")
      expect tab.texts(css(".exchange .words")) == [Text(objection.note)]
      expect tab.is_visible("Accept the designer's option") == (may_respond and objection == steel)
      expect tab.is_visible("Send reply") == may_respond
      expect tab.is_visible(grant) == (may_respond and objection == gap)
      expect tab.is_visible("Withdraw") == may_respond and not tab.is_visible("Edit")
    }

    expect team.fay.open_tab("/questions/{id}/edit").screen().contains("until the crew replies")
  })
}

test "a reply that grants the time puts the deadline back, in the replier's name" {
  play_trim(trim => {
    Trim { team, id, .. } = trim
    team.dana.send(team.sending_back(id, gap))
    expect team.card(id).details.deadline == tonight
    expect team.fay.send(team.accepting(id)) fails e and e.message.contains("didn't give an option")
    wait_until(tonight + 30m)
    fay = team.fay.open_tab("/questions/{id}")
    fay.type("Your reply", "42 mm")
    fay.set_network(each(:ok, :lost_reply(1)), only: "/_calls/send_backs/reply")
    fay.click(grant)
    wait(10s)
    expect fay.is_visible("Waiting") and fay.is_visible("Edit") and not fay.is_visible("Your reply")
    fay.close()

    kill()
    start([])
    dana = team.dana.open_tab("/questions/{id}")
    expect history_in(dana) == [
      "fay asked Mon, Mar 1, 3:00 PM",
      "dana sent it back Mon, Mar 1, 3:00 PM How wide is the gap? Time asked for Until Tue, Mar 2, 10:00 PM",
      "fay replied Mon, Mar 1, 10:30 PM 42 mm Deadline From Mar 1, 2027, 10:00 PM To Mar 2, 2027, 10:00 PM",
    ]
    expect dana.texts(css(".exchange .words")) == ["How wide is the gap?", "42 mm"]
    dana.close()

    wait_until(tuesday_night - 13h)
    expect team.frank.send(team.going_ahead(id)) fails e and e.message.contains("still has time")
    team.dana.send(team.answering(id, ash))
    expect team.card(id).status is :to_build and team.card(id).rework == 0
  })
}

test "a reply that's too late to grant the time stays in its form, and can go without it" {
  play_trim(trim => {
    Trim { team, id, .. } = trim
    team.dana.send(team.sending_back(id, gap))
    wait_until(tuesday_night)
    fay = team.fay.open_tab("/questions/{id}")
    fay.type("Your reply", "42 mm")
    fay.click(grant)
    expect times_said(fay, "can't be granted") == 1 and fay.value("Your reply") == "42 mm"
    expect team.card(id).send_back?.is_open == true
    wait(1s)
    fay.click("Send reply")
    expect team.card(id).details == which_trim()
      and team.history(id).all(it => it.changes.is_empty())

    frank = team.frank.open_tab("/")
    expect frank.texts(css(".pile h2")) == ["Deadline passed"]
    frank.click("Go ahead with the fallback")
    expect in_dialog(frank)
      == ["How wide is the gap?", "Time asked for Until Tue, Mar 2, 10:00 PM", "42 mm"]
    frank.click("Record as built")
    expect team.card(id).status is :built and team.card(id).reason is none
  })
}

test "whoever's reply is overtaken is told once, keeps it, and can send it to a newer send-back" {
  play_trim(trim => {
    Trim { team, id, .. } = trim
    team.dana.send(team.sending_back(id, gap))
    fay = team.fay.open_tab("/questions/{id}")
    fay.type("Your reply", "42 mm")
    fay.set_network(:late_request(2s))
    fay.click(grant)
    team.frank.send(team.replying(id, "I'll measure it"))
    wait(6s)
    fay.set_network(:ok)
    expect fay.texts(css(".caution :is(h2, .words)"))
      == ["frank replied while you were deciding", "How wide is the gap?", "I'll measure it"]
    expect not fay.screen().contains("has replied to") and not fay.is_visible("Send reply")
    expect not fay.is_visible("Dismiss")
    fay.click("I've read this")
    expect fay.value("Your reply") == "42 mm" and not fay.is_visible("Send reply")

    team.dana.send(team.sending_back(id, Objection { note: "Well?" }))
    wait(3s)
    expect fay.is_visible("dana sent this back while you were deciding")
    fay.click("I've read this")
    wait(1s)
    fay.click("Send reply")
    expect team.card(id).send_back?.reply?.text == "42 mm" and team.card(id).details == which_trim()
  })
}

test "a reason that wasn't sent stays with its own question" {
  play_trim(trim => {
    Trim { team, id, .. } = trim
    other = team.ask(which_trim(["Elm", "Yew"]))
    for sent in [copy id, copy other] { team.dana.send(team.sending_back(sent, steel)) }
    wait_until(tonight)
    frank = team.frank.open_tab("/")
    frank.click(css(".desk-row:first-child button"))
    frank.type(why, "We open at 8")
    for (row, kept) in [("first", "We open at 8"), ("last", "")] {
      frank.click("Keep waiting")
      frank.click(css(".desk-row:{row}-child button"))
      expect frank.value(why) == kept
    }
  })
}
