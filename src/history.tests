import calls { Edit }
import test_tabs { css }
import server/scenarios { kill, start, wait }
import ../share/details { Details }
import ../share/objection { Objection }
import ./account { joined }
import ./helpers/cast { high_street }
import ./helpers/samples { ash, gap, oak, steel, which_trim }
import ./helpers/screen { history_in }
import ./helpers/times { soon, tuesday_night, wait_until }
import ./helpers/trim { Trim, play_trim }
import ./main { play }
import ./upkeep

with scenarios, test_tabs

test "a typo fix doesn't hide that the foreman swapped the fallback at the last second" {
  play(() => {
    team = high_street()
    asked = which_trim(title: "Oak or ahs?", deadline: soon)
    id = team.ask(asked)
    wait(soon - 1s - Clock.now())
    swapped = Details { ..asked, fallback: ash, undo_hours: 999, deadline: soon + 10m }
    _ = team.frank.send(Server.upkeep.revise(id, Edit.of(asked, swapped)))
    wait(1m)
    team.revise(id, Details { ..swapped, title: "Oak or ash?" })
    wait(10m)
    team.answer_late(id, oak)
    expect team.card(id).rework == 999

    if each(false, true) {
      kill()
      start([])
    }

    for person in [team.fay, team.frank, team.dana, team.manager] {
      expect history_in(person.open_tab("/questions/{id}")) == [
        "fay asked Mon, Mar 1, 9:00 AM",
        "frank edited it Mon, Mar 1, 9:04 AM Fallback From Oak To Ash"
          + " Deadline From Mar 1, 2027, 9:05 AM To Mar 1, 2027, 9:15 AM"
          + " Hours to undo From 6 h To 999 h",
        "fay edited it Mon, Mar 1, 9:05 AM Question From Oak or ahs? To Oak or ash?",
        "frank went ahead Mon, Mar 1, 9:15 AM",
        "dana answered Mon, Mar 1, 9:15 AM",
      ]
    }
  })
}

test "of two people who edit at once, each is shown to have changed only their own part" {
  play(() => {
    team = high_street()
    id = team.ask(which_trim())
    address = "/questions/{id}/edit"
    (fay, frank) = (team.fay.open_tab(address), team.frank.open_tab(address))
    frank.type("Option A", "Oak veneer")
    frank.click("Save")
    fay.type("Hours to undo the fallback", "8")
    wait(3s)

    // The first press shows her what Frank has changed.
    for _ in 0..2 { fay.click("Save") }
    two_edits: List<Text> = [
      "fay asked Mon, Mar 1, 9:00 AM",
      "frank edited it Mon, Mar 1, 9:00 AM Options From A: Oak B: Ash To A: Oak veneer B: Ash"
        + " Fallback From Oak To Oak veneer",
      "fay edited it Mon, Mar 1, 9:00 AM Hours to undo From 6 h To 8 h",
    ]
    expect history_in(fay) == two_edits

    fay.click("Edit")
    fay.click("Save")
    fay.click("Edit")
    fay.click("Mon 5:00 PM")
    fay.click("Save")
    expect fay.has_text(css("form"), "A deadline can't be brought forward.")
    fay.click("Cancel")
    expect history_in(fay) == two_edits
  })
}

test "the history shows a place and what was found being added and cleared" {
  play(() => {
    team = high_street()
    id = team.ask(Details { ..which_trim(), place: "Tills" })
    tab = team.dana.open_tab("/questions/{id}")
    team.revise(id, Details { ..which_trim(), background: "It's gas" })
    wait(3s)
    expect tab.texts(css(".changes > div"))
      == ["Where From Tills To (blank)", "What was found From (blank) To It's gas"]
  })
}

test "many edits stay in order and with their own question, and only its team can read them" {
  play(() => {
    team = high_street()
    (id, other) = (team.ask(which_trim(title: "0")), team.ask())
    for n in 1..=12 { team.revise(id, which_trim(title: "{n}")) }
    expect team.history(id).map(entry => copy entry.changes) == List.filled_by(12, n => {
      Changes { title: changes.Change { was: "{n}", became: "{n + 1}" } }
    })

    expect team.history(other).is_empty()
    expect joined("otto").send(Server.history.entries(id)) fails e and e.kind is :not_found
  })
}

test "an edit whose reply was lost is in the history once" {
  play(() => {
    team = high_street()
    id = team.ask()
    tab = team.fay.open_tab("/questions/{id}/edit")
    tab.type("Hours to undo the fallback", "8")
    tab.set_network(:lost_reply(1))
    tab.click("Save")
    if each(false, true) { tab.reload() }
    wait(1m)
    expect team.history(id).size == 1 and not tab.screen().contains("You typed this earlier")
  })
}

test "send-backs, replies, a reason and an acceptance are in order among the other steps" {
  play_trim(trim => {
    Trim { team, dirk, id, .. } = trim
    team.dana.send(team.sending_back(id, gap))
    team.fay.send(team.replying(id, "42 mm", grants_time: true))
    team.revise(id, Details { ..team.card(id).details, undo_hours: 8 })
    dirk.send(team.sending_back(id, steel))
    wait_until(tuesday_night)
    team.frank.send(team.going_ahead(id, "No steel"))
    team.dana.send(team.sending_back(id, Objection { note: "Is it sealed?" }))
    team.frank.send(team.replying(id, "No"))
    dirk.send(team.sending_back(id, steel))
    wait(1m)
    team.fay.send(team.accepting(id))
    team.fay.send(Server.upkeep.finish(id))
    kill()
    start([])
    expect history_in(team.manager.open_tab("/questions/{id}")) == [
      "fay asked Mon, Mar 1, 3:00 PM",
      "dana sent it back Mon, Mar 1, 3:00 PM How wide is the gap? Time asked for Until Tue, Mar 2, 10:00 PM",
      "fay replied Mon, Mar 1, 3:00 PM 42 mm Deadline From Mar 1, 2027, 10:00 PM To Mar 2, 2027, 10:00 PM",
      "fay edited it Mon, Mar 1, 3:00 PM Hours to undo From 6 h To 8 h",
      "dirk sent it back Mon, Mar 1, 3:00 PM Neither is fire rated Own option Painted steel",
      "frank went ahead Tue, Mar 2, 10:00 PM No steel",
      "dana sent it back Tue, Mar 2, 10:00 PM Is it sealed?",
      "frank replied Tue, Mar 2, 10:00 PM No",
      "dirk sent it back Tue, Mar 2, 10:00 PM Neither is fire rated Own option Painted steel",
      "dirk answered Tue, Mar 2, 10:00 PM",
      "fay accepted “Painted steel” Tue, Mar 2, 10:01 PM",
      "fay ticked it off Tue, Mar 2, 10:01 PM",
    ]
  })
}
