// A designer's own option, from the form to the log and the rework report.
import tasks
import test_tabs { BrowserTab, css }
import server/scenarios { checkpoint, wait }
import ../share/objection { Objection }
import ./helpers/forms { press_send, write_steel }
import ./helpers/mailbox { mailed }
import ./helpers/samples { ash, steel, which_trim }
import ./helpers/screen { history_in }
import ./helpers/times { tonight, wait_until }
import ./helpers/trim { Trim, play_trim }
import ./rework
import ./upkeep

with scenarios, test_tabs

fn groups(tab: BrowserTab) -> List<Text> { tab.texts(css(".pile h2")) }

test "an option that's accepted after the deadline is built that night, with no rework" {
  woods: [Str] = ["Oak", "Ash", "Elm", "Yew", "Fir"]
  details = which_trim(woods[..each(2, 5)])
  play_trim(trim => {
    Trim { team, fin, dirk, id } = trim
    since = checkpoint()
    dana = write_steel(trim)
    press_send(dana)
    expect mailed(since) == ["fay", "frank"]
    dana.close()
    for (person, group) in [(team.fay, "Sent back"), (dirk, "With the crew")] {
      desk = person.open_tab("/")
      expect groups(desk) == [Text(group)] and desk.texts(css(".stats dd"))[0] == "6 h"
      desk.close()
    }

    wait_until(tonight + 30m)
    fay = team.fay.open_tab("/questions/{id}")
    fay.click("Accept the designer's option")
    expect fay.has_text(css("dialog"), "There's no rework.")
    fay.click("Accept it")
    expect fay.is_visible("Ready to build")
      and fay.texts(css(".outcome :is(h2, p)")) == [
        "Build this: Painted steel",
        "dana answered, and there's no rework.",
        "It's their own option, which fay accepted.",
        "Neither is fire rated",
      ]
    expect fay.texts(css(".chosen .option-text")) == ["Painted steel"]
    expect history_in(fay)[2..]
      == ["dana answered Mon, Mar 1, 3:00 PM", "fay accepted “Painted steel” Mon, Mar 1, 10:30 PM"]
    expect team.frank.send(team.going_ahead(id, "It's due")) fails e and e.code == "overtaken"

    desk = fin.open_tab("/")
    expect groups(desk) == ["Ready to build"]
      and desk.texts(css(".plan span")) == ["Answer", "Painted steel"]
    desk.click("Tick off as built")
    expect desk.is_visible("Is “Painted steel” built?")
    desk.click("Yes, it's built")
    desk.visit("/stores/{team.shop_id}")
    expect desk.texts(css(".decision")) == ["Painted steel"]
      and desk.has_text(css("tbody"), "Built as answered")
    expect team.card(id).details == details and team.card(id).rework == 0
  }, details: details)
}

test "an option that's sent after the go-ahead is rework, but only once it's accepted" {
  play_trim(trim => {
    Trim { team, id, .. } = trim
    wait_until(tonight + 5m)
    team.frank.send(team.going_ahead(id))
    wait(2m)
    press_send(write_steel(trim))
    frank = team.frank.open_tab("/")
    expect groups(frank) == ["Sent back"]
    expect frank.texts(css(".stats dd"))
      == ["0 h", "in 0 open questions", "6 h", "to undo 1 fallback"]
    expect team.frank.send(Server.rework.by_shop())[0].hours == 0

    wait(1m)
    frank.click("Which trim?")
    frank.click("Accept the designer's option")
    expect frank.has_text(css("dialog"), "“Oak” is built, so that counts as 6 h of rework.")
    frank.click("Accept it")
    expect frank.is_visible("Rework to do")
    [shop] = team.frank.send(Server.rework.by_shop()) else panic("there's one")
    expect shop.hours == 6
      and shop.cases is [case]
      and case.built == "Oak"
      and case.answer == "Painted steel"
      and case.designer == "dana"
      and case.minutes_late == 7
  })
}

test "of an acceptance and an answer at the same time, one stands and the other is told of it" {
  play_trim(trim => {
    Trim { team, dirk, id, .. } = trim
    team.dana.send(team.sending_back(id, Objection {
      note: "Then use board",
      option: "Fire-rated MDF",
    }))

    racing = [team.frank.new_call(team.accepting(id)), dirk.new_call(team.answering(id, ash))]
    simulate(only: [], () => {
      replies = tasks.map_index(2, i => racing[i].send())
      expect replies.count(reply => reply.status() == 200) == 1
      answer = team.card(id).answer?.text
      if replies[0].status() == 200 {
        expect answer == "Fire-rated MDF"
          and replies[1].contains("accepted dana's option “Fire-rated MDF”")
      } else {
        expect answer == "Ash" and replies[0].contains("dirk answered first, and chose “Ash”")
      }
    })
  })
}

test "of two send-backs and a go-ahead at the same time, only one is saved" {
  play_trim(trim => {
    Trim { team, dirk, id, .. } = trim
    wait_until(tonight)
    racing = [
      team.dana.new_call(team.sending_back(id, steel)),
      dirk.new_call(team.sending_back(id, steel)),
      team.frank.new_call(team.going_ahead(id, "It's due")),
    ]
    simulate(only: [], () => {
      replies = tasks.map_index(3, i => racing[i].send())
      expect replies.count(reply => reply.status() == 200) == 1
      expect replies.count(reply => reply.contains("overtaken")) == 2
      is_built = replies[2].status() == 200
      expect (team.card(id).built is not none) == is_built
      expect team.history(id).size == if is_built { 0 } else { 1 }
    })
  })
}

test "a refused send-back leaves no trace, and a withdrawal ends one that was saved" {
  play_trim(trim => {
    Trim { team, dirk, id, .. } = trim
    since = checkpoint()
    sending = team.dana.new_call(team.sending_back(id, Objection { note: "BLANK" }))
    expect team.dana.post(sending.path, sending.body.replace("BLANK", " ")).status() == 400
    for (person, objection, why) in [
      (team.dana, Objection { ..steel, option: " OAK " }, "already one of the options"),
      (team.dana, Objection { ..steel, deadline: tonight }, "a later time"),
      (team.dana, Objection { ..steel, deadline: Clock.now() + 336h + 1m }, "at most 14 days"),
      (team.frank, steel, "Only a designer"),
      (team.manager, steel, "Only a designer"),
    ] {
      expect person.send(team.sending_back(id, objection)) fails e and e.message.contains(why)
    }

    expect team.history(id).is_empty() and mailed(since).is_empty()
    team.dana.send(team.sending_back(id, Objection { ..steel, deadline: Clock.now() + 336h }))
    team.fay.send(Server.upkeep.withdraw(id, which_trim()))
    for person in [team.fay, team.frank, team.dana, team.manager] {
      expect person.open_tab("/").is_visible("All clear. No question is waiting.")
    }

    expect team.fay.send(team.accepting(id)) fails e and e.message.contains("withdrawn")
    expect dirk.send(team.sending_back(id, steel)) fails e and e.message.contains("withdrawn")
  })
}
