import server/scenarios
import ../share/details { Details }
import ./card { Card }
import ./helpers/samples { ash, gap, oak, steel, which_trim }
import ./helpers/times { tonight, tuesday_night, wait_until }
import ./helpers/trim { Trim, play_trim }
import ./people { invited }
import ./upkeep

with scenarios

test "only the store's designer sends a question back, and that changes nothing in it" {
  play_trim(trim => {
    Trim { team, fin, id, .. } = trim
    (before, sending) = (team.card(id), team.sending_back(id, gap))
    for person in [team.fay, fin, team.frank, team.manager] {
      expect person.send(sending) fails e and e.message == "Only a designer can send it back."
    }

    expect invited("dot", :designer).0.send(sending) fails e and e.kind is :not_found
    team.dana.send(sending)
    after = team.card(id)
    expect after.send_back is some(sent)
      and sent.objection == gap
      and sent.event.by == "dana"
      and sent.is_open
    expect Card { ..after, send_back: none, message_count: 0 } == before
    expect team.history(id) is [only]
      and only.message == :sent_back(gap)
      and only.changes.is_empty()
  })
}

test "while a send-back is open, there's no edit and no second one" {
  play_trim(trim => {
    Trim { team, dirk, id, .. } = trim
    team.dana.send(team.sending_back(id, gap))
    expect team.revise(id, which_trim(["Oak", "Elm"])) fails e
      and e.message.contains("has to reply first")
    expect dirk.send(team.sending_back(id, steel)) fails e
      and e.message.contains("has to reply first")
    expect team.history(id).size == 1
  })
}

test "an answer, a go-ahead or a withdrawal closes a send-back" {
  play_trim(trim => {
    Trim { team, dirk, id, .. } = trim
    team.dana.send(team.sending_back(id, steel))
    wait_until(tonight)
    match each(0, 1, 2) {
      0 => dirk.send(team.answering(id, ash))
      1 => team.frank.send(team.going_ahead(id, "No steel"))
      else => team.fay.send(Server.upkeep.withdraw(id, which_trim()))
    }

    expect team.card(id).send_back?.is_open == false
  })
}

test "a send-back stops whoever hasn't seen it, and going ahead over it takes a reason" {
  play_trim(trim => {
    Trim { team, dirk, id, .. } = trim
    from_old_screens = [
      (dirk, team.answering(id, oak)),
      (dirk, team.sending_back(id, steel)),
      (team.frank, team.going_ahead(id, "It's due")),
    ]

    team.dana.send(team.sending_back(id, gap))
    expect team.frank.send(team.going_ahead(id, "It's due")) fails e
      and e.message.contains("still has time")
    wait_until(tonight)
    for (person, call) in from_old_screens {
      expect person.send(call) fails e
        and e.code == "overtaken"
        and e.message == "dana has sent this question back."
    }

    expect team.frank.send(team.going_ahead(id)) fails e and e.field == "reason"
    team.frank.send(team.going_ahead(id, "It's due"))
    expect team.card(id).status is :built and team.card(id).reason == "It's due"
  })
}

test "a designer can't ask for a time that has gone, or for any once the fallback is built" {
  play_trim(trim => {
    Trim { team, id, .. } = trim
    wait_until(tonight + 1h)
    expect team.dana.send(team.sending_back(id, Objection {
      ..gap,
      deadline: tonight + 1h,
    })) fails e and e.message == "Choose a deadline that's still to come."

    team.frank.send(team.going_ahead(id))
    expect team.dana.send(team.sending_back(id, gap)) fails e
      and e.message.contains("can't ask for more time")
    team.dana.send(team.sending_back(id, steel))
    expect team.card(id).send_back?.is_open == true and team.history(id)[0].is_after_go_ahead
  })
}

test "a reply hands the question back, to be edited or sent back again" {
  play_trim(trim => {
    Trim { team, dirk, id, .. } = trim
    expect team.fay.send(team.replying(id, "42 mm")) fails e
      and e.message.contains("no open send-back")
    team.dana.send(team.sending_back(id, steel))
    from_old_screens = [
      (team.fay, team.replying(id, "None here")),
      (dirk, team.answering(id, oak)),
      (team.frank, team.going_ahead(id, "It's due")),
    ]

    expect team.frank.send(team.replying(id, "No steel", grants_time: true)) fails e
      and e.message == "The designer didn't ask for more time."
    team.frank.send(team.replying(id, "No steel"))
    for (person, call) in from_old_screens {
      expect person.send(call) fails e and e.message == "frank has replied to a send-back."
    }

    expect team.fay.send(team.replying(id, "None here")) fails e
      and e.message.contains("no open send-back")
    team.revise(id, which_trim(["Oak", "Elm"]))
    dirk.send(team.sending_back(id, gap))
    expect team.history(id).map(it => (copy it.event.by, copy it.message)) == [
      ("dana", some(:sent_back(steel))),
      ("frank", some(:replied("No steel"))),
      ("fay", none),
      ("dirk", some(:sent_back(gap))),
    ]
  })
}

test "a reply grants the time only if it says so, and only until that time has come" {
  play_trim(trim => {
    Trim { team, id, .. } = trim
    team.dana.send(team.sending_back(id, gap))
    (is_in_time, grants_time) = (each(true, false), each(true, false))
    wait_until(if is_in_time { tuesday_night - 1s } else { tuesday_night })
    replying = team.replying(id, "42 mm", grants_time: grants_time)
    if grants_time and not is_in_time {
      before = team.card(id)
      expect team.fay.send(replying) fails e and e.message.contains("can't be granted")
      expect team.card(id) == before and team.history(id).size == 1
    } else {
      team.fay.send(replying)
      deadline = if grants_time { tuesday_night } else { tonight }
      expect team.card(id).details == Details { ..which_trim(), deadline }
      expect team.history(id)[1].changes.is_empty() != grants_time
    }
  })
}

test "only its asker or a foreman replies or accepts" {
  play_trim(trim => {
    Trim { team, fin, dirk, id } = trim
    team.dana.send(team.sending_back(id, steel))
    call = each(team.accepting(id), team.replying(id, "No steel"))
    for person in [fin, dirk, team.dana, team.manager] {
      expect person.send(call) fails e
        and e.message == "Only its asker or a foreman can reply or accept."
    }

    expect invited("flo", :foreman).0.send(call) fails e and e.kind is :not_found
    each(team.fay, team.frank).send(call)
  })
}

test "an accepted option is the designer's answer, and is final" {
  play_trim(trim => {
    Trim { team, dirk, id, .. } = trim
    team.dana.send(team.sending_back(id, steel))
    wait_until(tonight)
    team.fay.send(team.accepting(id))
    card = team.card(id)
    expect card.status is :to_build and card.details == which_trim() and card.rework == 0
    expect card.answer is some(given)
      and given.text == "Painted steel"
      and given.event == card.send_back?.event
      and given.accepted?.by == "fay"
    for (person, call) in [
      (dirk, team.answering(id, ash)),
      (dirk, team.sending_back(id, gap)),
      (team.frank, team.accepting(id)),
      (team.frank, team.replying(id, "No steel")),
      (team.frank, team.going_ahead(id, "It's due")),
    ] {
      expect person.send(call) fails e
        and e.message == "fay accepted dana's option “Painted steel” first. That answer stands."
    }
  })
}

test "a closed send-back's option can never be accepted, even by someone who is up to date" {
  play_trim(trim => {
    Trim { team, id, .. } = trim
    team.dana.send(team.sending_back(id, steel))
    wait_until(tonight)
    team.frank.send(each(team.replying(id, "No steel"), team.going_ahead(id, "No steel")))
    expect team.fay.send(team.accepting(id)) fails e and e.message.contains("no open send-back")
    team.dana.send(team.sending_back(id, Objection { note: "Then what have you got?" }))
    expect team.fay.send(team.accepting(id)) fails e and e.message.contains("didn't give an option")
  })
}
