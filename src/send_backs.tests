import server/scenarios { wait }
import ./card { Card }
import ./cast { tonight }
import ./people { invited }
import ./trim { Trim, ash, gap, oak, play_trim, steel, tuesday_night, wait_until, which_trim }
import ./upkeep

with scenarios

test "only the store's designer sends a question back, and that changes nothing in it" {
  play_trim(trim => {
    Trim { team, fin, id, .. } = trim
    (before, sending) = (team.card(id), team.sending_back(id, gap))
    for person in [team.fay, fin, team.frank, team.manager] {
      expect person.send(sending) fails e and e.message == "Only a designer can send it back."
    }

    expect invited("dot", :designer).0.send(sending) fails e and e.kind is :not_found
    team.dana.send(sending)
    after = team.card(id)
    expect after.send_back is some(sent)
      and sent.objection == gap
      and sent.event.by == "dana"
      and sent.is_open
    expect Card { ..after, send_back: none, message_count: 0 } == before
    expect team.edits(id) is [only] and only.message == :sent_back(gap) and only.changes.is_empty()
  })
}

test "while a send-back is open, there's no edit and no second one" {
  play_trim(trim => {
    Trim { team, dirk, id, .. } = trim
    team.dana.send(team.sending_back(id, gap))
    expect team.revise(id, which_trim(["Oak", "Elm"])) fails e
      and e.message.contains("has to reply first")
    expect dirk.send(team.sending_back(id, steel)) fails e
      and e.message.contains("has to reply first")
    expect team.edits(id).size == 1
  })
}

test "an answer, a go-ahead or a withdrawal closes a send-back" {
  play_trim(trim => {
    Trim { team, dirk, id, .. } = trim
    team.dana.send(team.sending_back(id, steel))
    wait_until(tonight)
    match each(0, 1, 2) {
      0 => dirk.send(team.answering(id, ash))
      1 => team.frank.send(team.going_ahead(id, "No steel"))
      else => team.fay.send(Server.upkeep.withdraw(id, which_trim()))
    }

    expect team.card(id).send_back?.is_open == false
  })
}

test "a send-back stops whoever hasn't seen it, and going ahead over it takes a reason" {
  play_trim(trim => {
    Trim { team, dirk, id, .. } = trim
    from_old_screens = [
      (dirk, team.answering(id, oak)),
      (dirk, team.sending_back(id, steel)),
      (team.frank, team.going_ahead(id, "It's due")),
    ]

    team.dana.send(team.sending_back(id, gap))
    expect team.frank.send(team.going_ahead(id, "It's due")) fails e
      and e.message.contains("still has time")
    wait_until(tonight)
    for (person, call) in from_old_screens {
      expect person.send(call) fails e
        and e.code == "overtaken"
        and e.message == "dana has sent this question back."
    }

    expect team.frank.send(team.going_ahead(id)) fails e and e.field == "reason"
    team.frank.send(team.going_ahead(id, "It's due"))
    expect team.card(id).status is :built and team.card(id).reason == "It's due"
  })
}

test "a designer can't ask for a time that has gone, or for any once the fallback is built" {
  play_trim(trim => {
    Trim { team, id, .. } = trim
    wait_until(tonight + 1h)
    expect team.dana.send(team.sending_back(id, Objection {
      ..gap,
      deadline: tonight + 1h,
    })) fails e and e.message == "Choose a deadline that's still to come."

    team.frank.send(team.going_ahead(id))
    expect team.dana.send(team.sending_back(id, gap)) fails e
      and e.message.contains("can't ask for more time")
    team.dana.send(team.sending_back(id, steel))
    expect team.card(id).send_back?.is_open == true and team.edits(id)[0].is_after_go_ahead
  })
}
