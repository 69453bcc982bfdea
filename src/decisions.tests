import tasks
import server/scenarios { power_loss, start, wait }
import ./cast { high_street }
import ./main { play }
import ./people { invited }
import ./question { notch, shift }

with scenarios

test "the foreman has to wait for the deadline" {
  play(() => {
    team = high_street()
    id = team.ask()
    expect team.frank.send(team.going_ahead(id)) fails e and e.message.contains("still has time")
    wait(5m)
    expect team.card(id).status is :overdue
    team.frank.send(team.going_ahead(id))
    expect team.card(id).status is :built
  })
}

test "only the store's designer answers, and only its foreman goes ahead" {
  play(() => {
    team = high_street()
    id = team.ask()
    wait(5m)
    (answering, going_ahead) = (team.answering(id, notch), team.going_ahead(id))
    for person in [team.fay, team.frank, team.manager] {
      expect person.send(answering) fails e and e.message == "Only a designer can answer."
    }

    for person in [team.fay, team.dana, team.manager] {
      expect person.send(going_ahead) fails e and e.message == "Only a foreman can go ahead."
    }

    expect invited("dirk", :designer).0.send(answering) fails e and e.kind is :not_found
    expect invited("flo", :foreman).0.send(going_ahead) fails e and e.kind is :not_found
    expect team.dana.send(team.answering(id, 1)) fails e
      and e.message == "Choose one of the options."
  })
}

test "of an answer and a go-ahead at the same time, one stands and the other is told of it" {
  play(() => {
    team = high_street()
    id = team.ask()
    wait(5m)
    racing = [
      team.dana.new_call(team.answering(id, notch)),
      team.frank.new_call(team.going_ahead(id)),
    ]
    simulate(only: [], () => {
      replies = tasks.map_index(2, i => racing[i].send())
      card = team.card(id)
      expect replies.count(reply => reply.status() == 200) == 1 and card.rework == 0
      if replies[0].status() == 200 {
        expect card.status is :to_build and replies[1].contains("dana answered first")
      } else {
        expect card.status is :built and replies[0].contains("frank has gone ahead")
      }
    })
  })
}

test "a go-ahead still stands after a power cut" {
  play(() => {
    team = high_street()
    id = team.ask()
    wait(5m)
    from_an_old_screen = team.answering(id, notch)
    team.frank.send(team.going_ahead(id))
    power_loss()
    start([])
    expect team.dana.send(from_an_old_screen) fails e
      and e.message == "frank has gone ahead with “Shift the bay”, which takes 6.5 h to undo."
  })
}

test "an answer is saved once, even if the server crashes or its disk fails" {
  play(() => {
    team = high_street()
    id = team.ask()
    (retrying, answering) =
      (team.dana.with_header("idempotency-key", "k1"), team.answering(id, notch))
    _ = simulate(() => retrying.post_call(answering))
    retrying.send(answering)
    expect team.dana.send(team.answering(id, shift)) fails e
      and e.message == "dana answered first, and chose “Notch the panel”. That answer stands."
  })
}
