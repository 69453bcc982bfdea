import json
import tasks
import server/scenarios { checkpoint, kill, start, wait }
import ../share/details { Details }
import ./changes { Change, Changes }
import ./helpers/mailbox { mail_to, mailed }
import ./helpers/monday { Monday, monday_at_nine, play_monday }
import ./helpers/samples { gap, notch, steel }
import ./helpers/times { tonight, tuesday_night, wait_until }

with scenarios

test "each undecided question moves by one edit, in the foreman's name, which is mailed" {
  play_monday(monday => {
    team = monday.team
    (were, since) = (monday.ids().map(id => team.card(id)), checkpoint())
    expect team.frank.send(monday.putting_off(tuesday_night)) == Report { moved: [1, 2, 3] }
    expect mailed(since) == ["dana", "dana", "dana"]
    for title in ["Pipe", "Trim", "Safe"] {
      expect mail_to("dana", since)
        .any(body => body.contains(title) and body.contains("no answer by Tue, Mar 2, 22:00 UTC"))
    }

    kill()
    start([])
    for was in were[..3] {
      card = team.card(was.id)
      expect card.status is :waiting
        and card.details == Details { ..was.details, deadline: tuesday_night }
      [entry] = team.history(was.id) else panic("there's one edit")
      expect entry.event.by == "frank" and monday_at_nine <= entry.event.at < monday_at_nine + 1m
      expect entry.message is none
        and entry.changes
          == Changes { deadline: Change { was: was.details.deadline, became: tuesday_night } }
    }

    expect team.card(monday.grout) == were[3] and team.history(monday.grout).is_empty()

    wait_until(tuesday_night - 1s)
    for foreman in [team.frank, monday.flo] {
      expect foreman.send(team.going_ahead(monday.q1)) fails e
        and e.message.contains("still has time")
    }

    wait(1s)
    team.frank.send(team.going_ahead(monday.q1))
  })
}

test "the same time again moves nothing and mails nobody, and a later question is left alone" {
  play_monday(monday => {
    team = monday.team
    putting_off = monday.putting_off(tuesday_night + each(0ms, 1ms / 3))
    _ = team.frank.send(putting_off)
    wait(1m)
    kill()
    start([])
    since = checkpoint()
    expect monday.flo.send(putting_off) == Report {}
    expect mailed(since) == [] and monday.history_sizes() == [1, 1, 1, 0]

    q4 = team.ask_about("Shelf", 1, tonight + 1h)
    expect team.card(q4).details.deadline == tonight + 1h
  })
}

test "no deadline is brought forward, and one that's already then isn't edited" {
  play_monday(monday => {
    expect monday.team.frank.send(monday.putting_off(tonight)) == Report { moved: [1] }
    expect monday.deadlines() == [tonight, tonight, tonight + 4h, tonight + 14h]
    expect monday.history_sizes() == [1, 0, 0, 0]
  })
}

test "a question that's sent back keeps its deadline until the crew has replied" {
  play_monday(monday => {
    Monday { team, q2, q3, .. } = monday
    for id in [copy q2, copy q3] { team.dana.send(team.sending_back(id, gap)) }
    was = team.card(q2)

    // Q3 isn't due until later, so it isn't its send-back that holds it.
    expect team.frank.send(monday.putting_off(tonight + 1h)) == Report { moved: [1], held: [2] }
    expect team.card(q2) == was and team.history(q2).size == 1

    team.frank.send(team.replying(q2, "We're off tonight"))
    expect team.frank.send(monday.putting_off(tonight + 1h)) == Report { moved: [2] }
  })
}

test "a time that has come, or is over 14 days away, is refused with the reason" {
  play_monday(monday => {
    (were, since) = (monday.deadlines(), checkpoint())
    for (until, reason) in [
      (monday_at_nine - 24h, "Choose a time that's still to come."),
      (monday_at_nine, "Choose a time that's still to come."),
      (monday_at_nine + 336h + 1m, "Choose a time at most 14 days from now."),
    ] {
      expect monday.team.frank.send(monday.putting_off(until)) fails e and e.message == reason
    }

    expect monday.deadlines() == were and mailed(since) == []

    // A change's time is in whole milliseconds.
    now = Moment.epoch() + Duration.from_ms(Clock.now().ms())
    expect monday.team.frank.send(monday.putting_off(now + 336h)).moved == [1, 2, 3]
  })
}

test "only a store's own foreman puts off its night" {
  play_monday(monday => {
    Monday { team, flo, quayside, .. } = monday
    (were, since) = (monday.deadlines(), checkpoint())
    for person in [team.fay, team.dana, team.manager] {
      expect person.send(monday.putting_off(tuesday_night)) fails e
        and e.message == "Only a foreman can put off a night."
    }

    for shop_id in [copy quayside.shop_id, Text("no-such-store")] {
      for until in [tuesday_night, monday_at_nine] {
        expect flo.send(Server.nights.put_off(shop_id, until)) fails e
          and e.kind is :not_found
          and e.message == "That store doesn't exist, or you aren't on its team."
      }
    }

    expect monday.deadlines() == were and mailed(since) == []
  })
}

test "nobody decides from a screen that still shows the old deadline" {
  play_monday(monday => {
    Monday { team, flo, q1, .. } = monday
    (answering, going_ahead) = (team.answering(q1, notch), team.going_ahead(q1))
    _ = team.frank.send(monday.putting_off(tuesday_night))
    expect team.dana.send(answering) fails e and e.code == "overtaken"
    expect flo.send(going_ahead) fails e and e.code == "overtaken"
  })
}

test "when several act at once, each question moves once or not at all, and one foreman is told" {
  play_monday(monday => {
    Monday { team, flo, q1, q2, q3, .. } = monday
    racing = [
      flo.new_call(team.going_ahead(q1)),
      team.frank.new_call(monday.putting_off(tuesday_night)),
      team.dana.new_call(team.sending_back(q2, steel)),
      flo.new_call(monday.putting_off(tuesday_night)),
      team.dana.new_call(team.answering(q3, notch)),
    ]

    simulate(only: [], () => {
      replies = tasks.map_index(racing.size, i => racing[i].send())
      told = [1, 3].flat_map(i => json.decode<List<Int>>(replies[i].json_at("moved")))
      for position, id in [q1, q2, q3] {
        (card, has_moved) = (team.card(id), replies[2 * position].status() != 200)
        expect (card.details.deadline == tuesday_night) == has_moved
        expect told.count(number => number == card.number) == if has_moved { 1 } else { 0 }
        expect card.edit_count == if has_moved { 1 } else { 0 }
      }
    })
  })
}

test "the questions all move or none does, even if the server crashes or its disk fails" {
  play_monday(monday => {
    retrying = monday.team.frank.with_header("idempotency-key", "k1")
    _ = simulate(() => retrying.post_call(monday.putting_off(tuesday_night)))
    expect monday.history_sizes() is [0, 0, 0, 0] | [1, 1, 1, 0]
    expect retrying.send(monday.putting_off(tuesday_night)) == Report { moved: [1, 2, 3] }
    expect monday.history_sizes() == [1, 1, 1, 0]
  })
}
