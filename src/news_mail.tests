import server/scenarios { Checkpoint, checkpoint, set_peer, wait }
import ../share/details { Details }
import ./cast { high_street }
import ./main { play }
import ./people { id_of }
import ./question { notch }

fn mail_to(name: Str, since: Checkpoint) -> List<Text> {
  since.outgoing_calls("MAIL {name}@example.com").map(call => copy call.body)
}

test "the designer is mailed a question and a go-ahead, and the crew the answer" with scenarios {
  play(() => {
    team = high_street()
    since = checkpoint()
    id = team.ask()
    wait(5m)
    team.frank.send(team.going_ahead(id))
    wait(1m)
    team.dana.send(team.answering(id, notch))
    wait(1m)

    to_dana = mail_to("dana", since)
    expect to_dana.size == 2 and to_dana[0].contains("https://app.example/questions/{id}")
    expect to_dana[0].contains("by Mon, Mar 1, 09:05 UTC, the crew may build “Shift the bay”")
    expect to_dana[1].contains("has built “Shift the bay”. Any other answer causes 6.5 h")
    for name in ["fay", "frank"] {
      expect mail_to(name, since) is [only]
        and only.contains("“Notch the panel”. The fallback has to come out: 6.5 h of rework.")
    }
  })
}

test "a designer who was content with the fallback is mailed if it changes" with scenarios {
  play(() => {
    team = high_street()
    id = team.ask()
    wait(1m)
    since = checkpoint()
    swapped = Details { ..team.card(id).details, fallback: notch }
    for _ in 0..2 { team.revise(id, swapped) }
    wait(1m)
    expect mail_to("dana", since) is [only] and only.contains("may build “Notch the panel”")
  })
}

test "mail that was held up goes out later, unless its reader has left" with scenarios {
  play(() => {
    team = high_street()
    (fay_id, frank_id) = (id_of(team.manager, "fay"), id_of(team.manager, "frank"))
    set_peer("smtp", :down)
    team.dana.send(team.answering(team.ask_about("Answered already", 1), notch))
    _ = team.ask_about("Still open", 1)
    team.change_shop(setup => setup.team.retain(id => id != fay_id))
    team.manager.send(Server.people.set_disabled(frank_id, true))

    since = checkpoint()
    set_peer("smtp", :ok)
    wait(15m)
    expect mail_to("fay", since).is_empty() and mail_to("frank", since).is_empty()
    expect mail_to("dana", since) is [only] and only.contains("Still open")
  })
}

test "nothing is mailed to an address whose invitation hasn't been accepted" with scenarios {
  play(() => {
    team = high_street()
    team.manager.send(Server.people.invite("Ivy", "typo@example.com", :designer))
    ivy_id = id_of(team.manager, "typo")
    team.change_shop(setup => setup.team.push(ivy_id))
    wait(1m)
    since = checkpoint()
    _ = team.ask()
    wait(1m)
    expect mail_to("typo", since).is_empty() and mail_to("dana", since).size == 1
  })
}
