import server/scenarios { checkpoint, kill, set_peer, start, wait }
import ../share/details { Details }
import ./helpers/cast { high_street }
import ./helpers/mailbox { mail_to, mailed, subjects_to }
import ./helpers/monday { QuietMonday, play_quiet_monday }
import ./helpers/samples { gap, notch, oak, steel }
import ./helpers/times { tonight, wait_until }
import ./helpers/trim { Trim, play_trim }
import ./main { play }
import ./people { id_of }
import ./upkeep

test "the designer is mailed a question and a go-ahead, and the crew the answer" with scenarios {
  play(() => {
    team = high_street()
    since = checkpoint()
    id = team.ask()
    wait(5m)
    team.frank.send(team.going_ahead(id))
    wait(1m)
    team.dana.send(team.answering(id, notch))
    wait(1m)

    to_dana = mail_to("dana", since)
    expect to_dana.size == 2 and to_dana[0].contains("https://app.example/questions/{id}")
    expect to_dana[0].contains("by Mon, Mar 1, 09:05 UTC, the crew may build “Shift the bay”")
    expect to_dana[1].contains("has built “Shift the bay”. Any other answer causes 6.5 h")
    for name in ["fay", "frank"] {
      expect mail_to(name, since) is [only]
        and only.contains("“Notch the panel”. The fallback has to come out: 6.5 h of rework.")
    }
  })
}

test "a designer who was content with the fallback is mailed if it changes" with scenarios {
  play(() => {
    team = high_street()
    id = team.ask()
    wait(1m)
    since = checkpoint()
    swapped = Details { ..team.card(id).details, fallback: notch }
    for _ in 0..2 { team.revise(id, swapped) }
    wait(1m)
    expect mail_to("dana", since) is [only] and only.contains("may build “Notch the panel”")
  })
}

test "mail that was held up goes out later, unless its reader has left" with scenarios {
  play(() => {
    team = high_street()
    (fay_id, frank_id) = (id_of(team.manager, "fay"), id_of(team.manager, "frank"))
    set_peer("smtp", :down)
    team.dana.send(team.answering(team.ask_about("Answered already", 1), notch))
    _ = team.ask_about("Still open", 1)
    team.change_shop(setup => setup.team.retain(id => id != fay_id))
    team.manager.send(Server.people.set_disabled(frank_id, true))

    since = checkpoint()
    set_peer("smtp", :ok)
    wait(15m)
    expect mail_to("fay", since).is_empty() and mail_to("frank", since).is_empty()
    expect mail_to("dana", since) is [only] and only.contains("Still open")
  })
}

test "nothing is mailed to an address whose invitation hasn't been accepted" with scenarios {
  play(() => {
    team = high_street()
    team.manager.send(Server.people.invite("Ivy", "typo@example.com", :designer))
    ivy_id = id_of(team.manager, "typo")
    team.change_shop(setup => setup.team.push(ivy_id))
    wait(1m)
    since = checkpoint()
    _ = team.ask()
    wait(1m)
    expect mail_to("typo", since).is_empty() and mail_to("dana", since).size == 1
  })
}

test "the asker and the foreman are mailed a send-back, and the designers a reply" with scenarios {
  play_trim(trim => {
    Trim { team, id, .. } = trim
    sending = checkpoint()
    team.dana.send(team.sending_back(id, gap))
    expect mailed(sending) == ["fay", "frank"]
    expect mail_to("fay", sending)[0].contains("How wide is the gap?")
    expect mail_to("fay", sending)[0].contains("They ask for until Tue, Mar 2, 22:00 UTC.")
    expect mail_to("fay", sending)[0].contains("no answer by Mon, Mar 1, 22:00 UTC")

    (replying, grants_time) = (checkpoint(), each(true, false))
    team.fay.send(team.replying(id, "42 mm", grants_time: grants_time))
    expect mailed(replying) == ["dana", "dirk"]
    body = copy mail_to("dirk", replying)[0]
    expect body.contains("42 mm") and body.contains("granted the time") == grants_time
    expect body.contains("no answer by Tue, Mar 2, 22:00 UTC") == grants_time
  })
}

test "an acceptance is mailed to the designers, and to the crew as an answer" with scenarios {
  play_trim(trim => {
    Trim { team, id, .. } = trim
    team.dana.send(team.sending_back(id, steel))
    wait(1m)
    since = checkpoint()
    team.frank.send(team.accepting(id))
    expect mailed(since) == ["dana", "dirk", "fay", "frank"]
    expect mail_to("dana", since)[0].contains("has accepted “Painted steel” as the answer.")
    expect mail_to("fay", since)[0].contains("The answer is “Painted steel”. There's no rework.")
  })
}

test "each send-back, reply and reason that was held up goes out, in its own words" with scenarios {
  play_trim(trim => {
    Trim { team, id, .. } = trim
    wait_until(tonight)
    set_peer("smtp", :down)
    team.dana.send(team.sending_back(id, gap))
    team.fay.send(team.replying(id, "42 mm"))
    team.dana.send(team.sending_back(id, steel))
    team.frank.send(team.going_ahead(id, "No steel on site"))
    team.dana.send(team.answering(id, oak))

    since = checkpoint()
    set_peer("smtp", :ok)
    wait(15m)
    for (name, words) in [
      ("fay", "How wide is the gap?"),
      ("fay", "Their own option is “Painted steel”."),
      ("dirk", "42 mm"),
      ("dirk", "No steel on site"),
    ] {
      expect mail_to(name, since).count(body => body.contains(words)) == 1
      expect not mail_to(name, since).any(body => body.contains("If there's no answer"))
    }
  })
}

test "mail that's held up for days goes once the relay is back, unless it's stale" with scenarios {
  play_quiet_monday(monday => {
    QuietMonday { team, q1, q2 } = monday
    since = checkpoint()
    set_peer("smtp", :down)
    team.dana.send(team.sending_back(q1, gap))
    team.fay.send(team.replying(q1, "42 mm"))
    team.frank.send(team.going_ahead(q1, "The store opens at six"))
    team.dana.send(team.answering(q2, notch))
    q3 = team.ask_about("Shelf", 1, tonight)
    team.fay.send(Server.upkeep.withdraw(q3, team.card(q3).details))
    if each(true, false) {
      wait(73h)
    } else {
      wait(5 * 24h)
      kill()
      start([])
      wait(5 * 24h)
    }

    set_peer("smtp", :ok)
    for time in [1h, 48h] {
      wait(time)
      for name in ["fay", "frank"] {
        expect subjects_to(name, since)
          == ["Answered: Q2 at High Street", "Sent back: Q1 at High Street"]
      }

      expect subjects_to("dana", since)
        == ["Fallback built: Q1 at High Street", "Reply: Q1 at High Street"]
    }

    for words in ["42 mm", "The store opens at six"] {
      expect mail_to("dana", since).count(body => body.contains(words)) == 1
    }
  })
}

test "a go-ahead with no reason isn't mailed if it's answered while the relay is down"
    with scenarios {
  play_quiet_monday(monday => {
    QuietMonday { team, q1, .. } = monday
    set_peer("smtp", :down)
    team.answer_late(q1, notch)
    wait(1h)

    since = checkpoint()
    set_peer("smtp", :ok)
    wait(1h)
    expect mail_to("dana", since).is_empty()
    for name in ["fay", "frank"] {
      expect mail_to(name, since) is [only]
        and only.contains("The fallback has to come out: 6 h of rework.")
    }
  })
}

test "however the relay fails, and for however long, every kind of mail goes when it's back"
    with scenarios {
  set_time_limit(2m)
  play(() => {
    team = high_street()
    (edited, built) = (team.ask_about("Pipe", 1, tonight), team.ask())
    wait(10m)
    set_peer("smtp", each(:down, :stall, :drop, :status(421), :status(451)))
    team.revise(edited, Details { ..team.card(edited).details, title: "Duct" })
    team.dana.send(team.sending_back(built, gap))
    team.fay.send(team.replying(built, "42 mm"))
    team.frank.send(team.going_ahead(built, "The store opens at six"))
    team.dana.send(team.sending_back(built, steel))
    team.frank.send(team.accepting(built))
    _ = team.ask_about("Trim", 1, tonight)
    wait(each(1h, 40 * 24h, 1_000 * 24h))

    since = checkpoint()
    set_peer("smtp", :ok)
    wait(1h)
    headlines =
      ["dana", "fay", "frank"].map(name => subjects_to(name, since).map(it => Text(it.cut(':').0)))
    expect headlines[0] == ["Edited", "Fallback built", "New question", "Option accepted", "Reply"]
    expect headlines[1] == ["Answered", "Sent back", "Sent back"] and headlines[2] == headlines[1]
  })
}

test "mail that the relay refuses for good isn't tried again" with scenarios {
  play(() => {
    team = high_street()
    set_peer("smtp", :status(550))
    _ = team.ask_about("Refused", 1)
    wait(1m)
    since = checkpoint()
    set_peer("smtp", :ok)
    _ = team.ask_about("Taken", 1)
    wait(24h)
    expect mail_to("dana", since) is [only] and only.contains("Taken")
  })
}
