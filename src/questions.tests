import server/scenarios { anonymous, kill, start }
import ./account { joined }
import ./main { play }
import ./question { pipe_details }
import ./cast { Team, high_street, tonight }

test "each store numbers its own questions" with scenarios {
  play(() => {
    team = high_street()
    ids = [team.ask(), team.at_quayside().ask(), team.ask()]
    expect ids.map(id => team.card(id).number) == [1, 1, 2]
  })
}

test "a question is asked once, even if it's sent again after a restart" with scenarios {
  play(() => {
    team = high_street()
    retrying = Team { ..team, fay: team.fay.with_header("idempotency-key", "k1") }
    id = retrying.ask()
    kill()
    start([])
    expect retrying.ask() == id and team.card(team.ask()).number == 2
  })
}

test "only a store's crew can ask there, and only its team can read the question" with scenarios {
  play(() => {
    (team, stranger) = (high_street(), joined("otto"))
    asking = Server.questions.ask(team.shop_id, pipe_details(tonight))
    reading = Server.questions.one(team.frank.send(asking))
    for person in [team.dana, team.manager] {
      expect person.send(asking) fails e and e.message == "Only the crew can ask a question."
      expect person.send(reading).asked.by == "frank"
    }

    expect stranger.send(asking) fails e and e.kind is :not_found
    expect stranger.send(reading) fails e and e.kind is :not_found
    expect anonymous().send(reading) fails e and e.kind is :signed_out
  })
}

test "a deadline in the past, or a store that's handed over, is refused" with scenarios {
  play(() => {
    team = high_street()
    expect team.ask(pipe_details(tonight - 24h)) fails e
      and e.message == "Choose a deadline that's still to come."
    team.change_shop(setup => { setup.is_handed_over = true })
    expect team.ask() fails e and e.message.contains("High Street has been handed over")
  })
}

// These can't be built as a Details, so they're sent as JSON.
test "the server refuses options, a fallback or hours that make no sense" with scenarios {
  play(() => {
    team = high_street()
    (one, two) = (`{"id":1,"text":"Oak"}`, `{"id":2,"text":"Ash"}`)
    expect status_of_asking(team, "{one},{two}", fallback: 2, hours: 3) == 200
    expect status_of_asking(team, one, fallback: 1, hours: 3) == 400
    expect status_of_asking(team, "{one},{one}", fallback: 1, hours: 3) == 400
    expect status_of_asking(team, "{one},{two}", fallback: 3, hours: 3) == 400
    expect status_of_asking(team, "{one},{two}", fallback: 2, hours: -3) == 400
  })
}

fn status_of_asking(team: Team, options: Str, fallback: Int, hours: Int) -> Int {
  body = """
    \{"shop_id": "{team.shop_id}", "details": \{"title": "Which?", "options": [{options}],
    "fallback": {fallback}, "deadline": "{tonight}", "undo_hours": {hours}}}
    """
  team.fay.post("/_calls/questions/ask", body).status()
}
