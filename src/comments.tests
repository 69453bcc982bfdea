import test_tabs { css }
import server/scenarios { wait }
import ./account { joined }
import ./helpers/cast { high_street }
import ./main { play }

test "a designer and a fitter discuss a question, and a stranger can't join in"
    with scenarios, test_tabs {
  play(() => {
    team = high_street()
    id = team.ask()
    team.fay.send(Server.comments.add(team.ask(), "This is about another question."))
    tab = team.dana.open_tab("/questions/{id}")
    tab.type("Comment", "How wide is the pipe?")
    tab.click("Add comment")
    team.fay.send(Server.comments.add(id, "50 mm"))
    wait(3s)
    expect tab.texts(css(".comment strong, .comment p"))
      == ["dana", "How wide is the pipe?", "fay", "50 mm"]
    expect tab.value("Comment") == "" and team.card(id).status is :waiting
    tab.click("To answer")
    expect tab.texts(css(".extra")) == ["2 comments", "1 comment"]

    stranger = joined("otto")
    expect stranger.send(Server.comments.list(id)) fails e and e.kind is :not_found
    expect stranger.send(Server.comments.add(id, "Hello")) fails e and e.kind is :not_found
  })
}
