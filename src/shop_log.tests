import test_tabs { css }
import server/scenarios { wait }
import ../share/details { Details }
import ./helpers/cast { high_street }
import ./helpers/samples { box_in, notch, pipe_details, shift }
import ./helpers/screen { unfindable_labels }
import ./helpers/times { soon, tonight }
import ./main { play }
import ./upkeep

test "a store's log has each of its questions and how it turned out, newest first"
    with scenarios, test_tabs {
  play(() => {
    team = high_street()
    ids = ["Mirror", "Trim", "Grout", "Sign"].map(title => team.ask_about(title, 4))
    _ = (team.ask_about("Floor", 9, tonight), team.at_quayside().ask())
    team.dana.send(team.answering(ids[0], box_in))
    team.fay.send(Server.upkeep.finish(ids[0]))
    wait(5m)
    team.answer_late(ids[1], notch)
    team.answer_late(ids[2], shift)
    team.frank.send(team.going_ahead(ids[3]))

    tab = team.dana.open_tab("/stores")
    tab.click("High Street")
    expect tab.is_visible("5 questions, and 4 h of rework")
    expect tab.texts(css("tbody a")) == ["Floor", "Sign", "Grout", "Trim", "Mirror"]
    expect tab.texts(css("tbody .badge"))
      == ["Waiting", "Fallback built", "Fallback confirmed", "Rework to do", "Built as answered"]
    expect tab.texts(css(".decision, tbody strong"))
      == ["–", "Shift the bay", "Shift the bay", "Notch the panel", "4 h", "Box it in"]
  })
}

test "searching the log for Q2 finds that question" with scenarios, test_tabs {
  play(() => {
    team = high_street()
    _ = ["Mirror", "Trim", "Grout"].map(title => team.ask_about(title, 4))
    tab = team.dana.open_tab("/stores/{team.shop_id}")
    tab.type(css("input[type=search]"), "Q2")
    wait(1s)
    expect tab.texts(css("tbody a")) == ["Trim"]
  })
}

test "each label in the log finds its row" with scenarios, test_tabs {
  play(() => {
    team = high_street()
    ids = ["Mirror", "Trim"].map(title => {
      team.ask(Details { ..pipe_details(soon), title, place: "Tills" })
    })

    team.dana.send(team.answering(ids[0], box_in))
    wait(5m)
    team.answer_late(ids[1], notch)
    tab = team.dana.open_tab("/stores/{team.shop_id}")
    expect unfindable_labels(tab, "td:first-child, th, a, small, .badge, .decision") == []
  })
}
