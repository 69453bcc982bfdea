// What earlier releases saved still opens, and still works.
import test_tabs { css }
import server/scenarios { kill, start }
import ../share/details { Details }
import ./helpers/cast { Team }
import ./helpers/old_folders { before_edit_history, before_send_backs, play_on_old_data }
import ./helpers/screen { history_in }
import ./nights
import ./people { id_of }
import ./rework
import ./shops

with scenarios, test_tabs

// ## From before the history kept each edit

test "what the old program saved still opens" {
  play_on_old_data(before_edit_history, (team, id) => {
    expect team.manager.open_tab("/stores").texts(css("article h2"))
      == ["High Street", "High Street"]
    expect history_in(team.dana.open_tab("/questions/{id}"))
      == ["fay asked Mon, Mar 1, 9:00 AM", "frank edited it Mon, Mar 1, 9:02 AM"]
  })
}

test "an edit that the old program saved keeps its stamp, and later edits follow it" {
  play_on_old_data(before_edit_history, (team, id) => {
    team.revise(id, Details { ..team.card(id).details, undo_hours: 8 })
    kill()
    start([])
    expect history_in(team.dana.open_tab("/questions/{id}")) == [
      "fay asked Mon, Mar 1, 9:00 AM",
      "frank edited it Mon, Mar 1, 9:02 AM",
      "fay edited it Wed, Mar 3, 9:00 AM Hours to undo From 6 h To 8 h",
    ]
  })
}

test "a question that the old program saved can be put off, after the edit that it had" {
  play_on_old_data(before_edit_history, (team, id) => {
    until = team.card(id).details.deadline + 24h
    expect team.frank.send(Server.nights.put_off(team.shop_id, until)).moved == [1]
    expect team.history(id).map(entry => entry.changes.deadline?.became) == [none, until]
  })
}

test "two stores that already share a name can be changed, but neither can take it again" {
  play_on_old_data(before_edit_history, (team, _) => {
    both = team.manager.send(Server.shops.list()).map(shop => Team { ..team, shop_id: shop.id })
    dana_id = id_of(team.manager, "dana")
    for shop in both {
      shop.change_shop(setup => { setup.team = [dana_id] })
      shop.change_shop(setup => { setup.is_handed_over = true })
    }

    renamed = both[each(0, 1)]
    renamed.change_shop(setup => { setup.name = "High Street East" })
    expect renamed.change_shop(setup => { setup.name = "High Street" }) fails e
      and e.message == "Another store has that name."
    expect team.dana.send(Server.shops.list())
        .map(it => (copy it.setup.name, it.setup.is_handed_over))
      == [("High Street", true), ("High Street East", true)]
  })
}

// ## From before a question could be sent back

test "an edit, a go-ahead and an answer from before send-backs still read as they did" {
  play_on_old_data(before_send_backs, (team, id) => {
    expect team.card(id).details.title == "Which trim?" and team.card(id).status is :waiting
    [case] = team.fay.send(Server.rework.by_shop())[0].cases else panic("there's one")
    expect case.built == "Shift the bay" and case.answer == "Notch the panel" and case.hours == 8
    expect history_in(team.fay.open_tab("/questions/{case.id}")) == [
      "fay asked Mon, Mar 1, 9:00 AM",
      "fay edited it Mon, Mar 1, 9:00 AM Hours to undo From 6.5 h To 8 h",
      "frank went ahead Mon, Mar 1, 9:05 AM",
      "dana answered Mon, Mar 1, 9:05 AM",
    ]
  })
}
