// These scenes start on data folders that earlier releases wrote. They were saved from scenes, and
// can't be made again by this build, so keep them.
//
// The first is from before the program kept each edit or compared stores' names.
// It has the usual cast at High Street, and a second High Street in Leeds with no team. Fay asked
// the pipe question with 6 hours to undo, due in a week, and Frank edited it at 9:02.
import test_tabs { css }
import server/scenarios { kill, start, wait }
import ../share/details { Details }
import ./account { signed_in }
import ./desk
import ./helpers/cast { Team }
import ./helpers/screen { history_in }
import ./main { play_on }
import ./nights
import ./people { id_of }
import ./rework
import ./shops

with scenarios, test_tabs

const journal: [u8] = embed "old_data/state.0"
const spare_journal: [u8] = embed "old_data/state.1"
const journal_end: [u8] = embed "old_data/state.end"

// The scene is given the team and the question's id.
fn play_on_old_data(scene: fn(Team, Str)) {
  files: [(Str, [u8])] = [
    ("data/state.0", journal),
    ("data/state.1", spare_journal),
    ("data/state.end", journal_end),
  ]

  play_on_folder(files, scene)
}

fn play_on_folder(files: [(Str, [u8])], scene: fn(Team, Str)) {
  play_on(files, () => {
    wait(48h)  // Every scene numbers its calls alike, so let the server forget the old scene's.
    (manager, fay) = (signed_in("admin"), signed_in("fay"))
    card = copy (fay.send(Server.desk.open_questions()).last() else panic("one is open"))
    (frank, dana) = (signed_in("frank"), signed_in("dana"))
    scene(Team { shop_id: card.shop_id, manager, fay, frank, dana }, card.id)
  })
}

test "what the old program saved still opens" {
  play_on_old_data((team, id) => {
    expect team.manager.open_tab("/stores").texts(css("article h2"))
      == ["High Street", "High Street"]
    expect history_in(team.dana.open_tab("/questions/{id}"))
      == ["fay asked Mon, Mar 1, 9:00 AM", "frank edited it Mon, Mar 1, 9:02 AM"]
  })
}

test "an edit that the old program saved keeps its stamp, and later edits follow it" {
  play_on_old_data((team, id) => {
    team.revise(id, Details { ..team.card(id).details, undo_hours: 8 })
    kill()
    start([])
    expect history_in(team.dana.open_tab("/questions/{id}")) == [
      "fay asked Mon, Mar 1, 9:00 AM",
      "frank edited it Mon, Mar 1, 9:02 AM",
      "fay edited it Wed, Mar 3, 9:00 AM Hours to undo From 6 h To 8 h",
    ]
  })
}

test "a question that the old program saved can be put off, after the edit that it had" {
  play_on_old_data((team, id) => {
    until = team.card(id).details.deadline + 24h
    expect team.frank.send(Server.nights.put_off(team.shop_id, until)).moved == [1]
    expect team.edits(id).map(entry => entry.changes.deadline?.became) == [none, until]
  })
}

test "two stores that already share a name can be changed, but neither can take it again" {
  play_on_old_data((team, _) => {
    both = team.manager.send(Server.shops.list()).map(shop => Team { ..team, shop_id: shop.id })
    dana_id = id_of(team.manager, "dana")
    for shop in both {
      shop.change_shop(setup => { setup.team = [dana_id] })
      shop.change_shop(setup => { setup.is_handed_over = true })
    }

    renamed = both[each(0, 1)]
    renamed.change_shop(setup => { setup.name = "High Street East" })
    expect renamed.change_shop(setup => { setup.name = "High Street" }) fails e
      and e.message == "Another store has that name."
    expect team.dana.send(Server.shops.list())
        .map(it => (copy it.setup.name, it.setup.is_handed_over))
      == [("High Street", true), ("High Street East", true)]
  })
}

// ## From before a question could be sent back
//
// Fay asked "Which trim?", which is due on Monday, March 8 at 22:00. The pipe question was edited,
// built, and then answered with another option.

const later_journal: [u8] = embed "old_data/before_send_backs/state.0"
const later_spare_journal: [u8] = embed "old_data/before_send_backs/state.1"
const later_journal_end: [u8] = embed "old_data/before_send_backs/state.end"

// The scene is given the team and the id of "Which trim?".
pub fn play_on_data_before_send_backs(scene: fn(Team, Str)) {
  files: [(Str, [u8])] = [
    ("data/state.0", later_journal),
    ("data/state.1", later_spare_journal),
    ("data/state.end", later_journal_end),
  ]

  play_on_folder(files, scene)
}

test "an edit, a go-ahead and an answer from before send-backs still read as they did" {
  play_on_data_before_send_backs((team, id) => {
    expect team.card(id).details.title == "Which trim?" and team.card(id).status is :waiting
    [case] = team.fay.send(Server.rework.by_shop())[0].cases else panic("there's one")
    expect case.built == "Shift the bay" and case.answer == "Notch the panel" and case.hours == 8
    expect history_in(team.fay.open_tab("/questions/{case.id}")) == [
      "fay asked Mon, Mar 1, 9:00 AM",
      "fay edited it Mon, Mar 1, 9:00 AM Hours to undo From 6.5 h To 8 h",
      "frank went ahead Mon, Mar 1, 9:05 AM",
      "dana answered Mon, Mar 1, 9:05 AM",
    ]
  })
}
