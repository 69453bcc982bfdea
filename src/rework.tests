import test_tabs { css }
import server/scenarios { kill, start, wait }
import ./account { joined }
import ./helpers/cast { Team, high_street }
import ./helpers/monday { QuietMonday, play_quiet_monday }
import ./helpers/samples { box_in, notch, shift }
import ./helpers/screen { unfindable_labels }
import ./helpers/times { tonight, wait_until }
import ./main { play }
import ./upkeep

with scenarios, test_tabs

// Only the first three cause rework. Each of the others has hours that would show in a total.
fn costly_week() -> Team {
  team = high_street()
  (mirror, trim) = (team.ask_about("Mirror", 1.5), team.ask_about("=Trim", 3.5))
  grout = team.at_quayside().ask_about("Grout", 20)
  (agreed, only_late) = (team.ask_about("Agreed", 100), team.ask_about("Only late", 200))
  unanswered = team.ask_about("Unanswered", 400)
  wait(65m)
  team.answer_late(mirror, notch)
  wait(1h)
  team.answer_late(grout, notch)
  wait(1h)
  team.answer_late(trim, box_in)
  team.answer_late(agreed, shift)
  team.dana.send(team.answering(only_late, notch))
  team.frank.send(team.going_ahead(unanswered))
  team.fay.send(Server.upkeep.finish(mirror))
  team
}

test "the totals count only answers that differ from what was built, and outlast a restart" {
  play(() => {
    team = costly_week()
    kill()
    start([])
    tab = team.manager.open_tab("/rework")
    expect tab.texts(css(".stats dd")) == [
      "25 h",
      "from 3 late answers",
      "23.5 h",
      "on 2 questions",
      "1",
      "answered late, at no cost",
    ]
    expect tab.texts(css(".bars .name, .bars strong")) == ["Quayside", "20 h", "High Street", "5 h"]
    expect tab.attribute(css(".bars li:last-child .bar"), "style") == "width: 25%;"
    expect tab.texts(css("tbody a, tbody strong"))
      == ["=Trim", "3.5 h", "Grout", "20 h", "Mirror", "1.5 h"]

    tab.type(css("input[type=search]"), "mirror")
    wait(1s)
    expect tab.texts(css(".two-lines > *")) == [
      "Mirror", "High Street · Q1", "Shift the bay", "Notch the panel", "Mar 1, 2027", "dana", "1h",
      "1.5 h", "Done",
    ]
  })
}

test "each label in the table finds its row" {
  play(() => {
    tab = costly_week().manager.open_tab("/rework")
    expect unfindable_labels(tab, "a, small, del, del + span") == []
  })
}

test "the spreadsheet has the table's rows, and can't run a title as a formula" {
  play(() => {
    tab = costly_week().manager.open_tab("/rework")
    tab.click("Download")
    text = tab.downloads()[0].text()
    lines = text.lines()
    expect lines.size == 4 and not text.contains(",=Trim")
    expect lines[2].starts_with(
      "Quayside,1,Grout,Shift the bay,Notch the panel,dana,2027-03-01T11:05"
    )
    expect lines[2].ends_with(",20.00,no") and lines[3].ends_with(",1.50,yes")
  })
}

test "rework of no hours is still listed, and a search narrows the spreadsheet but not the totals" {
  play_quiet_monday(monday => {
    QuietMonday { team, q1, q2 } = monday
    wait_until(tonight + 30m)
    for id in [copy q1, copy q2] { team.answer_late(id, notch) }
    expect team.dana.open_tab("/questions/{q2}").is_visible("Rework to do")

    tab = team.manager.open_tab("/rework")
    totals = tab.texts(css(".stats dd"))
    expect totals[..2] == ["6 h", "from 2 late answers"]
    tab.type(css("input[type=search]"), "trim")
    wait(1s)
    expect tab.texts(css("tbody a")) == ["Trim"] and tab.texts(css(".stats dd")) == totals

    tab.click("Download")
    text = tab.downloads()[0].text()
    [heading, row] = text.lines() else panic("there's one row")
    expect heading.ends_with("Store,Number,Question,Built,Answer,Designer,Answered,Hours,Done")
    expect row.starts_with("High Street,2,Trim,") and row.ends_with(",0.00,no")
  }, trim_hours: 0)
}

test "nobody's total includes a store that they aren't on" {
  play(() => {
    _ = costly_week()
    tab = joined("otto").open_tab("/rework")
    expect tab.texts(css(".stats dd"))[0] == "0 h"
      and tab.is_visible("Nothing has had to be taken out.")
  })
}
