// Whatever someone has typed has to be readable on a phone.
import test_tabs { BrowserTab, css }
import server/scenarios { TestClient, wait }
import ../share/details { Details, Option, Terms }
import ../share/objection { Objection }
import ./account { signed_in }
import ./comments
import ./decisions
import ./helpers/cast { Team, high_street }
import ./helpers/forms { back_when, tuesday_at_ten }
import ./helpers/monday { Monday, play_monday }
import ./helpers/old_folders { before_send_backs, play_on_old_data }
import ./helpers/samples { notch, picture, pipe_details }
import ./helpers/screen { told }
import ./helpers/times { soon, tonight }
import ./main { play }
import ./people { id_of, invited }
import ./photos
import ./shops { Setup }
import ./upkeep

with scenarios, test_tabs

const phone_width = 390
const phone_height = 844

fn on_phone(person: TestClient, address: Str) -> BrowserTab {
  tab = person.open_tab(address)
  tab.resize(phone_width, phone_height)
  tab
}

test "a place with no spaces can be read on the question's screen and on the desk" {
  set_time_limit(2m)
  play(() => {
    team = high_street()
    place = "L01_SalesFloor_GridC4_to_GridD7_RearWall_Bay12_drawing_A2041_revC_detail_7_left"
    id = team.ask(Details { ..pipe_details(tonight), place })
    tab = on_phone(team.fay, each("/questions/{id}", "/"))
    reference = css("span", text: "High Street · Q1 · {place}")
    box = tab.bounding_box(reference)
    expect box.x >= 0.0 and box.x + box.width <= F64(phone_width)
    expect not tab.overflows_horizontally(reference) and not tab.overflows_horizontally(css("html"))
  })
}

test "a long note on an old question can be read before going ahead, and its option outlasts its designer" {
  set_time_limit(2m)
  play_on_old_data(before_send_backs, (team, id) => {
    note = unbroken(2_000)
    team.dana.send(team.sending_back(id, Objection { note, option: "Painted steel" }))
    dana_id = id_of(team.manager, "dana")
    team.change_shop(setup => setup.team.retain(it => it != dana_id))
    wait(team.card(id).details.deadline - Clock.now())

    frank = on_phone(team.frank, "/questions/{id}")
    frank.click("Go ahead with the fallback")
    expect frank.texts(css("dialog .words")) == [copy note] and fits(frank)
    expect is_in_view(frank, css("dialog h2"))
    frank.scroll_by(css("dialog"), 0.0, 10_000.0)
    expect is_in_view(frank, "Keep waiting") and is_in_view(frank, "Record as built")
    frank.click("Keep waiting")
    frank.click("Accept the designer's option")
    frank.click("Accept it")
    expect team.card(id).answer is some(given)
      and given.text == "Painted steel"
      and given.event.by == "dana"
  })
}

test "a foreman puts off the night at a store that's been handed over" {
  set_time_limit(2m)
  play_monday(monday => {
    Monday { team, q2, .. } = monday
    team.fay.send(Server.upkeep.withdraw(q2, team.card(q2).details))
    team.change_shop(setup => { setup.is_handed_over = true })
    withdrawn = team.card(q2)

    frank = on_phone(team.frank, "/stores/{team.shop_id}")
    expect is_in_view(frank, "Put off the night") and fits(frank)
    frank.click("Put off the night")
    expect [back_when, "Cancel", "Put it off"].all(it => is_in_view(frank, it)) and fits(frank)
    frank.type(back_when, tuesday_at_ten)
    frank.click("Put it off")
    expect told(frank)[1..] == ["Q1 and Q3 moved to Tue, Mar 2, 10:00 PM."]
    expect is_in_view(frank, "Done") and fits(frank)
    expect team.card(q2) == withdrawn and monday.history_sizes() == [1, 0, 1, 0]
  })
}

fn is_in_view(tab: BrowserTab, target: Str) -> Bool {
  box = tab.bounding_box(target)
  box.y >= 0.0 and box.y + box.height <= F64(phone_height)
}

// ## Every screen, with no space in anything that was typed

fn unbroken(size: Size, start: Str = "") -> Text { start.pad_end(size, fill: 'w') }

fn unbroken_team() -> Team {
  // These are their addresses too, which can't be any longer.
  (fay, fay_id) = invited(unbroken(64, "fay"), :fitter)
  (frank, frank_id) = invited(unbroken(64, "frank"), :foreman)
  (dana, dana_id) = invited(unbroken(64, "dana"), :designer)
  manager = signed_in("admin")
  setup = Setup { name: unbroken(100), address: unbroken(200), team: [fay_id, frank_id, dana_id] }
  Team { shop_id: manager.send(Server.shops.add(setup)), manager, fay, frank, dana }
}

fn unbroken_details(deadline: Moment, start: Str = "") -> Details {
  usual = pipe_details(deadline)
  Details {
    ..usual,
    title: unbroken(160, start),
    place: unbroken(80, start),
    background: unbroken(2_000, start),
    options: usual.options.map(it => Option { id: it.id, text: unbroken(200, "{start}{it.id}") }),
  }
}

// Gives the store a question at each stage, and returns their ids.
fn ask_unbroken(team: Team) -> (Text, Text, Text, Text, Text) {
  details = unbroken_details(soon)
  [edited, overdue, built, redone, withdrawn] =
    List.filled_by(5, _ => team.ask(details)) else panic("there are five")
  team.revise(edited, unbroken_details(tonight, "new"))
  team.fay.send(Server.comments.add(edited, unbroken(2_000)))
  team.fay.send(Server.photos.add(edited, picture()))
  team.fay.send(Server.upkeep.withdraw(withdrawn, details))
  wait(5m)
  for id in [copy built, copy redone] { team.frank.send(team.going_ahead(id)) }
  seen = Terms { details, is_built: true }
  team.dana.send(Server.decisions.answer(redone, seen, notch, unbroken(2_000)))
  (edited, overdue, built, redone, withdrawn)
}

// Whether everything is inside the window, and inside the box that it's drawn in. A field scrolls
// its own text, and a table may scroll in its frame.
fn fits(tab: BrowserTab) -> Bool {
  blocks = "html, main, dialog, form, article, ul, ol, li, dl, dd, [role=listbox], [role=option]"
  texts = "h1, h2, p, label, a, button, span, small, strong, del, ins"
  windows = tab.bounding_boxes(css("main, dialog, [role=listbox]"))
  not tab.overflows_horizontally(css(":is({blocks}, {texts}):not(.sr-only, table *)"))
    and windows.all(box => box.x >= 0.0 and box.x + box.width <= F64(phone_width))
}

test "whatever was typed wraps, on every screen and in every dialog" {
  set_time_limit(5m)
  play(() => {
    team = unbroken_team()
    _ = team.at_quayside()
    (edited, overdue, built, redone, withdrawn) = ask_unbroken(team)
    var too_wide = List<Text>()

    // Each has a person, an address, and what they then press.
    for (name, person, address, button) in [
      ("the crew's desk", team.frank, "/", ""),
      ("the designer's desk", team.dana, "/", ""),
      ("a new question", team.fay, "/ask", ""),
      ("an edited question", team.fay, "/questions/{edited}", ""),
      ("a photo", team.fay, "/questions/{edited}", "Open photo 1"),
      ("an edit", team.fay, "/questions/{edited}/edit", ""),
      ("going ahead", team.frank, "/questions/{overdue}", "Go ahead with the fallback"),
      ("answering", team.dana, "/questions/{built}", ""),
      ("ticking off", team.fay, "/questions/{redone}", "Tick off as built"),
      ("a withdrawn question", team.fay, "/questions/{withdrawn}", ""),
      ("the log", team.fay, "/stores/{team.shop_id}", ""),
      ("putting off the night", team.frank, "/stores/{team.shop_id}", "Put off the night"),
      ("the rework", team.fay, "/rework", ""),
      ("the account", team.fay, "/account", ""),
      ("the stores", team.manager, "/stores", ""),
      ("a store's form", team.manager, "/stores", "Edit {unbroken(100)}"),
      ("the people", team.manager, "/people", ""),
    ] {
      tab = on_phone(person, address)
      if button != "" { tab.click(button) }
      if not fits(tab) { too_wide.push(name) }
      tab.close()
    }

    expect too_wide == []
  })
}

test "whatever was typed wraps when the page quotes it" {
  set_time_limit(5m)
  play(() => {
    team = unbroken_team()
    id = team.ask(unbroken_details(soon))
    var too_wide = List<Text>()

    fay = on_phone(team.fay, "/questions/{id}/edit")
    fay.type("Question", unbroken(160, "mine"))
    team.revise(id, unbroken_details(soon, "theirs"))
    wait(3s)
    fay.click("Save")
    expect fay.is_visible("Keep mine")
    if not fits(fay) { too_wide.push("a clash between edits") }
    fay.close()

    wait(5m)
    frank = on_phone(team.frank, "/questions/{id}")
    frank.click("Go ahead with the fallback")
    team.dana.send(team.answering(id, notch))
    frank.click("Record as built")
    expect frank.is_visible("Stop: your go-ahead wasn't recorded")
    if not fits(frank) { too_wide.push("a go-ahead that was overtaken") }

    later = on_phone(team.fay, "/questions/{id}/edit")
    expect later.is_visible(unbroken(160, "mine"))
    if not fits(later) { too_wide.push("an edit that can't be saved") }

    manager = on_phone(team.manager, "/stores")
    manager.click("Add a store")
    manager.type("Team", "w")
    expect manager.count(css("[role=option]")) == 3
    if not fits(manager) { too_wide.push("the people to add to a team") }

    expect too_wide == []
  })
}

test "whatever was typed wraps in a send-back, and in all that can follow one" {
  set_time_limit(5m)
  play(() => {
    team = unbroken_team()
    id = team.ask(unbroken_details(soon))
    address = "/questions/{id}"
    objection = Objection { note: unbroken(2_000), option: unbroken(200), deadline: tonight }
    var too_wide = List<Text>()
    wait(5m)

    (frank, dana) = (on_phone(team.frank, "/"), on_phone(team.dana, address))
    frank.click("Go ahead with the fallback")
    dana.click("Send it back instead")
    team.dana.send(team.sending_back(id, objection))
    wait(3s)
    frank.click("Record as built")
    expect frank.is_visible("I've read this") and dana.is_visible("I've read this")
    if not fits(frank) {
      too_wide.push("a go-ahead that was overtaken, over the desk")
    }

    if not fits(dana) { too_wide.push("a send-back that was overtaken") }

    held = on_phone(team.frank, "/stores/{team.shop_id}")
    held.click("Put off the night")
    held.type(back_when, tuesday_at_ten)
    held.click("Put it off")
    expect held.is_visible("Done")
    if not fits(held) { too_wide.push("a night that a send-back held up") }

    fay = on_phone(team.fay, address)
    if not fits(fay) { too_wide.push("a reply") }
    team.fay.send(team.replying(id, unbroken(2_000)))
    team.frank.send(team.going_ahead(id, unbroken(2_000)))
    team.dana.send(team.sending_back(id, Objection { ..objection, deadline: none }))
    wait(3s)
    fay.click("Accept the designer's option")
    if not fits(fay) { too_wide.push("an acceptance") }
    fay.click("Accept it")
    expect fay.is_visible("Rework to do")
    if not fits(fay) { too_wide.push("an accepted option, and its history") }

    expect too_wide == []
  })
}
