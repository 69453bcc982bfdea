// What becomes of a question that has been typed, but not yet sent.
import calls { Edit }
import test_tabs { BrowserTab, css, open_tab }
import server/scenarios { wait }
import ../share/details { Details, max_options, min_options }
import ./account { sign_in_by_form }
import ./desk
import ./helpers/cast { high_street }
import ./helpers/samples { notch, pipe_details }
import ./helpers/times { soon, tonight }
import ./main { play }
import ./people { id_of }
import ./upkeep

with scenarios, test_tabs

fn write_oak_or_ash(tab: BrowserTab) {
  tab.type("Store", "Quayside")
  tab.type("Question", "Oak or ash?")
  tab.type("Option A", "Oak")
  tab.type("Option B", "Ash")
  tab.click("Add an option")
  tab.type("Option C", "Elm")
  tab.click("Fallback: C")
  tab.click("Mon 10:00 PM")
  tab.type("Hours to undo the fallback", "6")
}

// What each of a question's fields holds, with a star on the fallback.
fn contents(tab: BrowserTab) -> List<Text> {
  values = [
    "Question",
    "Where (optional)",
    "What you found (optional)",
    "Deadline",
    "Hours to undo the fallback",
  ].map(label => tab.value(label))

  values + tab.texts(css("form .letter")).map(letter => {
    tab.value("Option {letter}") + if tab.is_checked("Fallback: {letter}") { "*" } else { "" }
  })
}

const blank: List<Text> = ["", "", "", "", "", "", ""]

const oak_or_ash: List<Text> = [
  "Oak or ash?", "", "", "2027-03-01T22:00", "6", "Oak", "Ash", "Elm*",
]

test "a half-written question is back after a reload, and goes once it's sent" {
  play(() => {
    quayside = high_street().at_quayside()
    tab = quayside.fay.open_tab("/ask")
    write_oak_or_ash(tab)
    tab.reload()
    expect contents(tab) == oak_or_ash and tab.value("Store") == quayside.shop_id

    tab.click("Send to the designer")
    expect tab.is_visible("Quayside · Q1") and tab.texts(css(".fallback .option-text")) == ["Elm"]
    expect tab.texts(css(".figure")) == ["Mon, Mar 1, 10:00 PM", "6 h"]
    expect quayside.dana.send(Server.desk.open_questions()).size == 1

    tab.click("Tonight")
    tab.click("Ask a question")
    expect contents(tab) == blank and not tab.screen().contains("Oak")
    tab.reload()
    expect contents(tab) == blank and not tab.screen().contains("Oak")
  })
}

test "a discarded question is gone for good, but only once the fitter has confirmed that" {
  play(() => {
    tab = high_street().at_quayside().fay.open_tab("/ask")
    write_oak_or_ash(tab)
    if each(false, true) { tab.reload() }
    tab.click("Discard question")
    tab.click("Cancel")
    expect contents(tab) == oak_or_ash

    tab.click("Discard question")
    tab.click("Discard it")
    expect contents(tab) == blank and tab.value("Store") == ""
    tab.reload()
    expect contents(tab) == blank and not tab.screen().contains("Oak")
  })
}

test "a half-written question keeps the store that was chosen, and not the one in its link" {
  play(() => {
    team = high_street()
    quayside = team.at_quayside()
    tab = team.fay.open_tab("/ask?shop={team.shop_id}")
    write_oak_or_ash(tab)
    interrupt(tab, each(Interruption.all))
    expect contents(tab) == oak_or_ash and tab.value("Store") == quayside.shop_id
  })
}

test "a question isn't offered again if its reply was lost, and the page reloaded" {
  play(() => {
    team = high_street().at_quayside()
    tab = team.fay.open_tab("/ask")
    write_oak_or_ash(tab)
    tab.set_network(:lost_reply(100))
    tab.click("Send to the designer")
    tab.reload()
    tab.set_network(:ok)
    wait(1m)
    expect contents(tab) == blank and not tab.screen().contains("Oak")
    expect team.dana.send(Server.desk.open_questions()).size == 1
  })
}

test "a canceled edit doesn't come back, and one that was overtaken can still be read" {
  play(() => {
    team = high_street()
    id = team.ask()
    tab = team.fay.open_tab("/questions/{id}/edit")
    as_saved = contents(tab)
    tab.click("Add an option")
    tab.click("Cancel")
    tab.click("Edit")
    expect contents(tab) == as_saved

    tab.type("Where (optional)", "Bay 2")
    team.dana.send(team.answering(id, notch))
    tab.reload()
    expect tab.is_visible("Bay 2") and not tab.is_visible("Save")
  })
}

test "an edit that comes back doesn't undo what someone else has saved since" {
  play(() => {
    team = high_street()
    id = team.ask()
    tab = team.fay.open_tab("/questions/{id}/edit")
    tab.click("Mon 10:00 PM")
    tab.click("Rework")
    franks = Details { ..pipe_details(soon), fallback: notch }
    _ = team.frank.send(Server.upkeep.revise(id, Edit.of(pipe_details(soon), franks)))

    tab.visit("/questions/{id}/edit")
    expect tab.is_checked("Fallback: A") and tab.value("Deadline") == "2027-03-01T22:00"
    tab.click("Save")
    expect team.card(id).details == Details { ..franks, deadline: tonight }
  })
}

// ## On a phone that the crew shares

fn signed_in_at_form(name: Str) -> BrowserTab {
  tab = open_tab("/ask")
  sign_in_by_form(tab, name, "a-password")
  tab
}

test "signing out erases a half-written question, in whichever tab it is" {
  play(() => {
    _ = high_street().at_quayside()
    tab = signed_in_at_form("fay")
    write_oak_or_ash(tab)
    expect not tab.stored_keys(:unsent).is_empty()
    (if each(true, false) { tab } else { open_tab("/") }).click("Sign out")

    for name in ["frank", "fay"] {
      next = signed_in_at_form(name)
      expect contents(next) == blank and not next.screen().contains("Oak")
      expect not tab.screen().contains("Oak")
      next.click("Sign out")
    }
  })
}

test "whoever signs in over a session that has ended isn't shown its half-written question" {
  play(() => {
    team = high_street().at_quayside()
    tab = signed_in_at_form("fay")
    write_oak_or_ash(tab)
    team.manager.send(Server.people.set_disabled(id_of(team.manager, "fay"), true))
    wait(1m)
    if each(true, false) { tab.reload() }
    expect not tab.screen().contains("Oak")
    sign_in_by_form(tab, "frank", "a-password")
    expect contents(tab) == blank and not tab.screen().contains("Oak")
  })
}

// ## Whatever was done in the form

// Each thing that can be done in a question's fields. A number picks one of the rows or buttons.
type Step =
  | type_in(field: u8, entry: u8)
  | reword_option(u8)
  | add_option
  | remove_option(u8)
  | mark_fallback(u8)
  | press_shortcut(u8)

fn take_step(tab: BrowserTab, step: Step) {
  letters = tab.texts(css("form .letter"))
  match step {
    :type_in(field, entry) => {
      (label, entries) = pick(fields, field)
      tab.type(label, pick(entries, entry))
    }
    :reword_option(row) => tab.type("Option {pick(letters, row)}", "Trim {row}")
    :add_option => if letters.size < max_options { tab.click("Add an option") }
    :remove_option(row) => if letters.size > min_options {
      tab.click("Remove option {pick(letters, row)}")
    }
    :mark_fallback(row) => tab.click("Fallback: {pick(letters, row)}")
    :press_shortcut(button) => tab.click(pick(tab.texts(css(".suggestions button")), button))
  }
}

// Some of these couldn't be sent, as is usual in something half written.
const fields: List<(Text, List<Text>)> = [
  ("Question", ["Oak or ash?", ""]),
  ("Where (optional)", ["Tills", "x".repeat(81)]),
  ("What you found (optional)", ["A pipe\nand a cable", " "]),
  ("Deadline", ["2027-03-02T06:30", "2020-01-01T00:00"]),
  ("Hours to undo the fallback", ["2.5", "about 6", ""]),
]

fn pick<T: Copy + Owned>(choices: [T], number: u8) -> T { copy choices[Int(number) % choices.size] }

type Interruption = reload | link_and_back | link_and_address

fn interrupt(tab: BrowserTab, interruption: Interruption) {
  address = tab.address()
  if interruption is not :reload { tab.click("Rework") }
  match interruption {
    :reload => tab.reload()
    :link_and_back => tab.back()
    :link_and_address => tab.visit(address)
  }
}

test "a new question or an edit comes back as it was left, whatever had been done to it" (
  is_edit: Bool,
  sittings: [(Step, Step, Step, Interruption); 3],
) {
  set_time_limit(5m)
  play(() => {
    team = high_street()
    tab = team.fay.open_tab(if is_edit { "/questions/{team.ask()}/edit" } else { "/ask" })
    for (first, second, third, interruption) in sittings {
      for step in [first, second, third] { take_step(tab, step) }
      left = contents(tab)
      interrupt(tab, interruption)
      expect contents(tab) == left
    }
  })
}
