// What becomes of a question that has been typed, but not yet sent.
import test_tabs { BrowserTab, css }
import server/scenarios
import ../share/details { max_options, min_options }
import ./cast { high_street }
import ./desk
import ./main { play }

with scenarios, test_tabs

fn write_oak_or_ash(tab: BrowserTab) {
  tab.type("Store", "Quayside")
  tab.type("Question", "Oak or ash?")
  tab.type("Option A", "Oak")
  tab.type("Option B", "Ash")
  tab.click("Add an option")
  tab.type("Option C", "Elm")
  tab.click("Fallback: C")
  tab.click("Mon 10:00 PM")
  tab.type("Hours to undo the fallback", "6")
}

// What each of a question's fields holds, with a star on the fallback.
fn contents(tab: BrowserTab) -> List<Text> {
  values = [
    "Question",
    "Where (optional)",
    "What you found (optional)",
    "Deadline",
    "Hours to undo the fallback",
  ].map(label => tab.value(label))

  values + tab.texts(css("form .letter")).map(letter => {
    tab.value("Option {letter}") + if tab.is_checked("Fallback: {letter}") { "*" } else { "" }
  })
}

const blank: List<Text> = ["", "", "", "", "", "", ""]

const oak_or_ash: List<Text> = [
  "Oak or ash?", "", "", "2027-03-01T22:00", "6", "Oak", "Ash", "Elm*",
]

test "a half-written question is back after a reload, and goes once it's sent" {
  play(() => {
    quayside = high_street().at_quayside()
    tab = quayside.fay.open_tab("/ask")
    write_oak_or_ash(tab)
    tab.reload()
    expect contents(tab) == oak_or_ash and tab.value("Store") == quayside.shop_id

    tab.click("Send to the designer")
    expect tab.is_visible("Quayside · Q1") and tab.texts(css(".fallback .option-text")) == ["Elm"]
    expect tab.texts(css(".figure")) == ["Mon, Mar 1, 10:00 PM", "6 h"]
    expect quayside.dana.send(Server.desk.open_questions()).size == 1

    tab.click("Tonight")
    tab.click("Ask a question")
    expect contents(tab) == blank and not tab.screen().contains("Oak")
    tab.reload()
    expect contents(tab) == blank and not tab.screen().contains("Oak")
  })
}

// Each thing that can be done in a question's fields. A number picks one of the rows or buttons.
type Step =
  | type_in(field: u8, entry: u8)
  | reword_option(u8)
  | add_option
  | remove_option(u8)
  | mark_fallback(u8)
  | press_shortcut(u8)

fn take_step(tab: BrowserTab, step: Step) {
  letters = tab.texts(css("form .letter"))
  match step {
    :type_in(field, entry) => {
      (label, entries) = pick(fields, field)
      tab.type(label, pick(entries, entry))
    }
    :reword_option(row) => tab.type("Option {pick(letters, row)}", "Trim {row}")
    :add_option => if letters.size < max_options { tab.click("Add an option") }
    :remove_option(row) => if letters.size > min_options {
      tab.click("Remove option {pick(letters, row)}")
    }
    :mark_fallback(row) => tab.click("Fallback: {pick(letters, row)}")
    :press_shortcut(button) => tab.click(pick(tab.texts(css(".suggestions button")), button))
  }
}

// Some of these couldn't be sent, as is usual in something half written.
const fields: List<(Text, List<Text>)> = [
  ("Question", ["Oak or ash?", ""]),
  ("Where (optional)", ["Tills", "x".repeat(81)]),
  ("What you found (optional)", ["A pipe\nand a cable", " "]),
  ("Deadline", ["2027-03-02T06:30", "2020-01-01T00:00"]),
  ("Hours to undo the fallback", ["2.5", "about 6", ""]),
]

fn pick<T: Copy + Owned>(choices: [T], number: u8) -> T { copy choices[Int(number) % choices.size] }

type Interruption = reload | link_and_back | link_and_address

fn interrupt(tab: BrowserTab, interruption: Interruption) {
  address = tab.address()
  if interruption is not :reload { tab.click("Rework") }
  match interruption {
    :reload => tab.reload()
    :link_and_back => tab.back()
    :link_and_address => tab.visit(address)
  }
}

test "a new question or an edit comes back as it was left, whatever had been done to it" (
  is_edit: Bool,
  sittings: [(Step, Step, Step, Interruption); 3],
) {
  set_time_limit(5m)
  play(() => {
    team = high_street()
    tab = team.fay.open_tab(if is_edit { "/questions/{team.ask()}/edit" } else { "/ask" })
    for (first, second, third, interruption) in sittings {
      for step in [first, second, third] { take_step(tab, step) }
      left = contents(tab)
      interrupt(tab, interruption)
      expect contents(tab) == left
    }
  })
}
