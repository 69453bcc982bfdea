// What becomes of a question that has been typed, but not yet sent.
import test_tabs { BrowserTab, css }
import server/scenarios
import ./cast { high_street }
import ./desk
import ./main { play }

with scenarios, test_tabs

fn write_oak_or_ash(tab: BrowserTab) {
  tab.type("Store", "Quayside")
  tab.type("Question", "Oak or ash?")
  tab.type("Option A", "Oak")
  tab.type("Option B", "Ash")
  tab.click("Add an option")
  tab.type("Option C", "Elm")
  tab.click("Fallback: C")
  tab.click("Mon 10:00 PM")
  tab.type("Hours to undo the fallback", "6")
}

// What each of a question's fields holds, with a star on the fallback.
fn contents(tab: BrowserTab) -> List<Text> {
  values = [
    "Question",
    "Where (optional)",
    "What you found (optional)",
    "Deadline",
    "Hours to undo the fallback",
  ].map(label => tab.value(label))

  values + tab.texts(css("form .letter")).map(letter => {
    tab.value("Option {letter}") + if tab.is_checked("Fallback: {letter}") { "*" } else { "" }
  })
}

const blank: List<Text> = ["", "", "", "", "", "", ""]

const oak_or_ash: List<Text> = [
  "Oak or ash?", "", "", "2027-03-01T22:00", "6", "Oak", "Ash", "Elm*",
]

test "a half-written question is back after a reload, and goes once it's sent" {
  play(() => {
    quayside = high_street().at_quayside()
    tab = quayside.fay.open_tab("/ask")
    write_oak_or_ash(tab)
    tab.reload()
    expect contents(tab) == oak_or_ash and tab.value("Store") == quayside.shop_id

    tab.click("Send to the designer")
    expect tab.is_visible("Quayside · Q1") and tab.texts(css(".fallback .option-text")) == ["Elm"]
    expect tab.texts(css(".figure")) == ["Mon, Mar 1, 10:00 PM", "6 h"]
    expect quayside.dana.send(Server.desk.open_questions()).size == 1

    tab.click("Tonight")
    tab.click("Ask a question")
    expect contents(tab) == blank and not tab.screen().contains("Oak")
    tab.reload()
    expect contents(tab) == blank and not tab.screen().contains("Oak")
  })
}
