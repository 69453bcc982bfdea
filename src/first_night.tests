// The example in README.md, step by step, with one person playing every part in one tab.
import test_tabs { BrowserTab, css, open_tab }
import server/scenarios { becomes_true, checkpoint }
import ./account { sign_in_by_form }
import ./helpers/mailbox { mailed_code }
import ./main { play }

with scenarios, test_tabs

const people: List<(Text, Text)> = [("Fay", "Fitter"), ("Frank", "Foreman"), ("Dana", "Designer")]

fn switch_to(tab: BrowserTab, name: Str) {
  tab.click("Sign out")
  sign_in_by_form(tab, name, "a-password")
}

test "an empty server gets to six hours of rework, as README.md says" {
  play(() => {
    (tab, since) = (open_tab("/"), checkpoint())
    sign_in_by_form(tab, "admin", "a-password")
    tab.click("People")
    for (name, role) in people {
      tab.type("Their name", name)
      tab.type("Their email", "{name.lower_ascii()}@example.com")
      tab.type("Their role", role)
      tab.click("Invite")
    }

    tab.click("Stores")
    tab.click("Add a store")
    tab.type("Name", "High Street")
    for (name, _) in people {
      tab.type("Team", name)
      tab.click(css("[role=option]"))
    }

    tab.click("Save")
    tab.click("Sign out")
    for (name, _) in people {
      tab.visit("/reset#{mailed_code(name, since)}")
      tab.type("Password", "a-password")
      tab.click("Set password")
    }

    tab.click("Sign in with it")
    sign_in_by_form(tab, "fay", "a-password")
    tab.click("Ask a question")
    tab.type("Question", "A pipe is in the way")
    tab.type("Option A", "Shift the bay")
    tab.type("Option B", "Notch the panel")
    tab.click("Fallback: A")
    tab.type("Hours to undo the fallback", "6")
    tab.type("Deadline", "2027-03-01T09:02")
    tab.click("Send to the designer")

    switch_to(tab, "frank")
    expect becomes_true(3m, () => tab.is_visible("Deadline passed"))
    tab.click("Go ahead with the fallback")
    tab.click("Record as built")

    switch_to(tab, "dana")
    tab.click("A pipe is in the way")
    tab.click("Notch the panel")
    tab.click("Send answer")
    tab.click("Rework")
    expect tab.texts(css(".stats dd"))[..2] == ["6 h", "from 1 late answer"]
  })
}
