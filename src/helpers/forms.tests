// The forms that more than one file's scenes fill in.
import test_tabs { BrowserTab, css }
import ./trim { Trim }

// ## Sending a question back

pub const note = "Note for the crew"
pub const own_option = "Your own option (optional)"
pub const more_time = "Ask for a later deadline (optional)"

// Has Dana fill in the form with her own option, and leaves it unsent.
pub fn write_steel(trim: Trim) -> BrowserTab {
  tab = trim.team.dana.open_tab("/questions/{trim.id}")
  tab.click("Send it back instead")
  tab.type(note, "Neither is fire rated")
  tab.type(own_option, "Painted steel")
  tab
}

pub fn press_send(tab: BrowserTab) { tab.click(css("button", text: "Send it back")) }

// ## Putting off a night

pub const back_when = "When will the crew be back?"
pub const tuesday_at_ten = "2027-03-02T22:00"
