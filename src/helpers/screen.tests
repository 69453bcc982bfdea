// Reads back what a tab shows.
import test_tabs { BrowserTab, css }
import server/scenarios { wait }

// How often some words are on the screen, which includes any notice.
pub fn times_said(tab: BrowserTab, words: Str) -> Int {
  tab.screen().split_text(words).list().size - 1
}

// Each step of the history that the page shows, with its time and all of its detail.
pub fn history_in(tab: BrowserTab) -> List<Text> { tab.texts(css(".history > li")) }

// A dialog's heading and paragraphs.
pub fn told(tab: BrowserTab) -> List<Text> { tab.texts(css("dialog :is(h2, p)")) }

// Searches a table for each label that its rows show, and returns those that don't find their row.
// `labels` is a selector for them within a row.
pub fn unfindable_labels(tab: BrowserTab, labels: Str) -> List<Text> {
  var searches = List<(Text, Text)>()
  for position, title in tab.texts(css("tbody a")) {
    for text in tab.texts(css("tbody tr:nth-child({position + 1}) :is({labels})")) {
      for label in text.split_text(" · ") { searches.push((Text(label), copy title)) }
    }
  }

  expect not searches.is_empty()
  var missed = List<Text>()
  for (label, title) in searches {
    tab.type(css("input[type=search]"), label)
    wait(1s)
    if not tab.texts(css("tbody a")).has(title) { missed.push(label) }
  }

  missed
}
