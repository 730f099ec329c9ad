// Helpers that read the page back, and change nothing.
import test_tabs { BrowserTab, css }

pub const list_has_changed = "The list has changed in another tab, so nothing was done. Look again."

// Such as "280 owed, 230 left, Over by 50".
pub fn score(tab: BrowserTab) -> Text {
  figures = tab.texts(css(".score dd"))
  "{figures[0]} owed, {figures[1]} left, {tab.texts(css(".balance dt"))[0]} {figures[2]}"
}

// Such as "3 Due 11:55", for each case in that part of the page.
pub fn rows(tab: BrowserTab, part: Str) -> List<Text> {
  numbers = tab.texts(css("{part} .case .case-number"))
  standings = tab.texts(css("{part} .case .standing"))
  List.filled_by(numbers.size, i => "{numbers[i]} {standings[i]}")
}

// A case's name and its matter.
pub fn title(tab: BrowserTab, number: Int) -> List<Text> {
  tab.texts(css("#case-{number} .title > *"))
}

pub fn standing(tab: BrowserTab, number: Int) -> Text {
  tab.texts(css("#case-{number} .standing"))[0]
}

pub fn notes(tab: BrowserTab, number: Int) -> Text { tab.texts(css("#case-{number} .notes"))[0] }

// What a row has beside its Stroke, such as "Send away till 12:30".
pub fn offer(tab: BrowserTab, number: Int) -> Text { tab.texts(css("#case-{number} .place"))[0] }

// The rows that are stamped as away, such as "7, 8 till 14:00; 9 till 15:00", or else "nobody".
pub fn away(tab: BrowserTab) -> Text {
  stamps = tab.texts(css(".stamp"))
  if stamps.is_empty() { return "nobody" }
  var numbers_by_stamp = Map<Text, List<Text>>()
  for i, number in tab.texts(css(".case:has(.stamp) .case-number")) {
    numbers_by_stamp.get_or_insert(stamps[i], []).push(number)
  }

  numbers_by_stamp.map((stamp, numbers) => stamp.replace("Away", numbers.join(", "))).join("; ")
}

// The strokes that are drawn beside a case, such as "2 spent, 3 unspent".
pub fn strokes(tab: BrowserTab, number: Int) -> Text {
  var parts = List<Text>()
  for kind in ["spent", "unspent", "short", "struck", "overrun"] {
    count = tab.count(css("#case-{number} .stroke.{kind}"))
    if count > 0 { parts.push("{count} {kind}") }
  }

  parts.join(", ")
}

pub fn reminder(tab: BrowserTab) -> Text? { tab.texts(css(".reminder")).first() }

// The lines of the record that's showing, latest first. A wide screen has it beside the list.
pub fn record(tab: BrowserTab) -> List<Text> { tab.texts(css(".record li")) }

// The four times that a new day shows above its list.
pub fn hours_shown(tab: BrowserTab) -> List<Text> { tab.texts(css(".kept-hours span")) }

pub fn last_tap(tab: BrowserTab) -> Text { tab.texts(css("#last-tap"))[0] }

pub fn clock(tab: BrowserTab) -> Text { tab.texts(css(".clock b"))[0] }

pub fn court_button(tab: BrowserTab) -> Text { tab.texts(css("button.court > *")).join(": ") }

pub fn has_dialog(tab: BrowserTab) -> Bool { tab.count(css("dialog")) > 0 }
