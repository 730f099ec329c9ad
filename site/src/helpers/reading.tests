// Helpers that read the page back, and change nothing.
import test_tabs { BrowserTab, css }

// Such as "280 owed, 230 left, Over by 50".
pub fn score(tab: BrowserTab) -> Text {
  figures = tab.texts(css(".score dd"))
  "{figures[0]} owed, {figures[1]} left, {tab.texts(css(".balance dt"))[0]} {figures[2]}"
}

// Such as "3 Due 11:55", for each case in that part of the page.
pub fn rows(tab: BrowserTab, part: Str) -> List<Text> {
  numbers = tab.texts(css("{part} .case .case-number"))
  standings = tab.texts(css("{part} .case .standing"))
  List.filled_by(numbers.size, i => "{numbers[i]} {standings[i]}")
}

pub fn standing(tab: BrowserTab, number: Int) -> Text {
  tab.texts(css("#case-{number} .standing"))[0]
}

pub fn notes(tab: BrowserTab, number: Int) -> Text { tab.texts(css("#case-{number} .notes"))[0] }

// What a row has beside its Stroke, such as "Send away till 12:30".
pub fn offer(tab: BrowserTab, number: Int) -> Text { tab.texts(css("#case-{number} .place"))[0] }

// The strokes that are drawn beside a case, such as "2 spent, 3 unspent".
pub fn strokes(tab: BrowserTab, number: Int) -> Text {
  var parts = List<Text>()
  for kind in ["spent", "unspent", "short", "struck", "overrun"] {
    count = tab.count(css("#case-{number} .stroke.{kind}"))
    if count > 0 { parts.push("{count} {kind}") }
  }

  parts.join(", ")
}

pub fn last_tap(tab: BrowserTab) -> Text { tab.texts(css("#last-tap"))[0] }

pub fn clock(tab: BrowserTab) -> Text { tab.texts(css(".clock b"))[0] }

pub fn court_button(tab: BrowserTab) -> Text { tab.texts(css("button.court > *")).join(": ") }

pub fn has_dialog(tab: BrowserTab) -> Bool { tab.count(css("dialog")) > 0 }
