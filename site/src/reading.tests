// Helpers that work the page and read it back, for its tests.
import test_tabs { BrowserTab, css, open_tab, role }

// Such as "280 owed, 230 left, Over by 50".
pub fn score(tab: BrowserTab) -> Text {
  figures = tab.texts(css(".score dd"))
  "{figures[0]} owed, {figures[1]} left, {tab.texts(css(".balance dt"))[0]} {figures[2]}"
}

// Such as "3 Due 11:55", for each case in that part of the page.
pub fn rows(tab: BrowserTab, part: Str) -> List<Text> {
  numbers = tab.texts(css("{part} .case .case-number"))
  standings = tab.texts(css("{part} .case .standing"))
  List.filled_by(numbers.size, i => "{numbers[i]} {standings[i]}")
}

pub fn standing(tab: BrowserTab, number: Int) -> Text {
  tab.texts(css("#case-{number} .standing"))[0]
}

pub fn notes(tab: BrowserTab, number: Int) -> Text { tab.texts(css("#case-{number} .notes"))[0] }

// What a row has beside its Stroke, such as "Send away till 12:30".
pub fn offer(tab: BrowserTab, number: Int) -> Text { tab.texts(css("#case-{number} .place"))[0] }

// The strokes that are drawn beside a case, such as "2 spent, 3 unspent".
pub fn strokes(tab: BrowserTab, number: Int) -> Text {
  var parts = List<Text>()
  for kind in ["spent", "unspent", "short", "struck", "overrun"] {
    count = tab.count(css("#case-{number} .stroke.{kind}"))
    if count > 0 { parts.push("{count} {kind}") }
  }

  parts.join(", ")
}

pub fn last_tap(tab: BrowserTab) -> Text { tab.texts(css("#last-tap"))[0] }

pub fn clock(tab: BrowserTab) -> Text { tab.texts(css(".clock b"))[0] }

pub fn court_button(tab: BrowserTab) -> Text { tab.texts(css("button.court > *")).join(": ") }

pub fn press_court_button(tab: BrowserTab, label: Str) {
  tab.click(css("button.court b", text: label))
}

pub fn skip(tab: BrowserTab, minutes: Int) {
  for _ in 0..minutes / 5 { tab.click("Skip 5") }
}

pub fn open_case(tab: BrowserTab, number: Int) { tab.click(css("#case-{number} .heading")) }

pub fn change_case(tab: BrowserTab, number: Int, label: Str) {
  open_case(tab, number)
  tab.click(label)
}

pub fn put_on_call(tab: BrowserTab, number: Int, notice: Int) {
  change_case(tab, number, "{notice} min notice")
}

pub fn choose(tab: BrowserTab, item: Str) {
  tab.click("Menu")
  tab.click(role(:menuitem, item))
}

pub fn add_case(tab: BrowserTab, estimate: Int) {
  choose(tab, "Add a case")
  tab.type("Name", "R v Ash")
  for _ in 0..estimate { tab.click("Stroke +5 min") }

  tab.click("Add to the list")
  tab.click("Close")
}

// Types each of these times in its field of Sitting hours.
pub fn set_hours(tab: BrowserTab, times: [(Str, Str)]) {
  choose(tab, "Sitting hours")
  for (field, time) in times { tab.type(field, time) }

  tab.click("Set hours")
}

pub fn confirm(tab: BrowserTab, answer: Str) { tab.click(css("dialog button", text: answer)) }

// Opens the clerk's own list, with a case for each of these estimates.
pub fn own_list(estimates: [Int]) -> BrowserTab {
  tab = open_tab("/")
  choose(tab, "Go to my own list")
  tab.click("Add a case")
  for i, count in estimates {
    tab.type("Name", "Case {i + 1}")
    for _ in 0..count { tab.click("Stroke +5 min") }

    tab.click("Add to the list")
  }

  tab.click("Close")
  tab
}

// Leaves the tab as if another had taken these steps while it was frozen, and it hadn't heard.
pub fn miss(tab: BrowserTab, steps: fn()) {
  before = tab.stored(:unsent, "notebook")
  steps()
  after = tab.stored(:unsent, "notebook")
  tab.store(:unsent, "notebook", before)
  tab.store(:unsent, "notebook", after, is_heard: false)
}
