// Helpers that work the page through its controls.
import test_tabs { BrowserTab, css, role }

pub fn press_court_button(tab: BrowserTab, label: Str) {
  tab.click(css("button.court b", text: label))
}

pub fn skip(tab: BrowserTab, minutes: Int) {
  for _ in 0..minutes / 5 { tab.click("Skip 5") }
}

pub fn open_case(tab: BrowserTab, number: Int) { tab.click(css("#case-{number} .heading")) }

pub fn change_case(tab: BrowserTab, number: Int, label: Str) {
  open_case(tab, number)
  tab.click(label)
}

pub fn put_on_call(tab: BrowserTab, number: Int, notice: Int) {
  change_case(tab, number, "{notice} min notice")
}

pub fn choose(tab: BrowserTab, item: Str) {
  tab.click("Menu")
  tab.click(role(:menuitem, item))
}

pub fn add_case(tab: BrowserTab, estimate: Int) {
  choose(tab, "Add a case")
  tab.type("Name", "R v Ash")
  for _ in 0..estimate { tab.click("Stroke +5 min") }

  tab.click("Add to the list")
  tab.click("Close")
}

// Types each of these times in its field of Sitting hours.
pub fn set_hours(tab: BrowserTab, times: [(Str, Str)]) {
  choose(tab, "Sitting hours")
  for (field, time) in times { tab.type(field, time) }

  tab.click("Set hours")
}

pub fn confirm(tab: BrowserTab, answer: Str) { tab.click(css("dialog button", text: answer)) }

// Goes to the clerk's own list, and adds a case for each of these estimates.
pub fn start_own_list(tab: BrowserTab, estimates: [Int]) {
  choose(tab, "Go to my own list")
  tab.click("Add a case")
  for i, count in estimates {
    tab.type("Name", "Case {i + 1}")
    for _ in 0..count { tab.click("Stroke +5 min") }

    tab.click("Add to the list")
  }

  tab.click("Close")
}

pub fn carry_over(tab: BrowserTab, cases: Int) {
  tab.click("Carry over {cases.with_noun("case", "cases")}")
  confirm(tab, "Carry over")
}
