// The forms that add a case, rename one and set the hours: first in one tab, and then while another
// tab changes the list behind them.
import test_tabs { BrowserTab, css, open_tab }
import ./helpers/opening { open_phone, own_list }
import ./helpers/reading {
  has_dialog, last_tap, list_has_changed, notes, record, rows, score, standing, strokes, title,
}
import ./helpers/saves { miss }
import ./helpers/steps { change_case, choose, open_case, set_hours }

with test_tabs

test "cases are added one after another, at the end of the list" {
  tab = open_tab("/")
  choose(tab, "Add a case")
  tab.type("Name", " R v Ash ")
  tab.type("Matter", "Warrant")
  tab.double_click("Stroke +5 min")
  tab.click("Add to the list")
  expect tab.is_visible("R v Ash is No. 12 on the list.") and tab.is_disabled("Add to the list")
  tab.type("Name", "R v Birch")
  tab.press_in("Name", "enter")
  tab.click("Close")
  expect rows(tab, ".not-reached")[2..] == ["12 Not reached", "13 Not reached"]
  expect title(tab, 12) == ["R v Ash", "Warrant"]
  expect (notes(tab, 13), score(tab)) == ("No estimate", "290 owed, 230 left, Over by 60")
}

test "a form with no name, or one that's abandoned, adds nothing" {
  tab = open_tab("/")
  choose(tab, "Add a case")
  tab.type("Name", "  ")
  tab.press_in("Name", "enter")
  tab.type("Name", "R v Ash")
  tab.press("escape")
  expect tab.is_disabled("Undo") and tab.count(css(".case")) == 11
}

test "a stray tap outside the form doesn't lose the case that's being entered" {
  tab = open_tab("/")
  choose(tab, "Add a case")
  tab.type("Name", "R v Ash")
  tap_outside(tab)
  choose(tab, "Add a case")
  expect tab.value("Name") == "R v Ash"
}

test "however the form is closed, all of the new case is there when it's opened again" {
  tab = open_tab("/")
  choose(tab, "Add a case")
  tab.type("Name", "R v Ash")
  tab.type("Matter", "Warrant")
  tab.click("Stroke +5 min")
  match each("outside", "escape", "button", "another tab") {
    "outside" => tap_outside(tab)
    "escape" => tab.press("escape")
    "button" => tab.click("Close")
    else => choose(open_tab("/"), "Go to my own list")
  }

  choose(tab, "Add a case")
  expect (tab.value("Name"), tab.value("Matter")) == ("R v Ash", "Warrant")
  expect tab.is_visible("Estimate: 5 min")
}

fn tap_outside(tab: BrowserTab) {
  tab.point_at(css("dialog"), 20.0, -20.0)
  tab.pointer_down()
  tab.pointer_up()
}

test "a case can be renamed" {
  tab = open_tab("/")
  open_case(tab, 3)
  tab.click("Rename")
  tab.type("Name", "R v Marchetta")
  tab.click("Save")
  expect title(tab, 3) == ["R v Marchetta", "Sentence"]
}

test "renaming the hearing that's on leaves its strokes and the score alone" {
  tab = open_tab("/")
  open_case(tab, 2)
  tab.click("Rename")
  tab.type("Matter", "Bail variation")
  tab.click("Save")
  expect title(tab, 2) == ["R v Okonedo", "Bail variation"]
  expect (strokes(tab, 2), score(tab)) == ("2 spent, 3 unspent", "280 owed, 230 left, Over by 50")
}

test "a stroke can be rubbed out before the case is added" {
  tab = open_tab("/")
  choose(tab, "Add a case")
  tab.type("Name", "R v Ash")
  for label in ["Stroke +5 min", "Stroke +5 min", "Rub out −5 min", "Add to the list", "Close"] {
    tab.click(label)
  }

  expect strokes(tab, 12) == "1 unspent"
}

test "lunch can be moved, and stays there when another of the times is changed" {
  tab = open_tab("/")
  for (field, entry) in [
    ("Lunch starts", "12:40"), ("Court rises", "16:00"), ("Lunch ends", "13:40"),
    ("Court sits", "09:30"),
  ] {
    choose(tab, "Sitting hours")
    tab.type(field, entry)
    tab.click("Set hours")
  }

  expect (score(tab), standing(tab, 5)) == ("280 owed, 200 left, Over by 80", "Due 13:40")
  expect tab.texts(css("#case-4 + .gap")) == ["Lunch, 12:40 to 13:40"]
  choose(tab, "Sitting hours")
  expect tab.value("Court sits") == "09:30"
}

test "hours that are missing or out of order can't be set" {
  tab = open_tab("/")
  for (field, entry) in [("Court rises", "10:00"), ("Lunch ends", "12:59"), ("Court sits", "")] {
    choose(tab, "Sitting hours")
    tab.type(field, entry)
    expect tab.is_disabled("Set hours")
    tab.click("Close")
  }
}

fn rename(tab: BrowserTab, number: Int, field: Str, text: Str) {
  change_case(tab, number, "Rename")
  tab.type(field, text)
  tab.click("Save")
}

test "a form stays open while another tab adds taps and moves the clock" {
  (tab, other) = (open_tab("/"), open_tab("/"))
  open_case(tab, 3)
  tab.click("Rename")
  tab.type("Name", "R v Ash")
  for label in ["Stroke +5 min, No. 3", "Skip 5"] { other.click(label) }

  tab.click("Save")
  expect (tab.texts(css("#case-3 .title b")), strokes(tab, 3)) == (["R v Ash"], "7 unspent")
}

test "a form closes if another tab undoes a tap from before it opened" {
  (tab, other) = (open_phone(), open_phone())
  tab.click("Stroke +5 min, No. 3")
  choose(tab, "Sitting hours")
  tab.type("Court rises", "17:00")
  other.click("Undo")
  expect not has_dialog(tab) and last_tap(tab) == "Nothing to take back"
  expect score(tab) == "280 owed, 230 left, Over by 50"
}

test "a form that was opened on the practice list can't rename a real case" {
  tab = own_list([1, 1, 1])
  choose(tab, "Go to the practice list")
  open_case(tab, 3)
  tab.click("Rename")
  expect tab.is_visible("Save")
  choose(open_tab("/"), "Go to my own list")
  expect not tab.is_visible("Save")
}

test "Set hours is refused if another tab has changed the hours, and works when it's opened again" {
  (tab, other) = (open_tab("/"), open_tab("/"))
  choose(tab, "Sitting hours")
  set_hours(other, [("Lunch ends", "14:30")])
  tab.type("Court rises", "17:00")
  tab.click("Set hours")
  for either in [tab, other] { expect score(either) == "280 owed, 200 left, Over by 80" }

  expect tab.is_visible(list_has_changed) and not has_dialog(tab)
  set_hours(tab, [("Court rises", "17:00")])
  for either in [tab, other] { expect score(either) == "280 owed, 230 left, Over by 50" }
}

test "Rename is refused if another tab has renamed that case" {
  (tab, other) = (open_tab("/"), open_tab("/"))
  change_case(tab, 3, "Rename")
  rename(other, 3, "Name", "R v Marchant")
  tab.type("Matter", "Bail")
  tab.click("Save")
  expect title(tab, 3) == ["R v Marchant", "Sentence"]
  expect tab.is_visible(list_has_changed) and not has_dialog(tab)
}

test "Rename isn't stopped by a stroke on that case, or by renaming another" {
  (tab, other) = (open_tab("/"), open_tab("/"))
  change_case(tab, 3, "Rename")
  other.click("Stroke +5 min, No. 3")
  rename(other, 4, "Name", "R v Dunne")
  tab.type("Matter", "Bail")
  tab.click("Save")
  expect (title(tab, 3), strokes(tab, 3)) == (["R v Marchetti", "Bail"], "7 unspent")
  expect title(tab, 4)[0] == "R v Dunne"
}

// Each field of the two forms, with something new to put in it.
table Field    | label: Str     | text: Str | is_hours: Bool {
  opens        | "Court sits"   | "09:30"   | true
  rises        | "Court rises"  | "17:00"   | true
  lunch_starts | "Lunch starts" | "12:45"   | true
  lunch_ends   | "Lunch ends"   | "14:30"   | true
  case_name    | "Name"         | "R v Ash" | false
  matter       | "Matter"       | "Bail"    | false
}

fn open_form(tab: BrowserTab, field: Field) {
  if field.is_hours { choose(tab, "Sitting hours") } else { change_case(tab, 3, "Rename") }
}

fn save_form(tab: BrowserTab, field: Field) {
  tab.type(field.label, field.text)
  tab.click(if field.is_hours { "Set hours" } else { "Save" })
}

test "whichever field another tab changes, that change stands, and only its own form is refused" {
  set_time_limit(120s)
  (theirs, hers) = (Field.all[each(0..Field.all.size)], each(Field.rises, Field.matter))
  (tab, other) = (open_tab("/"), open_tab("/"))
  open_form(tab, hers)
  open_form(other, theirs)
  if each(false, true) {
    miss(tab, () => save_form(other, theirs))
  } else {
    save_form(other, theirs)
  }

  save_form(tab, hers)
  is_refused = theirs.is_hours == hers.is_hours
  expect tab.is_visible(list_has_changed) == is_refused and not has_dialog(tab)
  expect record(tab).size == if is_refused { 1 } else { 2 }
  open_form(tab, theirs)
  expect tab.value(theirs.label) == theirs.text
}

test "a change that has been put back doesn't stop a form" {
  (tab, other) = (open_tab("/"), open_tab("/"))
  choose(tab, "Sitting hours")
  set_hours(other, [("Lunch ends", "14:30")])
  if each(false, true) { other.click("Undo") } else { set_hours(other, [("Lunch ends", "14:00")]) }
  save_form(tab, :rises)
  expect last_tap(tab) == "Hours set, rising at 17:00"
}
