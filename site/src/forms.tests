// Saving a form never takes back a change that the form didn't show.
import test_tabs { BrowserTab, open_tab }
import ./helpers/reading { has_dialog, last_tap, list_has_changed, record, score, strokes, title }
import ./helpers/saves { miss }
import ./helpers/steps { change_case, choose, set_hours }

with test_tabs

fn rename(tab: BrowserTab, number: Int, field: Str, text: Str) {
  change_case(tab, number, "Rename")
  tab.type(field, text)
  tab.click("Save")
}

test "Set hours is refused if another tab has changed the hours, and works when it's opened again" {
  (tab, other) = (open_tab("/"), open_tab("/"))
  choose(tab, "Sitting hours")
  set_hours(other, [("Lunch ends", "14:30")])
  tab.type("Court rises", "17:00")
  tab.click("Set hours")
  for either in [tab, other] { expect score(either) == "280 owed, 200 left, Over by 80" }

  expect tab.is_visible(list_has_changed) and not has_dialog(tab)
  set_hours(tab, [("Court rises", "17:00")])
  for either in [tab, other] { expect score(either) == "280 owed, 230 left, Over by 50" }
}

test "Rename is refused if another tab has renamed that case" {
  (tab, other) = (open_tab("/"), open_tab("/"))
  change_case(tab, 3, "Rename")
  rename(other, 3, "Name", "R v Marchant")
  tab.type("Matter", "Bail")
  tab.click("Save")
  expect title(tab, 3) == ["R v Marchant", "Sentence"]
  expect tab.is_visible(list_has_changed) and not has_dialog(tab)
}

test "Rename isn't stopped by a stroke on that case, or by renaming another" {
  (tab, other) = (open_tab("/"), open_tab("/"))
  change_case(tab, 3, "Rename")
  other.click("Stroke +5 min, No. 3")
  rename(other, 4, "Name", "R v Dunne")
  tab.type("Matter", "Bail")
  tab.click("Save")
  expect (title(tab, 3), strokes(tab, 3)) == (["R v Marchetti", "Bail"], "7 unspent")
  expect title(tab, 4)[0] == "R v Dunne"
}

// Each field of the two forms, with something new to put in it.
table Field    | label: Str     | text: Str | is_hours: Bool {
  opens        | "Court sits"   | "09:30"   | true
  rises        | "Court rises"  | "17:00"   | true
  lunch_starts | "Lunch starts" | "12:45"   | true
  lunch_ends   | "Lunch ends"   | "14:30"   | true
  case_name    | "Name"         | "R v Ash" | false
  matter       | "Matter"       | "Bail"    | false
}

fn open_form(tab: BrowserTab, field: Field) {
  if field.is_hours { choose(tab, "Sitting hours") } else { change_case(tab, 3, "Rename") }
}

fn save_form(tab: BrowserTab, field: Field) {
  tab.type(field.label, field.text)
  tab.click(if field.is_hours { "Set hours" } else { "Save" })
}

test "whichever field another tab changes, that change stands, and only its own form is refused" {
  set_time_limit(120s)
  (theirs, hers) = (Field.all[each(0..Field.all.size)], each(Field.rises, Field.matter))
  (tab, other) = (open_tab("/"), open_tab("/"))
  open_form(tab, hers)
  open_form(other, theirs)
  if each(false, true) {
    miss(tab, () => save_form(other, theirs))
  } else {
    save_form(other, theirs)
  }

  save_form(tab, hers)
  is_refused = theirs.is_hours == hers.is_hours
  expect tab.is_visible(list_has_changed) == is_refused and not has_dialog(tab)
  expect record(tab).size == if is_refused { 1 } else { 2 }
  open_form(tab, theirs)
  expect tab.value(theirs.label) == theirs.text
}

test "a change that has been put back doesn't stop a form" {
  (tab, other) = (open_tab("/"), open_tab("/"))
  choose(tab, "Sitting hours")
  set_hours(other, [("Lunch ends", "14:30")])
  if each(false, true) { other.click("Undo") } else { set_hours(other, [("Lunch ends", "14:00")]) }
  save_form(tab, :rises)
  expect last_tap(tab) == "Hours set, rising at 17:00"
}
