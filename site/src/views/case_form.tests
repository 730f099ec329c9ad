import test_tabs { BrowserTab, css, open_tab }
import ../helpers/reading { notes, rows, score, strokes, title }
import ../helpers/steps { choose, open_case }

with test_tabs

test "cases are added one after another, at the end of the list" {
  tab = open_tab("/")
  choose(tab, "Add a case")
  tab.type("Name", " R v Ash ")
  tab.type("Matter", "Warrant")
  tab.double_click("Stroke +5 min")
  tab.click("Add to the list")
  expect tab.is_visible("R v Ash is No. 12 on the list.") and tab.is_disabled("Add to the list")
  tab.type("Name", "R v Birch")
  tab.press_in("Name", "enter")
  tab.click("Close")
  expect rows(tab, ".not-reached")[2..] == ["12 Not reached", "13 Not reached"]
  expect title(tab, 12) == ["R v Ash", "Warrant"]
  expect (notes(tab, 13), score(tab)) == ("No estimate", "290 owed, 230 left, Over by 60")
}

test "a form with no name, or one that's abandoned, adds nothing" {
  tab = open_tab("/")
  choose(tab, "Add a case")
  tab.type("Name", "  ")
  tab.press_in("Name", "enter")
  tab.type("Name", "R v Ash")
  tab.press("escape")
  expect tab.is_disabled("Undo") and tab.count(css(".case")) == 11
}

test "a stray tap outside the form doesn't lose the case that's being entered" {
  tab = open_tab("/")
  choose(tab, "Add a case")
  tab.type("Name", "R v Ash")
  tap_outside(tab)
  choose(tab, "Add a case")
  expect tab.value("Name") == "R v Ash"
}

test "however the form is closed, all of the new case is there when it's opened again" {
  tab = open_tab("/")
  choose(tab, "Add a case")
  tab.type("Name", "R v Ash")
  tab.type("Matter", "Warrant")
  tab.click("Stroke +5 min")
  match each("outside", "escape", "button", "another tab") {
    "outside" => tap_outside(tab)
    "escape" => tab.press("escape")
    "button" => tab.click("Close")
    else => choose(open_tab("/"), "Go to my own list")
  }

  choose(tab, "Add a case")
  expect (tab.value("Name"), tab.value("Matter")) == ("R v Ash", "Warrant")
  expect tab.is_visible("Estimate: 5 min")
}

fn tap_outside(tab: BrowserTab) {
  tab.point_at(css("dialog"), 20.0, -20.0)
  tab.pointer_down()
  tab.pointer_up()
}

test "a case can be renamed" {
  tab = open_tab("/")
  open_case(tab, 3)
  tab.click("Rename")
  tab.type("Name", "R v Marchetta")
  tab.click("Save")
  expect title(tab, 3) == ["R v Marchetta", "Sentence"]
}

test "renaming the hearing that's on leaves its strokes and the score alone" {
  tab = open_tab("/")
  open_case(tab, 2)
  tab.click("Rename")
  tab.type("Matter", "Bail variation")
  tab.click("Save")
  expect title(tab, 2) == ["R v Okonedo", "Bail variation"]
  expect (strokes(tab, 2), score(tab)) == ("2 spent, 3 unspent", "280 owed, 230 left, Over by 50")
}

test "a stroke can be rubbed out before the case is added" {
  tab = open_tab("/")
  choose(tab, "Add a case")
  tab.type("Name", "R v Ash")
  for label in ["Stroke +5 min", "Stroke +5 min", "Rub out −5 min", "Add to the list", "Close"] {
    tab.click(label)
  }

  expect strokes(tab, 12) == "1 unspent"
}
