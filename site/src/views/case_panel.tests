import test_tabs { css, open_tab }
import ../helpers/opening { own_list }
import ../helpers/reading { away, court_button, notes, rows, score, standing, strokes }
import ../helpers/steps { open_case, press_court_button, skip }

with test_tabs

test "strokes can be rubbed out, down to none" {
  tab = open_tab("/")
  open_case(tab, 10)
  tab.double_click("Rub out −5 min")
  expect tab.is_visible("Estimate: 0 min") and tab.is_disabled("Rub out −5 min")
  tab.click("Close")
  expect (notes(tab, 10), score(tab)) == ("No estimate", "270 owed, 230 left, Over by 40")
}

test "only the unspent strokes of a hearing can be rubbed out" {
  tab = open_tab("/")
  open_case(tab, 2)
  expect tab.is_visible("Estimate: 15 min")
  for _ in 0..3 { tab.click("Rub out −5 min") }

  expect tab.is_disabled("Rub out −5 min")
  tab.click("Close")
  expect (strokes(tab, 2), score(tab)) == ("2 spent", "265 owed, 230 left, Over by 35")
}

test "a party can be sent away until any quarter hour when the court is sitting" {
  tab = open_tab("/")
  open_case(tab, 3)
  expect tab.texts(css(".times button")).join(" ")
    == "11:45 12:00 12:15 12:30 12:45 14:00 14:15 14:30 14:45 15:00 15:15 15:30 15:45 16:00 16:15"
  tab.click("14:00")
  expect rows(tab, ".reached")[1..5] == ["4 Due 11:55", "5 Due 12:10", "7 Due 12:50", "3 Due 14:25"]
}

test "another time can be typed, but not one that has passed" {
  tab = open_tab("/")
  open_case(tab, 3)
  expect tab.is_disabled("Give this time")
  tab.type("Another time", "11:39")
  tab.click("Give this time")
  expect tab.is_visible("That time has already passed.")
  tab.type("Another time", "12:10")
  tab.click("Give this time")
  expect standing(tab, 3) == "Due 12:10" and away(tab) == "3 till 12:10"
  skip(tab, 30)
  expect notes(tab, 3) == "30 min · told 12:10" and away(tab) == "nobody"
}

test "a party is shown as due at the very minute that they were given" {
  tab = own_list([3])
  time = each("10:01", "11:34", "12:59", "14:07", "16:29")
  open_case(tab, 1)
  tab.type("Another time", time)
  tab.click("Give this time")
  expect (standing(tab, 1), away(tab)) == ("Due {time}", "1 till {time}")
  expect court_button(tab) == "Call No. 1: Not before {time}"
}

test "the time that a party was given outlasts being held, put off and put back" {
  tab = open_tab("/")
  for label in ["16:15", "Hold as not ready", "Put off to another day", "Put back on the list"] {
    open_case(tab, 3)
    tab.click(label)
  }

  expect standing(tab, 3) == "Due 16:20"
}

test "a party that's back early can be called once the clerk has told them so" {
  tab = open_tab("/")
  tab.click("Send away till 14:15, No. 7")
  press_court_button(tab, "End No. 2")
  open_case(tab, 7)
  expect tab.is_disabled("Call on party is away")
  tab.click("Ask them back now")
  open_case(tab, 7)
  tab.click("Call on now")
  expect rows(tab, ".reached")[..2] == ["7 On since 11:40", "3 Due 12:15"]
}

test "putting a case off can bring the day back within its hours" {
  tab = open_tab("/")
  open_case(tab, 9)
  tab.click("Put off to another day")
  expect (score(tab), strokes(tab, 9)) == ("225 owed, 230 left, To spare 5", "11 struck")
  expect rows(tab, ".not-reached").is_empty() and standing(tab, 11) == "Due 16:05"
}

test "a hearing that's held stops spending its strokes" {
  tab = open_tab("/")
  open_case(tab, 2)
  tab.click("Hold as not ready")
  skip(tab, 10)
  expect (score(tab), strokes(tab, 2)) == ("265 owed, 220 left, Over by 45", "2 spent, 3 unspent")
}

test "a case can be called out of turn, once the hearing before it has ended" {
  tab = open_tab("/")
  open_case(tab, 10)
  expect tab.is_disabled("Call on court is busy")
  tab.click("Close")
  for (number, label) in [(2, "End and strike off"), (10, "Call on now")] {
    open_case(tab, number)
    tab.click(label)
  }

  expect (standing(tab, 2), standing(tab, 10)) == ("Ended 11:40", "On since 11:40")
}

test "a party that isn't ready can be given a time too" {
  tab = open_tab("/")
  open_case(tab, 6)
  tab.click("14:00")
  expect (standing(tab, 6), notes(tab, 6)) == ("Not ready", "30 min · told 14:00")
}
