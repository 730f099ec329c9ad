// Her own list, its clock and the change of day. A test starts just after 09:00 UTC on March 1.
import test_tabs { BrowserTab, css, open_tab, role, wait }
import ./helpers/opening { open_in_time_zone, own_list, reopen_after }
import ./helpers/reading { clock, court_button, last_tap, rows, score, standing, strokes }
import ./helpers/steps { carry_over, choose, confirm, open_case, press_court_button, skip }

with test_tabs

test "the clerk's own list follows the real clock" {
  tab = own_list([4, 2])
  expect (clock(tab), score(tab)) == ("09:00", "30 owed, 330 left, To spare 300")
  expect court_button(tab) == "Call No. 1: Not before 10:00"
  wait(1h + 1s)
  press_court_button(tab, "Call No. 1")
  expect standing(tab, 1) == "On since 10:00"
  reopened = reopen_after(tab, 12m)
  expect (clock(reopened), score(reopened)) == ("10:12", "20 owed, 318 left, To spare 298")
}

test "Undo doesn't rewind the real clock" {
  tab = reopen_after(own_list([6]), 1h)
  for label in ["Call No. 1", "End No. 1"] { press_court_button(tab, label) }

  wait(5m + 1s)
  tab.click("Undo")
  expect (clock(tab), strokes(tab, 1)) == ("10:05", "1 spent, 5 unspent")
}

test "Call waits for the court to sit, in the morning and after lunch" {
  tab = reopen_after(own_list([6]), each(59m, 4h + 59m))
  expect tab.is_disabled(css("button.court"))
  wait(61s)
  expect tab.is_enabled(css("button.court"))
}

test "a tap is timed by the phone's clock, even if the page hasn't ticked yet" {
  tab = reopen_after(own_list([3]), 59.5s)
  wait(0.7s)
  expect clock(tab) == "09:00"
  tab.click("Stroke +5 min, No. 1")
  choose(tab, "Record of taps")
  expect tab.texts(css("dialog .record li")) == ["09:01 No. 1 stroke added", "09:00 Case 1 added"]
}

// No. 1's panel is open, and its party is away. It's 09:01, but the page still says 09:00.
fn panel_as_the_minute_turns() -> BrowserTab {
  first = own_list([3])
  open_case(first, 1)
  first.click("15:00")
  tab = reopen_after(first, 59.5s)
  open_case(tab, 1)
  wait(0.7s)
  expect clock(tab) == "09:00"
  tab
}

test "a party can be asked back now, even if the page hasn't ticked yet" {
  tab = panel_as_the_minute_turns()
  tab.click("Ask them back now")
  expect (last_tap(tab), standing(tab, 1)) == ("No. 1 told 09:01", "Due 10:00")
}

test "nothing that a case's panel offers is refused because the minute has turned" {
  tab = panel_as_the_minute_turns()
  tab.click(
    each(
      "Stroke +5 min",
      "Rub out −5 min",
      "10:00",
      "Ask them back now",
      "Hold as not ready",
      "Put off to another day",
    )
  )

  expect tab.texts(css(".record b")) == ["09:01", "09:00", "09:00"]
}

test "the clock is in the phone's own time zone" {
  tab = open_in_time_zone("Asia/Kolkata")
  choose(tab, "Go to my own list")
  expect (clock(tab), score(tab)) == ("14:30", "0 owed, 120 left, To spare 120")
}

test "a reload keeps the taps, the clock and Undo" {
  tab = open_tab("/")
  tab.click("Stroke +5 min, No. 3")
  skip(tab, 5)
  tab.reload()
  expect (clock(tab), strokes(tab, 3)) == ("11:45", "7 unspent")
  tab.click("Undo")
  expect (clock(tab), strokes(tab, 3)) == ("11:45", "6 unspent")
}

test "starting one list again asks first, and leaves the other alone" {
  tab = own_list([2])
  choose(tab, "Start again")
  tab.click("Cancel")
  choose(tab, "Go to the practice list")
  tab.click("Stroke +5 min, No. 3")
  skip(tab, 5)
  choose(tab, "Start again")
  tab.click(role(:button, "Start again"))
  expect (clock(tab), last_tap(tab)) == ("11:40", "Nothing to take back")
  choose(tab, "Go to my own list")
  expect strokes(tab, 1) == "2 unspent"
  choose(tab, "Start again")
  tab.click(role(:button, "Start again"))
  expect tab.is_visible("Nothing is listed yet")
}

test "changing hands, practicing and looking through the menu leave her own list as it was" {
  tab = own_list([2, 4])
  tab.click("Send away till 09:45, No. 1")
  untouched = tab.screen()
  for item in ["Use my left hand", "Go to the practice list", "Hide the drill"] {
    choose(tab, item)
  }

  for label in ["Stroke +5 min, No. 3", "Skip 5", "Undo"] { tab.click(label) }
  for item in ["Go to my own list", "Use my right hand"] { choose(tab, item) }
  for item in [
    "Add a case", "Change the order", "Sitting hours", "Record of taps", "Instructions",
  ] {
    choose(tab, item)
    tab.click("Close")
  }

  tab.reload()
  expect tab.screen() == untouched
}

test "the next morning, unheard cases carry over without yesterday's times" {
  yesterday = own_list([1, 3])
  for (number, label) in [(1, "Put off to another day"), (2, "15:00")] {
    open_case(yesterday, number)
    yesterday.click(label)
  }

  tab = reopen_after(yesterday, 24h)
  expect tab.is_visible("This is the list for Mar 1") and standing(tab, 2) == "Not reached"
  carry_over(tab, cases: 1)
  expect rows(tab, ".case-list") == ["1 Due 10:00"] and tab.texts(css(".title b")) == ["Case 2"]
  expect score(tab) == "15 owed, 330 left, To spare 315" and tab.is_visible("Mar 2")
}

test "the list stops if the phone's date goes back" {
  own_list([3]).close()
  tab = open_in_time_zone("Pacific/Honolulu")
  expect tab.is_visible("This is the list for Mar 1")
  expect (clock(tab), score(tab)) == ("23:59", "15 owed, 0 left, Over by 15")
}

test "the list stops at midnight on a page that's left open" {
  tab = reopen_after(own_list([3]), 14h + 58m)
  expect clock(tab) == "23:58" and not tab.is_visible("This is the list for Mar 1")
  wait(3m)
  expect clock(tab) == "23:59" and tab.is_visible("This is the list for Mar 1")
}

test "an empty list moves to the new day by itself" {
  tab = reopen_after(own_list([]), 24h)
  expect tab.is_visible("Nothing is listed yet") and tab.is_visible("Mar 2")
}

test "a case can be added just as an empty list moves to the new day" {
  yesterday = own_list([])
  for label in ["Change hours", "Set hours"] { yesterday.click(label) }

  tab = reopen_after(yesterday, 14h + 59m + 59.5s)
  tab.click("Add a case")
  tab.type("Name", "R v Ash")
  wait(0.7s)
  expect clock(tab) == "23:59"
  tab.click("Add to the list")
  expect (clock(tab), last_tap(tab)) == ("00:00", "R v Ash added")
}

test "a new day can start empty, and keeps the court's hours" {
  yesterday = own_list([3])
  choose(yesterday, "Sitting hours")
  yesterday.type("Court rises", "16:00")
  yesterday.click("Set hours")
  tab = reopen_after(yesterday, 24h)
  tab.click("Start today empty")
  confirm(tab, "Start empty")
  expect score(tab) == "0 owed, 300 left, To spare 300" and tab.is_disabled("Undo")
}

test "moving to another date asks first, so a slip doesn't lose the times that were given" {
  first = own_list([3])
  open_case(first, 1)
  first.click("15:00")
  first.close()
  tab = open_in_time_zone("Pacific/Honolulu")
  tab.click(each("Start today empty", "Carry over 1 case"))
  tab.press("escape")
  expect tab.is_visible("This is the list for Mar 1") and last_tap(tab) == "No. 1 told 15:00"
}
