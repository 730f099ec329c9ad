import test_tabs { BrowserTab, css, open_tab }
import ../helpers/opening { open_phone }
import ../helpers/reading { last_tap, standing }
import ../helpers/steps { choose, open_case, press_court_button, put_on_call, skip }

with test_tabs

fn instruction(tab: BrowserTab) -> Text { tab.texts(css(".drill b")).join(" ") }

test "doing what the drill says gets to its end" {
  tab = open_tab("/")
  expect instruction(tab) == "1/7 Tap Stroke beside it twice."
  tab.double_click("Stroke +5 min, No. 3")
  expect instruction(tab) == "2/7 Tap Send away beside it."
  tab.click("Send away till 12:30, No. 4")
  skip(tab, 15)
  expect instruction(tab) == "3/7 Run or skip the clock until it overruns."
  skip(tab, 5)
  expect instruction(tab) == "4/7 Give it another stroke."
  tab.click("Stroke +5 min, No. 2")
  expect instruction(tab) == "5/7 End it, and then call No. 3."
  press_court_button(tab, "End No. 2")
  press_court_button(tab, "Call No. 3")
  expect instruction(tab) == "6/7 End it, and watch when No. 4 is due."
  press_court_button(tab, "End No. 3")
  expect (standing(tab, 5), standing(tab, 4)) == ("Due 12:00", "Due 12:40")
  expect instruction(tab) == "7/7 Tap a case’s name, and put it off."
  open_case(tab, 9)
  tab.click("Put off to another day")
  expect instruction(tab) == "Over Your own list is in the menu."
  choose(tab, "Go to my own list")
  expect instruction(tab) == ""
}

test "the drill doesn't ask for a button that has gone" {
  tab = open_tab("/")
  for label in ["End No. 2", "Call No. 3", "End No. 3"] { press_court_button(tab, label) }

  expect instruction(tab).starts_with("7/7")
}

test "the drill stays hidden over a reload, and hiding it isn't a tap" {
  tab = open_phone(320, 568)
  choose(tab, "Hide the drill")
  tab.reload()
  expect instruction(tab) == ""
  expect tab.is_disabled("Undo") and last_tap(tab) == "Nothing to take back"
  tab.double_click("Stroke +5 min, No. 3")
  choose(tab, "Show the drill")
  expect instruction(tab) == "2/7 Tap Send away beside it."
}

test "her own list's menu says nothing of the drill" {
  tab = open_tab("/")
  choose(tab, "Go to my own list")
  tab.click("Menu")
  expect tab.is_visible("Sitting hours") and not tab.has_text(css(".main-menu"), "drill")
}

test "the drill doesn't ask her to send away a party that's on call" {
  tab = open_tab("/")
  tab.double_click("Stroke +5 min, No. 3")
  put_on_call(tab, 4, 10)
  expect instruction(tab).starts_with("3/7")
}
