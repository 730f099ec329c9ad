// The first of two touches can put another control under her thumb, which she never meant to press.
import test_tabs { BrowserTab, css, open_tab, role, wait }
import ./reading { last_tap, open_case, own_list, score }
import ./thumb { has_dialog, middle_of, scroll_to_end, touch, touch_run }

with test_tabs

fn open_phone() -> BrowserTab {
  tab = open_tab("/")
  tab.resize(390, 844)
  tab
}

fn away(tab: BrowserTab) -> List<Text> { tab.texts(css(".case:has(.stamp) .case-number")) }

test "two touches on a time send one party away, unless the second is well after the first" {
  (apart, undo, numbers): (Duration, Text, List<Text>) = each(
    (600ms, "No. 5 told 16:00", ["5"]),
    (900ms, "No. 5 told 16:00", ["5"]),
    (1.5s, "No. 4 told 12:15", ["4", "5"]),
  )

  tab = open_phone()
  open_case(tab, 5)
  touch_run(tab, "16:00", 2, apart)
  expect (last_tap(tab), away(tab)) == (undo, numbers)
}

test "two touches on Mark ready send nobody away" {
  tab = open_phone()
  scroll_to_end(tab)
  touch_run(tab, "Mark ready, No. 6", 2)
  expect (last_tap(tab), score(tab)) == ("No. 6 ready", "310 owed, 230 left, Over by 80")
  expect away(tab).is_empty()
}

test "two touches on Start again don't answer its question" {
  set_time_limit(120s)
  (width, height) = each((320, 568), (390, 500))
  tab = own_list([1, 1])
  tab.resize(width, height)
  tab.click("Menu")
  touch_run(tab, role(:menuitem, "Start again"), 2)
  expect tab.count(css(".case")) == 2 and has_dialog(tab)
}

test "quick touches on one control all count" {
  tab = open_phone()
  touch_run(tab, "Stroke +5 min, No. 3", 4, apart: 250ms)
  expect score(tab) == "300 owed, 230 left, Over by 70"
  touch_run(tab, "Undo", 4, apart: 250ms)
  expect score(tab) == "280 owed, 230 left, Over by 50"
}
