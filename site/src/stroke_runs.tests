// A run of touches on a case's Stroke gives that case one stroke for each, and does nothing else.
import json
import test_tabs { BrowserTab, css, open_tab, wait }
import time { Date }
import ./reading { change_case, choose, clock, confirm, open_case, own_list, score, strokes }
import ./rules/hours { at }
import ./rules/notebook { LocalTime, Notebook }
import ./thumb { has_dialog, scroll_to_end, touch_run }

with test_tabs

fn stroke(number: Int) -> Text { "Stroke +5 min, No. {number}" }

// The list is put straight in the save, since entering it is slow in Chromium.
fn at_half_past_eleven(estimates: [Size]) -> BrowserTab {
  open_tab("/").close()
  wait(2h + 30m)
  today = Date.parse("2027-03-01") else panic("that isn't a date")
  var notebook = Notebook(LocalTime { date: today, minute: at(11, 30) })
  notebook.is_practicing = false
  for i, count in estimates {
    notebook.tap(:add_case("Case {i + 1}", "", count), notebook.open_day())
  }

  tab = open_tab("/")
  tab.store(:unsent, "notebook", json.encode(notebook))
  expect clock(tab) == "11:30"
  tab
}

fn carried_over(estimates: [Int]) -> BrowserTab {
  own_list(estimates).close()
  wait(24h)
  tab = open_tab("/")
  tab.click("Carry over {estimates.size} cases")
  confirm(tab, "Carry over")
  tab
}

test "at the end of the list, every touch is a stroke though the idle row goes" {
  set_time_limit(120s)
  (width, height) = each((390, 664), (360, 640))
  tab = at_half_past_eleven([3, 8, 9, 7, 9])
  tab.resize(width, height)
  change_case(tab, 5, "15:00")
  scroll_to_end(tab)
  touch_run(tab, stroke(4), 5, apart: each(600ms, 250ms))
  expect (strokes(tab, 4), score(tab)) == ("12 unspent", "205 owed, 240 left, To spare 35")
  expect tab.texts(css(".case:has(.stamp) .case-number")) == ["5"] and not has_dialog(tab)
}

test "at the end of the list, every touch is a stroke though the lunch row goes" {
  tab = at_half_past_eleven([3, 8, 7, 7, 9])
  tab.resize(390, 844)
  scroll_to_end(tab)
  touch_run(tab, stroke(3), 3)
  expect (strokes(tab, 3), score(tab)) == ("10 unspent", "185 owed, 240 left, To spare 55")
  expect not has_dialog(tab)
}

test "on a list that's carried over, every touch is a stroke from the first" {
  set_time_limit(120s)
  (width, height) = each((390, 844), (320, 568))
  tab = carried_over([3, 2, 4])
  tab.resize(width, height)
  if each(false, true) { choose(tab, "Use my left hand") }
  expect tab.texts(css(".kept-hours span")) == ["Court sits 10:00 to 16:30", "Lunch 13:00 to 14:00"]
  touch_run(tab, stroke(2), 4)
  expect (strokes(tab, 2), score(tab)) == ("6 unspent", "65 owed, 330 left, To spare 265")
  expect tab.count(css(".stamp")) == 0 and not has_dialog(tab)
}

test "in a case's panel on a short screen, every touch is a stroke as the tally fills its line" {
  tab = at_half_past_eleven([33])
  tab.resize(320, 568)
  open_case(tab, 1)
  touch_run(tab, "Stroke +5 min", 6)
  expect strokes(tab, 1) == "39 unspent"
}
