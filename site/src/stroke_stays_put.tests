// Stroke stays under her thumb, so a run of touches gives its case one stroke for each, and does
// nothing else.
import json
import random
import test_tabs { BrowserTab, css, open_tab, wait }
import time { Date }
import ./helpers/opening { morning_after_a_late_lunch, open_phone, own_list, reopen_after }
import ./helpers/reading {
  away, clock, has_dialog, hours_shown, last_tap, reminder, score, standing, strokes,
}
import ./helpers/saves { miss, put_save, reload_with }
import ./helpers/steps {
  carry_over, change_case, choose, open_case, press_court_button, put_on_call, skip,
}
import ./helpers/thumb { Spot, middle_of, scroll_to, scroll_to_end, touch, touch_run }
import ./rules/hours { at }
import ./rules/notebook { LocalTime, Notebook }

with test_tabs

fn stroke(number: Int) -> Text { "Stroke +5 min, No. {number}" }

// The list is put straight in the save, since entering it is slow in Chromium.
fn at_half_past_eleven(estimates: [Size]) -> BrowserTab {
  tab = reopen_after(open_tab("/"), 2h + 30m)
  today = Date.parse("2027-03-01") else panic("that isn't a date")
  var notebook = Notebook(LocalTime { date: today, minute: at(11, 30) })
  notebook.is_practicing = false
  for i, count in estimates {
    notebook.tap(:add_case("Case {i + 1}", "", count), notebook.open_day())
  }

  put_save(tab, json.encode(notebook))
  expect clock(tab) == "11:30"
  tab
}

fn carried_over(estimates: [Int]) -> BrowserTab {
  tab = reopen_after(own_list(estimates), 24h)
  carry_over(tab, cases: estimates.size)
  tab
}

test "at the end of the list, every touch is a stroke though the idle row goes" {
  set_time_limit(120s)
  (width, height) = each((390, 664), (360, 640))
  tab = at_half_past_eleven([3, 8, 9, 7, 9])
  tab.resize(width, height)
  change_case(tab, 5, "15:00")
  scroll_to_end(tab)
  touch_run(tab, stroke(4), 5, apart: each(600ms, 250ms))
  expect (strokes(tab, 4), score(tab)) == ("12 unspent", "205 owed, 240 left, To spare 35")
  expect away(tab) == "5 till 15:00" and not has_dialog(tab)
}

test "at the end of the list, every touch is a stroke though the lunch row goes" {
  set_time_limit(120s)
  tab = at_half_past_eleven([3, 8, 7, 7, 9])
  tab.resize(390, 844)
  scroll_to_end(tab)
  touch_run(tab, stroke(3), 3)
  expect (strokes(tab, 3), score(tab)) == ("10 unspent", "185 owed, 240 left, To spare 55")
  expect not has_dialog(tab)
}

test "every touch is a stroke though the clock takes the row across the heavy rule" {
  set_time_limit(120s)
  tab = open_phone()
  skip(tab, 45)
  expect (clock(tab), standing(tab, 9)) == ("12:25", "Due 16:25")
  tab.scroll_by(css(".clock"), 0.0, middle_of(tab, css("#case-9")).y - 844.0 / 2.0)
  tab.click("Run")
  touch_run(tab, stroke(9), 12)
  expect (standing(tab, 9), strokes(tab, 9)) == ("Not reached", "23 unspent")
  expect (clock(tab), score(tab)) == ("12:31", "325 owed, 179 left, Over by 146")
  expect away(tab) == "nobody" and not has_dialog(tab)
}

test "on a list that's carried over, every touch is a stroke from the first" {
  set_time_limit(120s)
  (width, height) = each((390, 844), (320, 568))
  tab = carried_over([3, 2, 4])
  tab.resize(width, height)
  if each(false, true) { choose(tab, "Use my left hand") }
  expect hours_shown(tab) == ["Court sits 10:00 to 16:30", "Lunch 13:00 to 14:00"]
  touch_run(tab, stroke(2), 4)
  expect (strokes(tab, 2), score(tab)) == ("6 unspent", "65 owed, 330 left, To spare 265")
  expect away(tab) == "nobody" and not has_dialog(tab)
}

test "Stroke stays under the thumb while its tally grows past lunch and the end of the day" {
  set_time_limit(120s)
  tab = open_phone(390, 780)
  button = "Stroke +5 min, No. 3"
  place = tab.bounding_box(button)
  for _ in 0..40 { tab.click(button) }

  expect tab.count(css("#case-3 .stroke.short")) == 3
  expect tab.bounding_box(button) == place
}

test "no Stroke moves as the reminder goes" {
  (width, height) = each((320, 568), (390, 780))
  tab = open_phone(width, height)
  put_on_call(tab, 4, 30)
  expect standing(tab, 4) == "Due 12:25" and reminder(tab) == "Ring now: No. 4"
  tab.click("Stroke +5 min, No. 3")
  expect standing(tab, 4) == "Due 12:30" and reminder(tab) == "Ring now: No. 4"
  controls = css(":is(#case-3, #case-4, #case-5) .add")
  places = tab.bounding_boxes(controls)
  tab.click("Stroke +5 min, No. 3")
  expect standing(tab, 4) == "Due 12:35" and reminder(tab) is none
  expect tab.bounding_boxes(controls) == places
}

test "the hours fit a phone, and the day's first Stroke moves no row's Stroke" {
  tab = morning_after_a_late_lunch([3, 3])
  tab.resize(each(320, 390), 780)
  carry_over(tab, cases: 2)
  expect not tab.overflows_horizontally(css("html"))
  places = tab.bounding_boxes(css(".add"))
  tab.click("Stroke +5 min, No. 1")
  expect tab.bounding_boxes(css(".add")) == places
}

test "in a case's panel on a short screen, every touch is a stroke as the tally fills its line" {
  set_time_limit(120s)
  tab = at_half_past_eleven([33])
  tab.resize(320, 568)
  open_case(tab, 1)
  touch_run(tab, "Stroke +5 min", 6)
  expect strokes(tab, 1) == "39 unspent"
}

test "a panel's Stroke is in the same place for any estimate" {
  set_time_limit(120s)
  tab = at_half_past_eleven([0, 36, 71, 288])
  (width, height) = each((320, 568), (390, 844))
  tab.resize(width, height)
  var places = List<Spot>()
  for number in 1..=4 {
    open_case(tab, number)
    places.push(middle_of(tab, "Stroke +5 min"))
    expect not tab.overflows_horizontally(css(".panel-body"))
    tab.click("Close")
  }

  for place in places { expect place == places[0] }
}

fn is_in_reach(tab: BrowserTab, number: Int) -> Bool {
  (top, dock) = (tab.bounding_box(css(".pinned")), tab.bounding_box(css(".dock")))
  top.y + top.height < middle_of(tab, stroke(number)).y < dock.y
}

// This watches the Stroke's line, since the Stroke itself sinks for a moment after a touch. The
// browser scrolls by whole pixels, and a row's height has a fraction.
fn expect_run_to_stay_put(tab: BrowserTab, number: Int, touches: Int) {
  wait(1s)
  line = css("#case-{number} .workings")
  (spot, was_at) = (middle_of(tab, stroke(number)), tab.bounding_box(line))
  for _ in 0..touches {
    touch(tab, spot)
    wait(600ms)
    now_at = tab.bounding_box(line)
    expect now_at.x == was_at.x and (now_at.y - was_at.y).abs() < 1.0
    expect last_tap(tab) == "No. {number} stroke added"
  }
}

test "on any list, screen and scroll, each Stroke in reach stays put and adds just its strokes" {
  set_time_limit(120s)
  var rng = random.new(u64(each(0..4)))
  var estimates = List.filled_by(5, _ => Size(2 + rng.below(8)))
  tab = at_half_past_eleven(estimates)
  (width, height) = [(320, 568), (360, 640), (390, 664), (390, 844)][rng.below(4)]
  tab.resize(width, height)
  change_case(tab, 2 + rng.below(4), ["12:45", "14:30", "15:00"][rng.below(3)])
  for scroll in [10_000.0, F64(rng.below(200)), 0.0] {
    for number in 1..=5 {
      scroll_to(tab, scroll)
      if not is_in_reach(tab, number) { continue }
      expect_run_to_stay_put(tab, number, 2)
      estimates[number - 1] += 2
    }
  }

  for i, count in estimates { expect tab.count(css("#case-{i + 1} .stroke")) == count }
}

type Upheaval =
  | hours_shown
  | warning_shown
  | missed_end
  | missed_ready
  | missed_time
  | clock_running

// In each of these, something above No. 4's row is about to come or go, or the row is to move.
fn just_before(upheaval: Upheaval) -> BrowserTab {
  if upheaval == :hours_shown { return carried_over([3, 2, 4, 1]) }
  tab = open_tab("/")
  match upheaval {
    :warning_shown => reload_with(tab, "damaged")
    :missed_end => miss(tab, () => press_court_button(tab, "End No. 2"))
    :missed_ready => {
      change_case(tab, 3, "Hold as not ready")
      miss(tab, () => change_case(tab, 3, "Mark ready"))
    }
    :missed_time => miss(tab, () => change_case(tab, 4, "16:15"))
    else => {
      // No. 3 is passed over until the hearing overruns to noon, and then goes ahead of No. 4.
      change_case(tab, 3, "12:00")
      skip(tab, 15)
      tab.click("Run")
      wait(2.5s)
    }
  }

  tab
}

test "Stroke stays put whatever comes or goes above it" {
  set_time_limit(120s)
  tab = just_before(Upheaval.all[each(0..Upheaval.all.size)])
  tab.resize(390, 844)
  scroll_to(tab, each(0.0, 60.0))
  expect_run_to_stay_put(tab, 4, 4)
}

test "she can scroll away from a row that's held, and it isn't brought back" {
  tab = open_phone()
  tab.click("Run")
  tab.tap(stroke(3))
  scroll_to(tab, 200.0)
  wait(1.5s)
  expect clock(tab) == "11:41" and tab.bounding_box(css("html")).y == -200.0
}

test "a touch elsewhere lets go of a row that's held, unless it's ignored as a second touch" {
  set_time_limit(120s)
  tab = just_before(:clock_running)
  tab.resize(390, 844)
  scroll_to(tab, 0.0)
  wait(1s)
  (line, box) = (css("#case-4 .workings"), tab.bounding_box(stroke(4)))
  was_at = tab.bounding_box(line).y
  touch(tab, Spot { x: box.x + 20.0, y: box.y + 3.0 })
  wait(600ms)
  is_ignored = each(true, false)
  on_its_name = Spot { x: box.x + 20.0, y: box.y - 15.0 }
  touch(tab, if is_ignored { on_its_name } else { middle_of(tab, css(".clock")) })
  wait(1.2s)
  expect (clock(tab), last_tap(tab)) == ("12:00", "No. 4 stroke added") and not has_dialog(tab)
  expect ((tab.bounding_box(line).y - was_at).abs() < 1.0) == is_ignored
}

test "the blank room that held a row goes at the next tap of another kind" {
  tab = just_before(:warning_shown)
  tab.resize(390, 844)
  scroll_to(tab, 0.0)
  tab.tap(stroke(3))
  wait(5s)
  expect room_above(tab) > 50.0
  tab.tap("Undo")
  expect room_above(tab) < 1.0
}

fn room_above(tab: BrowserTab) -> F64 {
  score_box = tab.bounding_box(css(".pinned"))
  tab.bounding_box(css(".case-list")).y - score_box.y - score_box.height
}
