import test_tabs { css, open_tab }
import ./helpers/opening { open_phone }
import ./helpers/reading { clock, last_tap, notes, offer, record, rows, score, standing, strokes }
import ./helpers/steps { choose, press_court_button, skip }

with test_tabs

test "the score leaves out lunch, spent strokes and the case that isn't ready" {
  expect score(open_tab("/")) == "280 owed, 230 left, Over by 50"
}

test "each case shows when it's due, down to the heavy rule" {
  tab = open_tab("/")
  expect rows(tab, ".reached") == [
    "2 On since 11:30", "3 Due 11:55", "4 Due 12:25", "5 Due 12:40", "7 Due 14:20", "8 Due 14:55",
    "9 Due 15:55",
  ]
  expect tab.texts(css(".heavy-rule > *")) == ["Day runs out at 16:30", "2 not reached"]
  expect rows(tab, ".heavy-rule + ol") == ["10 Not reached", "11 Not reached"]
  expect (standing(tab, 6), standing(tab, 1)) == ("Not ready", "Ended 11:30")
}

test "the strokes that are drawn agree with the words under them" {
  tab = open_tab("/")
  expect (strokes(tab, 1), notes(tab, 1)) == ("18 spent, 3 struck", "Took 90 min")
  expect (strokes(tab, 2), notes(tab, 2)) == ("2 spent, 3 unspent", "15 min")
  expect (strokes(tab, 5), notes(tab, 5)) == ("8 unspent", "40 min · breaks for lunch")
  expect (strokes(tab, 9), notes(tab, 9)) == ("7 unspent, 4 short", "55 min · 20 won’t fit")
  expect tab.name_of(css("#case-2 .marks")) == "3 strokes unspent, 2 spent"
}

test "each stroke adds five minutes, and pushes a later case over the rule" {
  tab = open_tab("/")
  for _ in 0..6 { tab.click("Stroke +5 min, No. 3") }

  expect (strokes(tab, 3), standing(tab, 9)) == ("12 unspent", "Due 16:25")
  tab.click("Stroke +5 min, No. 3")
  expect score(tab) == "315 owed, 230 left, Over by 85"
  expect rows(tab, ".not-reached") == ["9 Not reached", "10 Not reached", "11 Not reached"]
  expect tab.texts(css("#case-3 + .gap")) == ["Lunch, 13:00 to 14:00"]
  expect standing(tab, 4) == "Due 14:00"
}

test "a case's strokes only count once it's ready" {
  tab = open_tab("/")
  tab.click("Stroke +5 min, No. 6")
  expect score(tab) == "280 owed, 230 left, Over by 50"
  tab.click("Mark ready, No. 6")
  expect (score(tab), standing(tab, 6)) == ("315 owed, 230 left, Over by 85", "Due 14:20")
}

test "one tap sends a party away, and their minutes are still owed" {
  tab = open_tab("/")
  expect offer(tab, 3) == "Stay close"
  tab.click("Send away till 12:15, No. 4")
  expect offer(tab, 4) == "Away till 12:15"
  expect (score(tab), standing(tab, 4)) == ("280 owed, 230 left, Over by 50", "Due 12:25")
}

test "Undo names the last tap, and takes the taps back one at a time" {
  tab = open_tab("/")
  untouched = tab.screen()
  tab.click("Stroke +5 min, No. 3")
  tab.click("Send away till 12:15, No. 4")
  expect last_tap(tab) == "No. 4 told 12:15"
  tab.click("Undo")
  expect (last_tap(tab), strokes(tab, 3)) == ("No. 3 stroke added", "7 unspent")
  tab.click("Undo")
  expect tab.is_disabled("Undo") and tab.screen() == untouched
}

test "README.md's example runs as it's shown" {
  tab = open_phone()
  expect (clock(tab), standing(tab, 2)) == ("11:40", "On since 11:30")
  expect score(tab) == "280 owed, 230 left, Over by 50"
  for _ in 0..2 { tab.click("Stroke +5 min, No. 3") }

  expect (score(tab), standing(tab, 4)) == ("290 owed, 230 left, Over by 60", "Due 12:35")
  tab.click("Send away till 12:30, No. 4")
  expect (score(tab), offer(tab, 4)) == ("290 owed, 230 left, Over by 60", "Away till 12:30")
  press_court_button(tab, "End No. 2")
  expect (score(tab), strokes(tab, 2)) == ("275 owed, 230 left, Over by 45", "2 spent, 3 struck")
  expect rows(tab, ".reached")[..3] == ["3 Due 11:40", "5 Due 12:20", "4 Due 14:00"]
  for label in ["Skip 5", "Undo"] { tab.click(label) }

  expect (clock(tab), standing(tab, 2)) == ("11:45", "On since 11:30")
  expect score(tab) == "285 owed, 225 left, Over by 60"
}

test "on a phone, the menu opens the record and the instructions" {
  tab = open_phone(390, 800)
  tab.click("Send away till 12:15, No. 4")
  skip(tab, 5)
  tab.click("Mark ready, No. 6")
  choose(tab, "Record of taps")
  expect record(tab) == ["11:45 No. 6 ready", "11:40 No. 4 told 12:15"]
  tab.click("Close")
  expect not tab.is_visible("Procedure")
  choose(tab, "Instructions")
  expect tab.is_visible("Procedure")
}
