import test_tabs { css, open_tab, wait }
import ./helpers/opening { own_list, reopen_after }
import ./helpers/reading { clock, court_button, notes, rows, score, standing, strokes }
import ./helpers/steps { press_court_button, skip }

with test_tabs

test "the practice clock waits to be started, and then spends the hearing's strokes" {
  tab = open_tab("/")
  wait(10s)
  expect clock(tab) == "11:40"
  tab.click("Run")
  wait(7.5s)
  tab.click("Pause")
  wait(10s)
  expect (clock(tab), strokes(tab, 2)) == ("11:47", "3 spent, 2 unspent")
  expect (score(tab), standing(tab, 3)) == ("275 owed, 223 left, Over by 52", "Due 11:55")
}

test "an overrun shows, delays the next case, and is inked in by a stroke" {
  tab = open_tab("/")
  skip(tab, 25)
  expect (strokes(tab, 2), notes(tab, 2)) == ("5 spent, 2 overrun", "Overrun by 10 min")
  expect (score(tab), standing(tab, 3)) == ("265 owed, 205 left, Over by 60", "Due 12:05")
  tab.click("Stroke +5 min, No. 2")
  expect strokes(tab, 2) == "7 spent, 1 unspent"
  expect (score(tab), standing(tab, 3)) == ("270 owed, 205 left, Over by 65", "Due 12:10")
}

test "ending early strikes off the remainder, and the next case can be called" {
  tab = open_tab("/")
  expect court_button(tab) == "End No. 2: Strike off 3 strokes"
  press_court_button(tab, "End No. 2")
  expect (strokes(tab, 2), score(tab)) == ("2 spent, 3 struck", "265 owed, 230 left, Over by 35")
  press_court_button(tab, "Call No. 3")
  expect rows(tab, ".reached")[..2] == ["3 On since 11:40", "4 Due 12:10"]
}

test "a case with no estimate overruns from its first minute, and can be ended" {
  var tab = own_list([0])
  expect notes(tab, 1) == "No estimate"
  tab = reopen_after(tab, 1h)
  press_court_button(tab, "Call No. 1")
  tab = reopen_after(tab, 7m)
  tab.resize(390, 844)
  expect (clock(tab), notes(tab, 1)) == ("10:07", "Overrun by 7 min")
  expect score(tab) == "0 owed, 323 left, To spare 323"
  expect court_button(tab) == "End No. 1: No strokes left"
  press_court_button(tab, "End No. 1")
  expect (notes(tab, 1), court_button(tab)) == ("Took 7 min", "Call on: Nobody is due")
  expect tab.is_disabled(css("button.court"))
}

test "when the court races ahead, it passes over a party that was sent away" {
  tab = open_tab("/")
  tab.click("Send away till 12:15, No. 4")
  for label in ["End No. 2", "Call No. 3", "End No. 3"] { press_court_button(tab, label) }

  expect rows(tab, ".reached")[..3] == ["5 Due 11:40", "4 Due 12:20", "7 Due 12:35"]
}

test "with everyone sent away, the court sits idle and nobody can be called" {
  tab = open_tab("/")
  for number in [4, 5, 7, 8, 9, 10, 11] { tab.click(css("#case-{number} .place button")) }
  for label in ["End No. 2", "Call No. 3", "End No. 3"] { press_court_button(tab, label) }

  // No. 4 is back at 12:15. Later, No. 5 ends at 14:10 and No. 7 is back at 14:15.
  expect tab.texts(css(".gap")) == ["Court idle for 35 min", "Court idle for 5 min"]
  expect standing(tab, 4) == "Due 12:15"
  expect court_button(tab) == "Call No. 4: Not before 12:15"
    and tab.is_disabled(css("button.court"))
  skip(tab, 35)
  press_court_button(tab, "Call No. 4")
  expect standing(tab, 4) == "On since 12:15"
}

test "Undo doesn't rewind the clock" {
  tab = open_tab("/")
  press_court_button(tab, "End No. 2")
  skip(tab, 10)
  tab.click("Undo")
  expect (clock(tab), strokes(tab, 2)) == ("11:50", "4 spent, 1 unspent")
  expect tab.is_disabled("Undo")
}

test "the score stands still over lunch, and the clock stops when the court rises" {
  tab = open_tab("/")
  tab.click("Run")
  wait(80.5s)
  expect (clock(tab), score(tab)) == ("13:00", "265 owed, 150 left, Over by 115")
  wait(60s)
  expect (clock(tab), score(tab)) == ("14:00", "265 owed, 150 left, Over by 115")
  wait(200s)
  expect (clock(tab), score(tab)) == ("16:30", "265 owed, 0 left, Over by 265")
  press_court_button(tab, "End No. 2")
  expect rows(tab, ".reached").is_empty() and court_button(tab) == "Call on: The court has risen"
  expect not tab.is_visible("Stay close")
}
