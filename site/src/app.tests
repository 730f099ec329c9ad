import test_tabs { css, open_tab }
import ./reading { notes, rows, score, standing, strokes }

with test_tabs

test "the score leaves out lunch, spent strokes and the case that isn't ready" {
  expect score(open_tab("/")) == "280 owed, 230 left, Over by 50"
}

test "each case shows when it's due, down to the heavy rule" {
  tab = open_tab("/")
  expect rows(tab, ".reached") == [
    "2 On since 11:30", "3 Due 11:55", "4 Due 12:25", "5 Due 12:40", "7 Due 14:20", "8 Due 14:55",
    "9 Due 15:55",
  ]
  expect tab.texts(css(".heavy-rule > *")) == ["Day runs out at 16:30", "2 not reached"]
  expect rows(tab, ".heavy-rule + ol") == ["10 Not reached", "11 Not reached"]
  expect (standing(tab, 6), standing(tab, 1)) == ("Not ready", "Ended 11:30")
}

test "the strokes that are drawn agree with the words under them" {
  tab = open_tab("/")
  expect (strokes(tab, 1), notes(tab, 1)) == ("18 spent, 3 struck", "Took 90 min")
  expect (strokes(tab, 2), notes(tab, 2)) == ("2 spent, 3 unspent", "15 min")
  expect (strokes(tab, 5), notes(tab, 5)) == ("8 unspent", "40 min · breaks for lunch")
  expect (strokes(tab, 9), notes(tab, 9)) == ("7 unspent, 4 short", "55 min · 20 won’t fit")
  expect tab.name_of(css("#case-2 .marks")) == "3 strokes unspent, 2 spent"
}
