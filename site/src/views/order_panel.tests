import test_tabs { css, open_tab }
import ../helpers/reading { last_tap, rows, score }
import ../helpers/steps { choose }

test "moving a case up brings its time forward" with test_tabs {
  tab = open_tab("/")
  choose(tab, "Change the order")
  tab.focus(css("dialog li:nth-child(2) button"))
  for key in ["space", "up", "space"] { tab.press(key) }

  tab.click("Close")
  expect rows(tab, ".reached")[..3] == ["2 On since 11:30", "4 Due 11:55", "3 Due 12:10"]
  expect last_tap(tab) == "No. 4 put before No. 3"
}

test "a case that's put last falls below the rule, and is still owed" with test_tabs {
  tab = open_tab("/")
  choose(tab, "Change the order")
  tab.focus(css("dialog li:nth-child(2) button"))
  tab.press("space")
  for _ in 0..7 { tab.press("down") }

  tab.press("space")
  tab.click("Close")
  expect rows(tab, ".not-reached") == ["10 Not reached", "11 Not reached", "4 Not reached"]
  expect (last_tap(tab), score(tab)) == ("No. 4 put last", "280 owed, 230 left, Over by 50")
}
