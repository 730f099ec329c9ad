import test_tabs { BrowserTab, css, open_tab }
import ../helpers/opening { own_list }
import ../helpers/reading { rows, score }
import ../helpers/steps { change_case, open_case }

with test_tabs

fn red_line(tab: BrowserTab) -> Text? { tab.texts(css(".shortfall")).first() }

fn with_everyone_away_until_two() -> BrowserTab {
  tab = open_tab("/")
  expect red_line(tab) is none
  for number in [3, 4, 5, 7, 9, 10, 11] { change_case(tab, number, "14:00") }

  change_case(tab, 8, "Put off to another day")
  tab
}

test "a red line says when the court will sit idle and then run out of time" {
  tab = with_everyone_away_until_two()
  expect score(tab) == "220 owed, 230 left, To spare 10"
  expect red_line(tab) == "65 min idle, 55 min won’t fit"
  expect rows(tab, ".not-reached") == ["10 Not reached", "11 Not reached"]
}

test "the line needs minutes that won't fit, and counts the wait for a party that's too late" {
  tab = own_list([6])
  for (time, line) in [
    ("16:00", none),
    ("16:15", some("315 min idle, 15 min won’t fit")),
    ("17:00", some("330 min idle, 30 min won’t fit")),
  ] {
    open_case(tab, 1)
    tab.type("Another time", time)
    tab.click("Give this time")
    expect red_line(tab) == line
    expect score(tab) == "30 owed, 330 left, To spare 300"
  }
}

test "the line stays just under the score on every screen, however far the list is scrolled" {
  set_time_limit(120s)
  tab = with_everyone_away_until_two()
  for (width, height) in [(320, 568), (390, 800), (1400, 900), (568, 320)] {
    tab.resize(width, height)
    for number in [1, 2] {
      tab.focus(css("#case-{number} .heading"))
      (figures, line) = (tab.bounding_box(css(".score")), tab.bounding_box(css(".shortfall")))
      expect (line.y - figures.y - figures.height).abs() < 1.0 and 16.0 < line.height < 30.0

      // A phone on its side doesn't pin the score.
      if height > 320 { expect 0.0 < line.y < 130.0 }
    }
  }
}

test "the rows stay where they are as the line goes and comes" {
  set_time_limit(120s)
  tab = own_list([4])
  change_case(tab, 1, "16:15")
  for (width, height) in [(320, 568), (390, 800), (1400, 900)] {
    tab.resize(width, height)
    row = tab.bounding_box(css("#case-1"))
    change_case(tab, 1, "Rub out −5 min")
    tab.click("Close")
    expect red_line(tab) is none and tab.bounding_box(css("#case-1")).y == row.y
    tab.click("Undo")
    expect red_line(tab) is not none and tab.bounding_box(css("#case-1")) == row
  }
}
