// Several tabs share one notebook, and one of them may be behind the others.
import test_tabs { BrowserTab, css, open_tab, wait }
import ./reading {
  choose, clock, confirm, last_tap, open_case, own_list, press_court_button, rows, standing,
  strokes,
}

with test_tabs

test "two tabs add to the same record" {
  (first, second) = (open_tab("/"), open_tab("/"))
  first.click("Run")
  for tab in [first, second, first, second] {
    tab.click("Stroke +5 min, No. 3")
    wait(1.1s)
  }

  first.click("Undo")
  for tab in [first, second] {
    expect (clock(tab), strokes(tab, 3)) == ("11:44", "9 unspent")
  }
}

// Leaves the tab as if another had taken these steps while it was frozen, and it hadn't heard.
fn miss(tab: BrowserTab, steps: fn()) {
  before = tab.stored(:unsent, "notebook")
  steps()
  after = tab.stored(:unsent, "notebook")
  tab.store(:unsent, "notebook", before)
  tab.store(:unsent, "notebook", after, is_heard: false)
}

test "a tab that still shows yesterday's list can't wipe the one that's been started today" {
  own_list([3]).close()
  wait(24h)
  tab = open_tab("/")
  miss(tab, () => {
    tab.click("Carry over 1 case")
    confirm(tab, "Carry over")
    open_case(tab, 1)
    tab.click("15:00")
  })

  (control, answer) =
    each(("Carry over 1 case", "Carry over"), ("Start today empty", "Start empty"))
  tab.click(control)
  confirm(tab, answer)
  expect (rows(tab, ".case-list"), last_tap(tab)) == (["1 Due 15:00"], "No. 1 told 15:00")
}

test "a tab that still shows the practice list doesn't tap or undo on the real one" {
  tab = own_list([1, 1, 1])
  choose(tab, "Go to the practice list")
  tab.click("Stroke +5 min, No. 3")
  miss(tab, () => choose(tab, "Go to my own list"))
  (control, expected) = each(("Stroke +5 min, No. 3", "8 unspent"), ("Undo", "6 unspent"))
  tab.click(control)
  expect strokes(tab, 3) == expected
  choose(tab, "Go to my own list")
  expect last_tap(tab) == "Case 3 added"
}

test "a tab that has missed a Send away can't call that party, and says why" {
  tab = open_tab("/")
  press_court_button(tab, "End No. 2")
  miss(tab, () => {
    open_case(tab, 3)
    tab.click("16:15")
  })

  press_court_button(tab, "Call No. 3")
  expect tab.is_visible("They’re away until the time that you gave them.")
  expect standing(tab, 3) == "Due 16:15"
}
