// Several tabs share one notebook, and one of them may be behind the others. forms.tests has what
// that does to a form.
import test_tabs { css, open_tab, wait }
import ./helpers/opening { own_list, reopen_after }
import ./helpers/reading {
  away, clock, last_tap, list_has_changed, offer, record, rows, standing, strokes,
}
import ./helpers/saves { miss }
import ./helpers/steps {
  add_case, carry_over, change_case, choose, confirm, open_case, press_court_button, put_on_call,
  set_hours, skip,
}

with test_tabs

test "two tabs add to the same record" {
  (first, second) = (open_tab("/"), open_tab("/"))
  first.click("Run")
  for tab in [first, second, first, second] {
    tab.click("Stroke +5 min, No. 3")
    wait(1.1s)
  }

  first.click("Undo")
  for tab in [first, second] {
    expect (clock(tab), strokes(tab, 3)) == ("11:44", "9 unspent")
  }
}

test "a tab that still shows yesterday's list can't wipe the one that's been started today" {
  tab = reopen_after(own_list([3]), 24h)
  miss(tab, () => {
    carry_over(tab, cases: 1)
    open_case(tab, 1)
    tab.click("15:00")
  })

  (control, answer) =
    each(("Carry over 1 case", "Carry over"), ("Start today empty", "Start empty"))
  tab.click(control)
  confirm(tab, answer)
  expect (rows(tab, ".case-list"), last_tap(tab)) == (["1 Due 15:00"], "No. 1 told 15:00")
}

test "a tab that still shows the practice list doesn't tap or undo on the real one" {
  tab = own_list([1, 1, 1])
  choose(tab, "Go to the practice list")
  tab.click("Stroke +5 min, No. 3")
  miss(tab, () => choose(tab, "Go to my own list"))
  (control, expected) = each(("Stroke +5 min, No. 3", "8 unspent"), ("Undo", "6 unspent"))
  tab.click(control)
  expect strokes(tab, 3) == expected
  choose(tab, "Go to my own list")
  expect last_tap(tab) == "Case 3 added"
}

test "a tab that has missed a Send away can't call that party, and says why" {
  tab = open_tab("/")
  press_court_button(tab, "End No. 2")
  miss(tab, () => {
    open_case(tab, 3)
    tab.click("16:15")
  })

  press_court_button(tab, "Call No. 3")
  expect tab.is_visible("They’re away until the time that you gave them.")
  expect standing(tab, 3) == "Due 16:15"
}

test "Undo doesn't take back a tap that its tab has missed" {
  tab = own_list([1, 1])
  miss(tab, () => {
    open_case(tab, 1)
    tab.click("15:00")
  })

  expect last_tap(tab) == "Case 2 added"
  tab.click("Undo")
  expect rows(tab, ".case-list") == ["2 Due 10:00", "1 Due 15:00"]
  expect tab.is_visible(list_has_changed)
}

test "a tap on yesterday's No. 2 doesn't land on the case that has that number today" {
  yesterday = own_list([1, 2, 3])
  open_case(yesterday, 1)
  yesterday.click("Put off to another day")
  tab = reopen_after(yesterday, 24h)
  miss(tab, () => carry_over(tab, cases: 2))

  tab.click("Stroke +5 min, No. 2")
  expect (strokes(tab, 1), strokes(tab, 2)) == ("2 unspent", "3 unspent")
  expect tab.is_visible(list_has_changed)
}

test "Start again doesn't clear taps that its tab has missed" {
  tab = own_list([1])
  miss(tab, () => tab.click("Stroke +5 min, No. 1"))
  choose(tab, "Start again")
  confirm(tab, "Start again")
  expect last_tap(tab) == "No. 1 stroke added" and tab.is_visible(list_has_changed)
}

test "the menu does what it says in a tab that has missed the same choice" {
  tab = open_tab("/")
  (item, opposite) = each(
    ("Go to my own list", "Go to the practice list"),
    ("Use my left hand", "Use my right hand"),
    ("Hide the drill", "Show the drill"),
  )

  miss(tab, () => choose(tab, item))
  choose(tab, item)
  tab.click("Menu")
  expect tab.is_visible(opposite)
}

test "a tap is added to those that its tab has missed" {
  tab = own_list([1, 1])
  miss(tab, () => tab.click("Stroke +5 min, No. 1"))
  tab.click("Stroke +5 min, No. 2")
  expect (strokes(tab, 1), strokes(tab, 2)) == ("2 unspent", "2 unspent")
}

test "a Ring goes by the notice and the clock that its tab has missed" {
  tab = open_tab("/")
  put_on_call(tab, 5, 10)
  miss(tab, () => {
    put_on_call(tab, 5, 30)
    skip(tab, 5)
  })

  tab.click("On call / Ring for 11:50, No. 5")
  expect offer(tab, 5) == "Away till 12:15"
}

test "a tab that has missed a Ring can't change the time that it gave" {
  tab = open_tab("/")
  put_on_call(tab, 5, 20)
  ring = "On call / Ring for 12:00, No. 5"
  miss(tab, () => {
    tab.click(ring)
    skip(tab, 5)
  })

  if each(true, false) { tab.click(ring) } else { change_case(tab, 5, "They’re here") }
  expect tab.is_visible("That case has moved on, so nothing was changed.")
  expect (offer(tab, 5), last_tap(tab)) == ("Away till 12:00", "No. 5 rung, told 12:00")
}

test "a tab that has missed a party going on call can't call them, or cut their notice short" {
  tab = open_tab("/")
  press_court_button(tab, "End No. 2")
  miss(tab, () => {
    for number in [3, 4] { put_on_call(tab, number, 30) }
  })

  (control, reason): (Text, Str) = each(
    (css("button.court"), "They’re on call, and haven’t been rung."),
    ("Send away till 12:00, No. 4", "They need 30 minutes’ notice."),
  )

  tab.click(control)
  expect tab.is_visible(reason) and last_tap(tab) == "No. 4 on call, 30 min"
}

test "a tab that has missed an Undo can't ring" {
  tab = open_tab("/")
  put_on_call(tab, 5, 20)
  miss(tab, () => tab.click("Undo"))
  tab.click("On call / Ring for 12:00, No. 5")
  expect tab.is_visible(list_has_changed) and offer(tab, 5) == "Send away till 12:30"
}

test "a party that's put on call in one tab can be rung in another" {
  (first, second) = (open_tab("/"), open_tab("/"))
  put_on_call(first, 4, 30)
  second.click("Ring now / for 12:10, No. 4")
  expect offer(first, 4) == "Away till 12:10"
}

const release = "Release till 14:00"

test "a release in one tab can be undone in another" {
  (first, second) = (open_tab("/"), open_tab("/"))
  choose(first, release)
  expect (offer(second, 7), last_tap(second)) == ("Away till 14:00", "5 released till 14:00")
  second.click("Undo")
  expect away(first) == "nobody"
}

test "a tab that has missed a release has nobody to release, and records no tap" {
  tab = open_tab("/")
  miss(tab, () => choose(tab, release))
  choose(tab, release)
  expect tab.is_visible("There’s nobody to release.")
  expect (offer(tab, 7), record(tab).size) == ("Away till 14:00", 1)
}

test "a release leaves a party that's due before lunch by a tap that its tab has missed" {
  tab = open_tab("/")
  miss(tab, () => change_case(tab, 5, "Put off to another day"))
  choose(tab, release)
  expect (standing(tab, 7), last_tap(tab)) == ("Due 12:40", "4 released till 14:00")
}

test "a release goes by the lunch and the clock that its tab has missed" {
  tab = open_tab("/")
  miss(tab, () => {
    set_hours(tab, [("Lunch ends", "14:15")])
    skip(tab, 35)
  })

  choose(tab, release)
  expect (offer(tab, 5), last_tap(tab)) == ("Away till 14:15", "6 released till 14:15")
}

test "a release doesn't send away a case that its tab hasn't shown" {
  tab = open_tab("/")
  miss(tab, () => add_case(tab, 2))
  choose(tab, release)
  expect tab.is_visible(list_has_changed) and last_tap(tab) == "R v Ash added"
  choose(tab, release)
  expect last_tap(tab) == "6 released till 14:00"
}

test "a tab that has missed an Undo can't release" {
  tab = open_tab("/")
  tab.click("Stroke +5 min, No. 3")
  miss(tab, () => tab.click("Undo"))
  choose(tab, release)
  expect tab.is_visible(list_has_changed) and tab.is_disabled("Undo")
}

test "a release goes to the list that its tab was showing" {
  tab = own_list([36, 1])
  miss(tab, () => choose(tab, "Go to the practice list"))
  choose(tab, release)
  expect (offer(tab, 2), last_tap(tab)) == ("Away till 14:00", "1 released till 14:00")
}
