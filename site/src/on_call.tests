// Going on call, and coming off it without being rung.
import test_tabs { css, open_tab }
import ./helpers/reading { last_tap, notes, offer, rows, score, standing }
import ./helpers/steps {
  change_case, choose, open_case, press_court_button, put_on_call, set_hours,
}

with test_tabs

test "a party on call is still owed, and is passed over until their notice is up" {
  tab = open_tab("/")
  put_on_call(tab, 3, 20)
  expect (last_tap(tab), notes(tab, 3)) == ("No. 3 on call, 20 min", "30 min · 20 min notice")
  expect rows(tab, ".reached")[1..4] == ["4 Due 11:55", "3 Due 12:10", "5 Due 12:40"]
  expect score(tab) == "280 owed, 230 left, Over by 50"
  expect tab.texts(css(".block.away")) == ["3"]
}

test "choosing again replaces the notice" {
  tab = open_tab("/")
  for notice in [30, 10] { put_on_call(tab, 3, notice) }

  expect (standing(tab, 3), notes(tab, 3)) == ("Due 11:55", "30 min · 10 min notice")
  open_case(tab, 3)
  expect tab.texts(css("dialog .black")) == ["10 min notice"]
}

test "only a waiting or not-ready case is offered On call" {
  tab = open_tab("/")
  change_case(tab, 4, "Put off to another day")
  (number, is_offered) = each((1, false), (2, false), (3, true), (4, false), (6, true))
  open_case(tab, number)
  expect tab.is_visible("20 min notice") == is_offered
}

test "they can't be called on, or given a time that's sooner than their notice" {
  tab = open_tab("/")
  press_court_button(tab, "End No. 2")
  put_on_call(tab, 8, 20)
  open_case(tab, 8)
  expect tab.is_disabled("Call on party on call")
  tab.type("Another time", each("11:59", "11:39"))
  tab.click("Give this time")
  expect tab.is_visible("They need 20 minutes’ notice.")
  expect last_tap(tab) == "No. 8 on call, 20 min"
  tab.type("Another time", "12:00")
  tab.click("Give this time")
  expect (offer(tab, 8), notes(tab, 8)) == ("Away till 12:00", "60 min")
}

test "the notice and the time given outlast being held, put off, put back and new hours" {
  tab = open_tab("/")
  change_case(tab, 4, "14:30")
  put_on_call(tab, 4, 10)
  for label in ["Hold as not ready", "Put off to another day", "Put back on the list"] {
    change_case(tab, 4, label)
    expect notes(tab, 4).ends_with("10 min notice")
  }

  set_hours(tab, [("Court sits", "09:30")])
  expect (standing(tab, 4), notes(tab, 4)) == ("Due 14:40", "15 min · told 14:30 · 10 min notice")
}

test "They’re here replaces Ask them back now, and gives them the present time" {
  tab = open_tab("/")
  change_case(tab, 4, "14:30")
  open_case(tab, 4)
  expect tab.is_visible("Ask them back now") and not tab.has_text(css("dialog"), "They’re here")
  tab.click("10 min notice")
  open_case(tab, 4)
  expect not tab.is_visible("Ask them back now")
  tab.click("They’re here")
  expect (last_tap(tab), notes(tab, 4)) == ("No. 4 is here", "15 min · told 11:40")
  press_court_button(tab, "End No. 2")
  change_case(tab, 4, "Call on now")
  expect standing(tab, 4) == "On since 11:40"
}

test "a party that's held or put off can be marked as here, and stays held or put off" {
  tab = open_tab("/")
  put_on_call(tab, 4, 30)
  (label, stage, expected) = each(
    ("Hold as not ready", "Not ready", "15 min · told 11:40"),
    ("Put off to another day", "Another day", "Took no time"),
  )

  for control in [label, "They’re here"] { change_case(tab, 4, control) }

  expect (standing(tab, 4), notes(tab, 4)) == (stage, expected)
}

test "the instructions explain On call" {
  tab = open_tab("/")
  choose(tab, "Instructions")
  for words in ["On call", "Ring now", "They’re here", "makes no calls"] {
    expect tab.has_text(css("dialog .manual"), words)
  }
}
