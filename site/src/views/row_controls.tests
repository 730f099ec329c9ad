import test_tabs { css, open_tab }
import ../helpers/opening { open_phone, own_list, reopen_after }
import ../helpers/reading { clock, last_tap, notes, offer, score, standing }
import ../helpers/steps { change_case, press_court_button, put_on_call, set_hours, skip }

with test_tabs

const paused = "Paused / Set hours"

test "a hearing is paused over lunch" {
  tab = open_tab("/")
  press_court_button(tab, "End No. 2")
  skip(tab, 60)
  change_case(tab, 8, "Call on now")
  for (minutes, shown) in [
    (15, "12:55 In court"),
    (5, "13:00 Paused Set hours"),
    (55, "13:55 Paused Set hours"),
    (5, "14:00 In court"),
  ] {
    skip(tab, minutes)
    expect "{clock(tab)} {offer(tab, 8)}" == shown
  }
}

test "a hearing is paused from the very minute that the court stops sitting, until it sits" {
  tab = open_tab("/")
  (field, when_paused, when_sitting) = each(
    ("Court sits", "11:41", "11:40"),
    ("Lunch starts", "11:40", "11:41"),
    ("Court rises", "11:40", "11:41"),
  )

  set_hours(tab, [(field, when_paused)])
  expect tab.count(paused) == 1 and not tab.is_visible("In court")
  set_hours(tab, [(field, when_sitting)])
  expect tab.count(paused) == 0 and tab.is_visible("In court")
}

test "when the court sits on, Paused leads to the hours, and records no tap itself" {
  tab = open_tab("/")
  press_court_button(tab, "End No. 2")
  skip(tab, 270)
  change_case(tab, 8, "Call on now")
  skip(tab, 50)
  expect (tab.count(css("#case-8 .spent")), score(tab)) == (4, "245 owed, 0 left, Over by 245")
  tab.click(paused)
  tab.click("Close")
  expect (clock(tab), last_tap(tab)) == ("17:00", "No. 8 called on")
  tab.click(paused)
  tab.type("Court rises", "17:15")
  tab.click("Set hours")
  expect (tab.count(css("#case-8 .spent")), offer(tab, 8)) == (10, "In court")
  expect score(tab) == "215 owed, 15 left, Over by 200"
}

test "a hearing that was left on overnight is paused" {
  evening = reopen_after(own_list([12]), 7h + 10m)
  press_court_button(evening, "Call No. 1")
  tab = reopen_after(evening, 19h)
  expect tab.is_visible(paused) and score(tab) == "40 owed, 0 left, Over by 40"
}

test "a time that was given is in the notes, until the row is stamped with it" {
  tab = open_phone()
  change_case(tab, 6, "14:00")
  put_on_call(tab, 6, 20)
  expect (offer(tab, 6), notes(tab, 6)) == ("Mark ready", "30 min · told 14:00 · 20 min notice")
  tab.click("Mark ready, No. 6")
  expect (standing(tab, 6), notes(tab, 6)) == ("Due 14:20", "30 min · told 14:00 · 20 min notice")
  expect score(tab) == "310 owed, 230 left, Over by 80"
  tab.click("On call / Ring for 14:00, No. 6")
  expect (offer(tab, 6), notes(tab, 6)) == ("Away till 14:00", "30 min")
}
