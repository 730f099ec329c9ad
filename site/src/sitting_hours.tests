// What new sitting hours do to the day. forms.tests has the form that sets them.
import test_tabs { css, open_tab }
import ./helpers/opening { open_phone }
import ./helpers/reading { clock, notes, offer, score, standing, strokes }
import ./helpers/steps { change_case, choose, open_case, press_court_button, set_hours, skip }

with test_tabs

test "a short lunch and a late sitting make room for the whole list" {
  tab = open_tab("/")
  choose(tab, "Sitting hours")
  tab.type("Lunch ends", "13:30")
  tab.type("Court rises", "16:50")
  expect tab.is_visible("That leaves 280 sitting minutes.")
  tab.click("Set hours")
  expect (score(tab), standing(tab, 11)) == ("280 owed, 280 left, To spare 0", "Due 16:30")
  expect tab.texts(css(".heavy-rule > *")) == ["Day runs out at 16:50"]
  tab.click("Undo")
  expect score(tab) == "280 owed, 230 left, Over by 50"
}

test "new hours recount the hearing that's on, and the one that has ended" {
  tab = open_tab("/")
  choose(tab, "Sitting hours")
  tab.type("Court sits", "12:00")
  tab.click("Set hours")
  expect (strokes(tab, 1), strokes(tab, 2)) == ("21 struck", "5 unspent")
  expect (standing(tab, 1), notes(tab, 1)) == ("Ended 11:30", "Took no time")
  expect tab.is_visible("Paused / Set hours")
  expect score(tab) == "290 owed, 210 left, Over by 80"
  tab.click("Undo")
  expect (strokes(tab, 1), strokes(tab, 2)) == ("18 spent, 3 struck", "2 spent, 3 unspent")
}

test "a lunch that's corrected afterward isn't charged to a hearing that has stopped" {
  tab = open_tab("/")
  press_court_button(tab, "End No. 2")
  skip(tab, 60)
  change_case(tab, 8, "Call on now")
  skip(tab, 95)
  change_case(tab, 8, "Hold as not ready")
  tab.click("Mark ready, No. 8")
  set_hours(tab, [("Lunch ends", "14:15")])
  expect tab.name_of(css("#case-8 .marks")) == "8 strokes unspent, 4 spent"
  expect score(tab) == "245 owed, 135 left, Over by 110"
  tab.click("Undo")
  expect tab.name_of(css("#case-8 .marks")) == "5 strokes unspent, 7 spent"
  expect (clock(tab), score(tab)) == ("14:15", "230 owed, 135 left, Over by 95")
  set_hours(tab, [("Lunch ends", "13:30")])
  expect (strokes(tab, 8), score(tab)) == ("12 spent, 1 overrun", "205 owed, 135 left, Over by 70")
}

test "new hours recount every spell of a case that was heard twice" {
  tab = open_tab("/")
  press_court_button(tab, "End No. 2")
  skip(tab, 60)
  change_case(tab, 8, "Call on now")
  skip(tab, 15)
  change_case(tab, 8, "Hold as not ready")
  tab.click("Mark ready, No. 8")
  skip(tab, 65)
  change_case(tab, 8, "Call on now")
  skip(tab, 20)
  press_court_button(tab, "End No. 8")
  expect notes(tab, 8) == "Took 35 min"
  set_hours(tab, [("Lunch starts", "12:50"), ("Lunch ends", "14:10")])
  expect (standing(tab, 8), notes(tab, 8)) == ("Ended 14:20", "Took 20 min")
  expect strokes(tab, 8) == "4 spent, 8 struck"
  recounted = (tab.texts(css("#case-8")), strokes(tab, 8), score(tab))
  tab.reload()
  expect (tab.texts(css("#case-8")), strokes(tab, 8), score(tab)) == recounted
}

test "nobody is asked back for a lunch that the court doesn't return from" {
  tab = open_tab("/")
  choose(tab, "Sitting hours")
  tab.type("Court rises", "14:00")
  tab.click("Set hours")
  expect offer(tab, 9) == "Send away till 12:30"
}

test "nobody is offered a time unless the court sits for half an hour" {
  tab = open_phone()
  waiting = [3, 4, 5, 7, 8, 9, 10, 11]
  set_hours(tab, [("Court sits", "16:00")])
  expect standing(tab, 3) == "Due 16:25"
  for number in waiting { expect offer(tab, number) == "Send away till 16:00" }

  set_hours(tab, [("Court sits", "16:01")])
  for number in waiting { expect offer(tab, number) == "Stay close" }

  open_case(tab, 3)
  expect tab.texts(css(".times button")) == ["16:15"]
}
