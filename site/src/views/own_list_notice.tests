import test_tabs { css }
import ../helpers/opening { morning_after_a_late_lunch, own_list, reopen_after }
import ../helpers/reading { hours_shown, score }
import ../helpers/steps { carry_over, choose, confirm, set_hours }

with test_tabs

const with_late_lunch: List<Text> = ["Court sits 10:00 to 16:30", "Lunch 13:00 to 14:15"]

test "a day that's carried over shows the hours that it kept, until a tap that isn't a Stroke" {
  tab = morning_after_a_late_lunch([3])
  carry_over(tab, cases: 1)
  tab.reload()
  expect hours_shown(tab) == with_late_lunch and tab.is_visible("Change hours")
  expect score(tab) == "15 owed, 315 left, To spare 300"
  tab.click("Stroke +5 min, No. 1")
  expect hours_shown(tab) == with_late_lunch
  tab.click("Send away till 09:45, No. 1")
  expect hours_shown(tab).is_empty() and not tab.is_visible("Change hours")
  tab.click("Undo")
  expect hours_shown(tab) == with_late_lunch
}

test "a day that starts empty shows them too, and they can be changed there" {
  was_empty = each(false, true)
  tab = morning_after_a_late_lunch(if was_empty { [] } else { [3] })
  if not was_empty {
    tab.click("Start today empty")
    confirm(tab, "Start empty")
  }

  expect hours_shown(tab) == with_late_lunch and tab.is_visible("Nothing is listed yet")
  tab.click("Change hours")
  tab.type("Lunch ends", "14:00")
  tab.click("Set hours")
  expect hours_shown(tab).is_empty() and score(tab) == "0 owed, 330 left, To spare 330"
  expect tab.count("Change hours") == 1
}

test "the hours aren't shown on the practice list, or on an untouched list whose day has gone" {
  tab = morning_after_a_late_lunch([3])
  carry_over(tab, cases: 1)
  choose(tab, "Go to the practice list")
  expect hours_shown(tab).is_empty()
  choose(tab, "Go to my own list")
  expect hours_shown(tab) == with_late_lunch
  expect hours_shown(reopen_after(tab, 24h)).is_empty()
}

test "an empty list gives the hours itself, just when they aren't shown above it" {
  tab = own_list([])
  tab.resize(390, 844)
  (words, buttons) = (css(".notice .hint"), css(".notice button"))
  hint = "This list runs on the real clock, and is kept only in this browser."
  set_hours(tab, [("Court rises", "16:00")])
  expect hours_shown(tab).is_empty() and tab.is_visible("Nothing is listed yet")
  expect tab.texts(words) == ["{hint} The court sits from 10:00 to 16:00."]
  expect tab.texts(buttons) == ["Change hours", "Add a case"]
  tab.click("Undo")
  expect (tab.texts(words), tab.texts(buttons)) == ([hint], ["Add a case"])
  expect hours_shown(tab) == ["Court sits 10:00 to 16:30", "Lunch 13:00 to 14:00"]
}
