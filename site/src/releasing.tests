// Releasing the afternoon's cases till after lunch.
import test_tabs { BrowserTab, css, open_tab, role, wait }
import ./helpers/opening { own_list, reopen_after }
import ./helpers/reading { away, last_tap, offer, record, score, standing }
import ./helpers/steps {
  add_case, change_case, choose, press_court_button, put_on_call, set_hours, skip,
}

with test_tabs

fn release(tab: BrowserTab) { choose(tab, "Release till 14:00") }

// Menu's Release item, if it has one.
fn menu_offer(tab: BrowserTab) -> Text? {
  tab.click("Menu")
  items = tab.texts(role(:menuitem))
  tab.press("escape")
  items.first_where(item => item.starts_with("Release"))
}

test "one tap releases the cases after lunch, outlasts a reload, and is undone by one Undo" {
  tab = open_tab("/")
  expect menu_offer(tab) == "Release till 14:00"
  release(tab)
  expect away(tab) == "7, 8, 9, 10, 11 till 14:00"
  expect (offer(tab, 5), score(tab)) == ("Send away till 12:30", "280 owed, 230 left, Over by 50")
  expect record(tab)[0] == "11:40 5 released till 14:00: No. 7, No. 8, No. 9, No. 10, No. 11"
  expect menu_offer(tab) is none
  tab.reload()
  skip(tab, 10)
  expect away(tab) == "7, 8, 9, 10, 11 till 14:00" and last_tap(tab) == "5 released till 14:00"
  tab.click("Undo")
  expect (away(tab), offer(tab, 7)) == ("nobody", "Send away till 14:15")
}

test "a case that's later pushed past lunch takes another release" {
  tab = open_tab("/")
  for _ in 0..3 { tab.click("Stroke +5 min, No. 3") }

  release(tab)
  expect standing(tab, 5) == "Due 12:55" and away(tab) == "7, 8, 9, 10, 11 till 14:00"
  tab.click("Stroke +5 min, No. 3")
  expect (standing(tab, 5), offer(tab, 5)) == ("Due 14:00", "Send away till 13:45")
  release(tab)
  expect (offer(tab, 5), last_tap(tab)) == ("Away till 14:00", "1 released till 14:00")
}

test "they stay away when the morning collapses, and each can be asked back" {
  tab = open_tab("/")
  release(tab)
  press_court_button(tab, "End No. 2")
  change_case(tab, 5, "Put off to another day")
  expect standing(tab, 7) == "Due 14:00"
  expect tab.texts(css(".shortfall")) == ["35 min idle, 30 min won’t fit"]
  change_case(tab, 10, "Ask them back now")
  expect standing(tab, 10) == "Due 12:25" and away(tab) == "7, 8, 9, 11 till 14:00"
}

test "a party on call is left alone, and an earlier time is replaced until Undo" {
  tab = open_tab("/")
  put_on_call(tab, 8, 20)
  change_case(tab, 10, "12:30")
  release(tab)
  expect last_tap(tab) == "4 released till 14:00"
  expect (offer(tab, 8), offer(tab, 10)) == ("On call Ring for 12:00", "Away till 14:00")
  tab.click("Undo")
  expect offer(tab, 10) == "Away till 12:30"
}

test "a party that has that time or a later one keeps it, and isn't counted" {
  tab = open_tab("/")
  change_case(tab, 7, "14:00")
  change_case(tab, 9, "15:00")
  release(tab)
  expect record(tab)[0] == "11:40 3 released till 14:00: No. 8, No. 10, No. 11"
  expect (offer(tab, 7), offer(tab, 9)) == ("Away till 14:00", "Away till 15:00")
}

test "a case that's marked ready or added afterward takes another release" {
  tab = open_tab("/")
  release(tab)
  tab.click("Mark ready, No. 6")
  add_case(tab, 2)
  expect (standing(tab, 6), offer(tab, 6)) == ("Due 14:20", "Send away till 14:15")
  expect offer(tab, 12) == "Send away till 16:00"
  release(tab)
  expect record(tab)[0] == "11:40 2 released till 14:00: No. 6, No. 12"
}

test "it goes by the lunch that's set, and new hours don't change what it did" {
  tab = open_tab("/")
  set_hours(tab, [("Lunch starts", "12:30"), ("Lunch ends", "13:20")])
  choose(tab, "Release till 13:20")
  expect away(tab) == "5, 7, 8, 9, 10, 11 till 13:20"
  set_hours(tab, [("Lunch starts", "13:00"), ("Lunch ends", "14:00")])
  tab.reload()
  expect away(tab) == "5, 7, 8, 9, 10, 11 till 13:20" and standing(tab, 5) == "Due 14:00"
}

test "during lunch it releases everyone who's waiting, and it goes when lunch ends" {
  tab = open_tab("/")
  skip(tab, 135)
  release(tab)
  expect (last_tap(tab), standing(tab, 2)) == ("8 released till 14:00", "On since 11:30")
  tab.click("Undo")
  skip(tab, 5)
  expect menu_offer(tab) is none
}

test "it isn't offered if the court doesn't sit after lunch, or there's no lunch" {
  tab = open_tab("/")
  set_hours(tab, [each(("Court rises", "14:00"), ("Lunch ends", "13:00"))])
  expect menu_offer(tab) is none
}

test "it's refused if lunch has just ended, though Menu still shows it" {
  tab = reopen_after(own_list([1]), 4h + 59m + 59.5s)
  wait(0.7s)
  release(tab)
  expect tab.is_visible("There’s nobody to release.") and last_tap(tab) == "Case 1 added"
}

test "the instructions explain Release" {
  tab = open_tab("/")
  choose(tab, "Instructions")
  for words in ["Release till", "isn’t due before lunch", "It acts once"] {
    expect tab.has_text(css("dialog .manual"), words)
  }
}
