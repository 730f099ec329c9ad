// Ringing a party that's on call, and the reminder to. A test's clock starts just after 09:00.
import test_tabs { BrowserTab, css, open_tab, wait }
import ./helpers/opening { own_list, reopen_after }
import ./helpers/reading {
  clock, court_button, last_tap, notes, offer, reminder, rows, score, standing,
}
import ./helpers/steps { carry_over, change_case, choose, press_court_button, put_on_call, skip }

with test_tabs

fn ring(tab: BrowserTab, number: Int) { tab.click(css("#case-{number} button.on-call")) }

// Such as "Due 12:40, Away till 12:15".
fn row(tab: BrowserTab, number: Int) -> Text { "{standing(tab, number)}, {offer(tab, number)}" }

fn one_case_on_call() -> BrowserTab {
  tab = own_list([6])
  put_on_call(tab, 1, 30)
  tab
}

test "ringing gives a party their notice from the tap, and Undo doesn't rewind it" {
  tab = open_tab("/")
  put_on_call(tab, 5, 20)
  expect row(tab, 5) == "Due 12:40, On call Ring for 12:00"
  expect score(tab) == "280 owed, 230 left, Over by 50"
  skip(tab, 15)
  press_court_button(tab, "End No. 2")
  expect reminder(tab) is none
  press_court_button(tab, "Call No. 3")
  expect reminder(tab) == "Ring now: No. 5"
  tab.click("Ring now / for 12:15, No. 5")
  expect reminder(tab) is none
  expect (row(tab, 5), last_tap(tab)) == ("Due 12:40, Away till 12:15", "No. 5 rung, told 12:15")
  skip(tab, 10)
  tab.click("Undo")
  expect offer(tab, 5) == "Ring now for 12:25"
}

test "ringing never brings forward a time that was given" {
  tab = open_tab("/")
  change_case(tab, 4, "14:30")
  put_on_call(tab, 4, 10)
  expect row(tab, 4) == "Due 14:40, On call Ring for 14:30"
  ring(tab, 4)
  expect row(tab, 4) == "Due 14:40, Away till 14:30"
  tab.click("Undo")
  change_case(tab, 4, "They’re here")
  expect row(tab, 4) == "Due 12:25, Send away till 12:15"
}

test "a case has no Ring until it's ready" {
  tab = open_tab("/")
  put_on_call(tab, 6, 30)
  expect (offer(tab, 6), score(tab)) == ("Mark ready", "280 owed, 230 left, Over by 50")
  tab.click("Mark ready, No. 6")
  tab.reload()
  expected = ("Due 14:20, On call Ring for 12:10", "310 owed, 230 left, Over by 80")
  expect (row(tab, 6), score(tab)) == expected
  for label in ["Put off to another day", "Put back on the list"] { change_case(tab, 6, label) }

  expect (row(tab, 6), score(tab)) == expected
}

test "the main button rings the next case, whose notice runs through lunch" {
  var tab = one_case_on_call()
  expect (standing(tab, 1), court_button(tab)) == ("Due 10:00", "Ring No. 1: For 10:00")
  tab = reopen_after(tab, 40m)
  expect standing(tab, 1) == "Due 10:10"
  tab = reopen_after(tab, 3h)
  expect (clock(tab), row(tab, 1)) == ("12:40", "Due 14:00, On call Ring for 14:00")
  tab = reopen_after(tab, 1h)
  press_court_button(tab, "Ring No. 1")
  expect (offer(tab, 1), court_button(tab)) == ("Away till 14:10", "Call No. 1: Not before 14:10")
}

test "a party that's never rung ends up too late, and is carried over without their notice" {
  var tab = reopen_after(one_case_on_call(), 6h + 59m)
  expect row(tab, 1) == "Due 16:29, Ring now for 16:29"
  tab = reopen_after(tab, 1m)
  expect row(tab, 1) == "Not reached, On call Too late" and reminder(tab) is none
  expect tab.count(css(".place button")) == 0 and tab.is_disabled(css("button.court"))
  tab = reopen_after(tab, 17h)
  carry_over(tab, cases: 1)
  expect (notes(tab, 1), offer(tab, 1)) == ("30 min", "Send away till 09:45")
}

test "a Ring is timed by the tap, even if the page hasn't ticked yet" {
  (later, shown, outcome) = each(
    (1h, "10:30", "No. 1 rung, told 10:31"),
    (6h + 59m, "16:29", "It’s too late to ring them today."),
  )

  tab = reopen_after(one_case_on_call(), later + 59.5s)
  wait(0.7s)
  expect offer(tab, 1).ends_with(shown)
  tab.click(css(each("button.on-call", "button.court")))
  expect tab.is_visible(outcome)
}

test "going on call, a Ring and They’re here are each a line of the record, after a reload too" {
  tab = open_tab("/")
  put_on_call(tab, 5, 20)
  ring(tab, 5)
  put_on_call(tab, 5, 10)
  change_case(tab, 5, "They’re here")
  tab.reload()
  choose(tab, "Record of taps")
  expect tab.texts(css("dialog .record li")) == [
    "11:40 No. 5 is here",
    "11:40 No. 5 on call, 10 min",
    "11:40 No. 5 rung, told 12:00",
    "11:40 No. 5 on call, 20 min",
  ]
}

test "the reminder names the soonest due first, and a party that isn't rung loses its turn" {
  tab = open_tab("/")
  put_on_call(tab, 3, 30)
  put_on_call(tab, 4, 10)
  expect rows(tab, ".reached")[1..4] == ["4 Due 11:55", "3 Due 12:10", "5 Due 12:40"]
  expect reminder(tab) == "Ring now: No. 4, No. 3" and tab.count(css(".urgent")) == 2
  tab.click("Undo")
  skip(tab, 5)
  expect rows(tab, ".reached")[1..4] == ["4 Due 11:55", "5 Due 12:10", "3 Due 12:50"]
  expect (offer(tab, 3), last_tap(tab)) == ("On call Ring for 12:15", "No. 3 on call, 30 min")
  expect reminder(tab) is none and tab.count(css(".urgent")) == 0
}

test "the reminder comes by itself, before the court opens and during lunch" {
  (later, before, after) = each((24m, "09:24", "09:25"), (4h + 24m, "13:24", "13:25"))
  tab = reopen_after(one_case_on_call(), later)
  expect clock(tab) == before and reminder(tab) is none
  wait(61s)
  expect clock(tab) == after and reminder(tab) == "Ring now: No. 1"
}

test "both lines can be read on a small phone" {
  tab = reopen_after(one_case_on_call(), 6h + 45m)
  tab.resize(320, 568)
  expect standing(tab, 1) == "Due 16:15"
  expect tab.texts(css(".scoreboard p")) == ["30 min idle, 15 min won’t fit", "Ring now: No. 1"]
  expect_nothing_covered(tab)
}

fn expect_nothing_covered(tab: BrowserTab) {
  var bottom = 0.0
  for part in [".masthead", ".balance dt", ".balance dd", ".shortfall", ".reminder", ".case-list"] {
    box = tab.bounding_box(css(part))
    expect box.y >= bottom and box.height > 14.0
    bottom = box.y + box.height
  }

  expect not tab.overflows_horizontally(css("html"))
}

test "a long reminder wraps, and neither moves the rows nor covers them" {
  set_time_limit(120s)
  var tab = own_list([1, 1, 1, 1, 1, 1, 1, 1, 1, 4])
  for i, notice in [10, 10, 20, 20, 30, 30, 30] { put_on_call(tab, i + 3, notice) }

  change_case(tab, 10, "16:15")
  tab = reopen_after(tab, 1h)
  tab.resize(320, 568)
  top = tab.bounding_box(css(".pinned")).height
  expect reminder(tab) == "Ring now: No. 3, No. 4, No. 5, No. 6, No. 7, No. 8"
  expect tab.bounding_box(css(".reminder")).height > 30.0
  expect_nothing_covered(tab)
  for number in 3..=8 {
    ring(tab, number)
    expect tab.bounding_box(css(".pinned")).height == top
  }

  expect reminder(tab) is none
}
