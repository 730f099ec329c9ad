// Ringing a party that's on call. A test's clock starts just after 09:00.
import test_tabs { BrowserTab, css, open_tab, wait }
import ./reading {
  change_case, choose, clock, confirm, court_button, last_tap, notes, offer, own_list,
  press_court_button, put_on_call, score, skip, standing,
}

with test_tabs

fn ring(tab: BrowserTab, number: Int) { tab.click(css("#case-{number} button.on-call")) }

// Such as "Due 12:40, Away till 12:15".
fn row(tab: BrowserTab, number: Int) -> Text { "{standing(tab, number)}, {offer(tab, number)}" }

fn one_case_on_call() -> BrowserTab {
  tab = own_list([6])
  put_on_call(tab, 1, 30)
  tab
}

// The page is closed for the wait, so that the test needn't run each tick of its clock.
fn reopen_after(edit tab: BrowserTab, time: Duration) {
  tab.close()
  wait(time)
  tab = open_tab("/")
}

test "ringing gives a party their notice from the tap, and Undo doesn't rewind it" {
  tab = open_tab("/")
  put_on_call(tab, 5, 20)
  expect row(tab, 5) == "Due 12:40, On call Ring for 12:00"
  expect score(tab) == "280 owed, 230 left, Over by 50"
  skip(tab, 15)
  press_court_button(tab, "End No. 2")
  press_court_button(tab, "Call No. 3")
  ring(tab, 5)
  expect (row(tab, 5), last_tap(tab)) == ("Due 12:40, Away till 12:15", "No. 5 rung, told 12:15")
  skip(tab, 10)
  tab.click("Undo")
  expect offer(tab, 5) == "On call Ring for 12:25"
}

test "ringing never brings forward a time that was given" {
  tab = open_tab("/")
  change_case(tab, 4, "14:30")
  put_on_call(tab, 4, 10)
  expect row(tab, 4) == "Due 14:40, On call Ring for 14:30"
  ring(tab, 4)
  expect row(tab, 4) == "Due 14:40, Away till 14:30"
  tab.click("Undo")
  change_case(tab, 4, "They’re here")
  expect row(tab, 4) == "Due 12:25, Send away till 12:15"
}

test "a case has no Ring until it's ready" {
  tab = open_tab("/")
  put_on_call(tab, 6, 30)
  expect (offer(tab, 6), score(tab)) == ("Mark ready", "280 owed, 230 left, Over by 50")
  tab.click("Mark ready, No. 6")
  tab.reload()
  expected = ("Due 14:20, On call Ring for 12:10", "310 owed, 230 left, Over by 80")
  expect (row(tab, 6), score(tab)) == expected
  for label in ["Put off to another day", "Put back on the list"] { change_case(tab, 6, label) }

  expect (row(tab, 6), score(tab)) == expected
}

test "the main button rings the next case, whose notice runs through lunch" {
  var tab = one_case_on_call()
  expect (standing(tab, 1), court_button(tab)) == ("Due 10:00", "Ring No. 1: For 10:00")
  reopen_after(edit tab, 40m)
  expect standing(tab, 1) == "Due 10:10"
  reopen_after(edit tab, 3h)
  expect (clock(tab), row(tab, 1)) == ("12:40", "Due 14:00, On call Ring for 14:00")
  reopen_after(edit tab, 1h)
  press_court_button(tab, "Ring No. 1")
  expect (offer(tab, 1), court_button(tab)) == ("Away till 14:10", "Call No. 1: Not before 14:10")
}

test "a party that's never rung ends up too late, and is carried over without their notice" {
  var tab = one_case_on_call()
  reopen_after(edit tab, 6h + 59m)
  expect row(tab, 1) == "Due 16:29, On call Ring for 16:29"
  reopen_after(edit tab, 1m)
  expect row(tab, 1) == "Not reached, On call Too late"
  expect tab.count(css(".place button")) == 0 and tab.is_disabled(css("button.court"))
  reopen_after(edit tab, 17h)
  tab.click("Carry over 1 case")
  confirm(tab, "Carry over")
  expect (notes(tab, 1), offer(tab, 1)) == ("30 min", "Send away till 09:45")
}

test "a Ring is timed by the tap, even if the page hasn't ticked yet" {
  var tab = one_case_on_call()
  (later, shown, outcome) = each(
    (1h, "10:30", "No. 1 rung, told 10:31"),
    (6h + 59m, "16:29", "It’s too late to ring them today."),
  )

  reopen_after(edit tab, later + 59.5s)
  wait(0.7s)
  expect offer(tab, 1).ends_with(shown)
  tab.click(css(each("button.on-call", "button.court")))
  expect tab.is_visible(outcome)
}

test "a double click on End doesn't ring the next case" {
  var tab = own_list([1, 1])
  put_on_call(tab, 2, 10)
  reopen_after(edit tab, 1h)
  press_court_button(tab, "Call No. 1")
  tab.double_click(css("button.court"))
  expect (last_tap(tab), court_button(tab)) == ("No. 1 ended", "Ring No. 2: For 10:10")
}

test "each new action is one line of the record, which outlasts a reload" {
  tab = open_tab("/")
  put_on_call(tab, 5, 20)
  ring(tab, 5)
  put_on_call(tab, 5, 10)
  change_case(tab, 5, "They’re here")
  tab.reload()
  choose(tab, "Record of taps")
  expect tab.texts(css("dialog .record li")) == [
    "11:40 No. 5 is here",
    "11:40 No. 5 on call, 10 min",
    "11:40 No. 5 rung, told 12:00",
    "11:40 No. 5 on call, 20 min",
  ]
}
