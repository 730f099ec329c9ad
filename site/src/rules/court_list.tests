import ./hours { at, usual_hours }
import ./samples { list_of }

test "only the unspent strokes on ready cases are owed" {
  var list = list_of([4, 8, 16, 32])
  now = at(10, 0)
  expect list.minutes_owed(now) == 300
  list.apply(:on_case(2, :send_away(at(14, 0))), now)
  expect list.minutes_owed(now) == 300
  list.apply(:on_case(3, :stand_down), now)
  expect list.minutes_owed(now) == 220
  list.apply(:on_case(4, :adjourn), now)
  expect list.minutes_owed(now) == 60
  list.apply(:on_case(1, :call_on), now)
  expect list.minutes_owed(at(10, 7)) == 55
  expect list.minutes_owed(at(12, 0)) == 40
}

test "the court hears one case at a time" {
  var list = list_of([1, 1])
  list.apply(:on_case(1, :call_on), at(10, 0))
  expect list.apply(:on_case(2, :call_on), at(10, 30)) fails :court_is_busy
  list.apply(:on_case(1, :finish), at(10, 30))
  list.apply(:on_case(2, :call_on), at(10, 30))
}

fn order_after(tap: Tap) -> List<Int> {
  var list = list_of([1, 1, 1, 1])
  list.apply(tap, 0)
  list.cases.map(case => case.number)
}

test "a case moves up or down, and keeps its number" {
  expect order_after(:move(4, 2)) == [1, 4, 2, 3]
  expect order_after(:move(1, 4)) == [2, 3, 1, 4]
  expect order_after(:move(2, none)) == [1, 3, 4, 2]
  expect order_after(:move(2, 2)) == [1, 2, 3, 4]
  expect order_after(:move(2, 9)) fails :case_has_moved_on
}

test "moving a part-heard case doesn't give it back the time that it has had" {
  var list = list_of([6, 1])
  list.apply(:on_case(1, :call_on), at(10, 0))
  for change in [Change.stand_down, :mark_ready] { list.apply(:on_case(1, change), at(10, 12)) }

  unmoved = list.cases
  list.apply(:move(1, none), at(10, 15))
  expect list.cases == unmoved.reversed() and list.minutes_owed(at(10, 15)) == 25
}

test "a lunch that ran late isn't charged to the hearing that's on, once the hours say so" {
  var list = list_of([12])
  list.apply(:on_case(1, :call_on), at(12, 40))
  now = at(14, 15)
  expect list.minutes_owed(now) == 25
  list.apply(:set_hours(Hours { ..usual_hours, lunch_ends: now }), now)
  expect list.minutes_owed(now) == 40
}

test "new hours recount a hearing that has stopped, as well as the one that's on" {
  var list = list_of([12])
  list.apply(:on_case(1, :call_on), at(10, 0))
  for change in [Change.stand_down, :mark_ready, :call_on] {
    list.apply(:on_case(1, change), at(10, 20))
  }

  now = at(10, 30)
  expect list.minutes_owed(now) == 30
  list.apply(:set_hours(Hours { ..usual_hours, opens: now }), now)
  expect list.minutes_owed(now) == 60
}

test "a new day's list keeps only the unspent strokes, and who isn't ready" {
  var list = list_of([1, 6, 2])
  for tap in [Tap.on_case(1, :adjourn), :on_case(2, :call_on), :on_case(3, :stand_down)] {
    list.apply(tap, at(16, 10))
  }

  carried = list.carried_over(at(23, 59)).cases.map(case => (case.number, case.strokes, case.stage))
  expect carried == [(1, 2, :waiting), (2, 2, :not_ready)]
}

test "an estimate can't be longer than a day" {
  var list = list_of([287])
  list.apply(:on_case(1, :add_stroke), 0)
  expect list.apply(:on_case(1, :add_stroke), 0) fails :longer_than_a_day
  expect list_of([each(289, 72_057_594_037_927_936)]) fails :longer_than_a_day
}

fn release_till_two(numbers: List<Int>) -> Tap { :release(Release { numbers, until: at(14, 0) }) }

test "a release gives its time to just the cases that it names, which are still owed" {
  var list = list_of([1, 2, 4])
  now = at(11, 0)
  list.apply(:on_case(3, :send_away(at(13, 59))), now)
  list.apply(release_till_two([1, 3]), now)
  expect list.cases.map(case => case.told) == [some(at(14, 0)), none, some(at(14, 0))]
  expect list.minutes_owed(now) == 35
}

test "a release is refused whole if it names a case that can't be released" {
  var list = list_of([1, 1])
  now = at(11, 0)
  change: Change = each(
    :call_on,
    :stand_down,
    :adjourn,
    :go_on_call(10),
    :send_away(at(14, 0)),
    :send_away(at(15, 0)),
  )

  list.apply(:on_case(2, change), now)
  untouched = list
  expect list.apply(release_till_two([1, 2]), now) fails :case_has_moved_on
  expect list == untouched
}

test "a release has to name listed cases, and a time that's still to come" {
  var list = list_of([1])
  expect list.apply(release_till_two([]), at(11, 0)) fails :nobody_to_release
  expect list.apply(release_till_two([2]), at(11, 0)) fails :case_has_moved_on
  expect list.apply(release_till_two([1]), at(14, 0)) fails :time_has_passed
}
