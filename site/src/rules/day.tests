import ./cases { Change }
import ./hours { Hours, at, usual_hours }
import ./samples { list_of }

test "undoing the end of a hearing counts the time since as heard" {
  var day = Day(list_of([6]), at(10, 0))
  day.tap(:on_case(1, :call_on))
  day.set_clock(at(10, 5))
  day.tap(:on_case(1, :finish))
  day.set_clock(at(10, 20))
  expect day.list().minutes_owed(day.now) == 0
  day.undo()
  expect day.now == at(10, 20)
  expect day.list().minutes_owed(day.now) == 10
}

test "undoing a call gives back the strokes, though the time has gone" {
  var day = Day(list_of([6]), at(10, 0))
  day.tap(:on_case(1, :call_on))
  day.set_clock(at(10, 20))
  day.undo()
  expect (day.now, day.list().minutes_owed(day.now)) == (at(10, 20), 30)
}

test "new hours leave the strokes that were inked in for an overrun, and give them back unspent" {
  var day = Day(list_of([4]), at(12, 40))
  day.tap(:on_case(1, :call_on))
  day.set_clock(at(14, 15))
  for change in [Change.add_stroke, :stand_down, :mark_ready] { day.tap(:on_case(1, change)) }

  expect (day.list().cases[0].strokes, day.list().minutes_owed(day.now)) == (8, 5)
  day.tap(:set_hours(Hours { ..usual_hours, lunch_ends: day.now }))
  expect (day.list().cases[0].strokes, day.list().minutes_owed(day.now)) == (8, 20)
}

test "a refused tap leaves nothing to undo" {
  var day = Day(list_of([1]), at(10, 0))
  expect day.tap(:on_case(1, :finish)) fails :case_has_moved_on
  expect day.record.is_empty()
  day.undo()
  expect day == Day(list_of([1]), at(10, 0))
}

test "a day reads back as it was saved" (entries: List<Entry>) {
  var day = Day(list_of([1, 2, 3]), 0)
  for entry in entries {
    day.set_clock(entry.time)
    day.tap(entry.tap) catch _ { continue }
  }

  expect json.try_decode<Day>(json.encode(day)) == day
}

test "a tap that was written into the record by hand is skipped if it makes no sense" {
  taps = [Tap.on_case(1, :finish), :on_case(1, :add_stroke)]
  day = Day { opening: list_of([1]), record: taps.map(tap => Entry { time: 0, tap }), now: 0 }
  expect day.list() == list_of([2])
  expect day.counted() == [false, true]
}

type Number = Int where 1 <= it <= 2
type Length = Int where 0 <= it <= 150
type Stop = finish | stand_down | adjourn

type Event =
  | call(Number)
  | stop(Stop)
  | stroke(Number)
  | set_hours(late_by: Length, morning: Length, lunch: Length, afternoon: Length)

fn make(edit day: Day, number: Int, change: Change) { day.tap(:on_case(number, change)) }

// `log` has the case that was on in each minute since midnight.
fn minutes_sat(log: [Int?], number: Int, hours: Hours) -> Int {
  var minutes = 0
  for minute, on in log {
    is_sitting =
      hours.opens <= minute < hours.rises and not (hours.lunch_starts <= minute < hours.lunch_ends)
    if on == number and is_sitting { minutes += 1 }
  }

  minutes
}

test "a case has had just the minutes when it was on and the court sat, by the latest hours" (
  events: List<(Event, Length)>,
) {
  set_time_limit(120s)
  var day = Day(list_of([6, 40]), at(10, 0))
  var hours = usual_hours, on: Int? = none
  var log = List.filled(day.now, on)
  for (event, wait) in events {
    match event {
      :call(number) => {
        if on is some(other) { make(edit day, other, :finish) }
        if not day.list().cases[number - 1].is_ready() { make(edit day, number, :mark_ready) }
        make(edit day, number, :call_on)
        on = number
      }
      :stop(how) => if on.take() is some(number) {
        make(edit day, number, [Change.finish, :stand_down, :adjourn][Int(how)])
      }
      :stroke(number) => if day.list().cases[number - 1].is_ready() {
        if day.list().cases[number - 1].strokes * 5 < 24 * 60 {
          make(edit day, number, :add_stroke)
        } else {
          expect make(edit day, number, :add_stroke) fails :longer_than_a_day
        }
      }
      :set_hours(late_by, morning, lunch, afternoon) => {
        opens = at(9, 30) + late_by
        (lunch_starts, lunch_ends) = (opens + morning, opens + morning + lunch)
        hours = Hours { opens, lunch_starts, lunch_ends, rises: lunch_ends + afternoon + 1 }
        untouched = day.list().cases
        day.tap(:set_hours(hours))
        expect day.list().cases == untouched
      }
    }

    day.set_clock(min(day.now + wait, at(23, 59)))
    log.grow_by(day.now - log.size, on)
    list = day.list()
    var owed = 0
    for case in list.cases {
      heard = minutes_sat(log, case.number, hours)
      expect case.minutes_heard(list.hours, day.now) == heard
      if case.is_ready() { owed += 5 * max(0, case.strokes - heard / 5) }
    }

    expect list.minutes_owed(day.now) == owed
  }
}
