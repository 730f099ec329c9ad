import ./hours { at }
import ./samples { list_of }

test "undoing the end of a hearing counts the time since as heard" {
  var day = Day(list_of([6]), at(10, 0))
  day.tap(:on_case(1, :call_on))
  day.set_clock(at(10, 5))
  day.tap(:on_case(1, :finish))
  day.set_clock(at(10, 20))
  expect day.list().minutes_owed(day.now) == 0
  day.undo()
  expect day.now == at(10, 20)
  expect day.list().minutes_owed(day.now) == 10
}

test "undoing a call gives back the strokes, though the time has gone" {
  var day = Day(list_of([6]), at(10, 0))
  day.tap(:on_case(1, :call_on))
  day.set_clock(at(10, 20))
  day.undo()
  expect (day.now, day.list().minutes_owed(day.now)) == (at(10, 20), 30)
}

test "a refused tap leaves nothing to undo" {
  var day = Day(list_of([1]), at(10, 0))
  expect day.tap(:on_case(1, :finish)) fails :out_of_date
  expect day.record.is_empty()
  day.undo()
  expect day == Day(list_of([1]), at(10, 0))
}

test "a day reads back as it was saved" (entries: List<Entry>) {
  var day = Day(list_of([1, 2, 3]), 0)
  for entry in entries {
    day.set_clock(entry.time)
    day.tap(entry.tap) catch _ { continue }
  }

  expect json.try_decode<Day>(json.encode(day)) == day
}

test "a tap that was written into the record by hand is skipped if it makes no sense" {
  taps = [Tap.on_case(1, :finish), :on_case(1, :add_stroke)]
  day = Day { opening: list_of([1]), record: taps.map(tap => Entry { time: 0, tap }), now: 0 }
  expect day.list() == list_of([2])
}
