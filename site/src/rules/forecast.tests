import ./hours { at, usual_hours }
import ./release { release_on_offer }
import ./samples { Daytime, Party, list_of, list_with }
import ./times_to_give { come_back_time }

fn due_times(list: CourtList, now: Minute) -> List<(Int, Int)> {
  forecast(list, now).map(slot => (slot.case.number, slot.due))
}

test "an empty list has no slots" { expect forecast(list_of([]), at(10, 0)).is_empty() }

test "cases follow one another from the opening, around lunch" {
  expect due_times(list_of([35, 2, 1]), at(9, 0))
    == [(1, at(10, 0)), (2, at(12, 55)), (3, at(14, 5))]
}

test "the court passes over a party that's away, and takes them as soon as it can" {
  var list = list_of([2, 4, 4, 4])
  list.apply(:on_case(1, :send_away(at(10, 30))), at(10, 0))
  expect due_times(list, at(10, 0))
    == [(2, at(10, 0)), (3, at(10, 20)), (1, at(10, 40)), (4, at(10, 50))]
}

test "a party isn't due any sooner when the court races ahead" {
  var list = list_of([24, 2])
  list.apply(:on_case(1, :call_on), at(10, 0))
  list.apply(:on_case(2, :send_away(at(11, 45))), at(10, 0))
  list.apply(:on_case(1, :finish), at(10, 5))
  expect due_times(list, at(10, 5)) == [(2, at(11, 45))]
}

test "due times hold still during a hearing, and slip once it overruns" {
  var list = list_of([1, 4])
  list.apply(:on_case(2, :call_on), at(10, 0))
  expect due_times(list, at(10, each(0..=20)))[1] == (1, at(10, 20))
  expect due_times(list, at(10, 23))[1] == (1, at(10, 23))
}

test "the day can run out partway through a case" {
  now = at(16, 2)
  slots = forecast(list_of([4, 4, 3]), now)
  expect slots.map(slot => slot.is_reached(usual_hours)) == [true, true, false]
  expect slots.map(slot => slot.minutes_short(usual_hours, now)) == [0, 12, 15]
  expect slots.map(slot => slot.strokes_short(usual_hours, now)) == [0, 3, 3]
}

test "a case that's due as the court rises isn't reached" {
  slots = forecast(list_of([6, 1]), at(16, 0))
  expect slots.map(slot => slot.is_reached(usual_hours)) == [true, false]
}

// This sits through the day a minute at a time, and calls the first party that's there. Those on
// call are all rung at the start.
fn sit_through(parties: [Party], now: Minute) -> List<(Int, Int)> {
  var called = List<(Int, Int)>(), to_go = 0
  for minute in now..at(16, 30) {
    if minute < at(10, 0) or at(13, 0) <= minute < at(14, 0) { continue }
    for i, (strokes, told, notice) in parties {
      is_there = (told else 0) <= minute and minute - now >= (notice else 0)
      if to_go == 0 and is_there and not called.any(call => call.0 == i + 1) {
        called.push((i + 1, minute))
        to_go = strokes * 5
      }
    }

    to_go = max(0, to_go - 1)
  }

  called
}

test "the forecast agrees with sitting through the day" (parties: List<Party>, now: Daytime) {
  reached = forecast(list_with(parties), now).filter(slot => slot.is_reached(usual_hours))
  expect reached.map(slot => (slot.case.number, slot.due)) == sit_through(parties, now)
}

test "giving a party the time on offer changes nobody's turn" (parties: List<Party>, now: Daytime) {
  var list = list_with(parties)
  expected = due_times(list, now)
  for slot in forecast(list, now) {
    time = come_back_time(slot, usual_hours, now) else continue
    list.apply(:on_case(slot.case.number, :send_away(time)), now)
  }

  expect due_times(list, now) == expected
}

test "ringing a party changes nobody's turn" (parties: List<Party>, now: Daytime) {
  var list = list_with(parties)
  expected = due_times(list, now)
  for slot in forecast(list, now) {
    if slot.case.is_on_call() and slot.is_reached(usual_hours) {
      list.apply(list.ringing(slot.case.number, now), now)
    }
  }

  expect due_times(list, now) == expected
}

test "a release changes nobody's turn, and leaves nobody for a second one" (
  parties: List<Party>,
  now: Daytime,
) {
  var list = list_with(parties)
  expected = due_times(list, now)
  list.apply(:release(release_on_offer(list, now) else return), now)
  expect due_times(list, now) == expected
  expect release_on_offer(list, now) is none
}
