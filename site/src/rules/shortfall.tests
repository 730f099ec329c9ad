import ./cases { Change, Notice }
import ./hours { at }
import ./samples { Daytime, Estimate, list_of, list_with }

fn figures(list: CourtList, now: Minute) -> (Int, Int) {
  shortfall = Shortfall(forecast(list, now), list.hours, now)
  (shortfall.idle, shortfall.wont_fit)
}

test "the court isn't idle once the last case is over, or for a case that isn't ready" {
  var list = list_of([2, 2])
  for change in [Change.send_away(at(15, 0)), :stand_down] { list.apply(:on_case(2, change), 0) }

  expect figures(each(list, list_of([])), at(9, 0)) == (0, 0)
}

test "what won't fit of a part-heard case is counted to the minute" {
  var list = list_of([6])
  list.apply(:on_case(1, :call_on), at(10, 0))
  for change in [Change.stand_down, :mark_ready, :send_away(at(16, 19))] {
    list.apply(:on_case(1, change), at(10, 7))
  }

  expect figures(list, at(10, 7)) == (312, 12)
}

// This sits through the day a minute at a time, and works on whatever has turned up by then.
fn sit_through(parties: [(Estimate, Daytime, Notice?)], now: Minute) -> (Int, Int) {
  asked = parties.sum(party => party.0 * 5)
  var heard = 0, idle = 0
  for minute in now..at(16, 30) {
    if minute < at(10, 0) or at(13, 0) <= minute < at(14, 0) { continue }
    there =
      parties.filter(((_, told, notice)) => told <= minute and minute - now >= (notice else 0))
    arrived = there.sum(party => party.0 * 5)
    if heard < arrived { heard += 1 } else if heard < asked { idle += 1 }
  }

  (idle, asked - heard)
}

// Every party is given a time, so that the court is often idle.
test "both figures agree with sitting through the day" (
  parties: List<(Estimate, Daytime, Notice?)>,
  now: Daytime,
) {
  list = list_with(parties.map(((strokes, told, notice)) => (strokes, some(told), notice)))
  expect figures(list, now) == sit_through(parties, now)
}
