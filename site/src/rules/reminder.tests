import ./hours { at }
import ./samples { list_of }

fn named(list: CourtList, now: Minute) -> List<Int> {
  to_ring_now(forecast(list, now), list, now).map(slot => slot.case.number)
}

test "the hearing's time to go counts to the minute, and an overrun takes nothing off" {
  var list = list_of([4, 1])
  list.apply(:on_case(1, :call_on), at(10, 0))
  list.apply(:on_case(2, :send_away(at(10, 36))), at(10, 0))
  list.apply(:on_case(2, :go_on_call(10)), at(10, 0))
  minute = each(0..45)
  expect named(list, at(10, minute)).has(2) == (minute >= 21)
}

test "a party below the rule isn't named, however soon they're due" {
  var list = list_of([2, 1])
  list.apply(:on_case(2, :go_on_call(10)), at(16, 0))
  expect named(list, at(16, 19)) == [2]
  expect named(list, at(16, 20)).is_empty()
}

test "a case that's held or put off isn't named" {
  var list = list_of([1])
  now = at(11, 0)
  list.apply(:on_case(1, :go_on_call(10)), now)
  expect named(list, now) == [1]
  list.apply(:on_case(1, each(:stand_down, :adjourn)), now)
  expect named(list, now).is_empty()
}
