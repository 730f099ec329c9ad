import ./hours { at }
import ./samples { list_of }

fn gaps(list: CourtList, now: Minute) -> List<List<Gap>> {
  RunningOrder(list, now).reached.map(turn => turn.gaps_before)
}

test "lunch is never counted as idle time" {
  var list = list_of([2, 2])
  list.apply(:on_case(2, :send_away(at(14, 15))), at(12, 0))
  expect gaps(list, at(12, 0)) == [[], [:idle(50), :lunch, :idle(15)]]
  expect gaps(list, at(13, 30)) == [[:lunch], [:idle(5)]]
}

test "lunch comes between two cases, unless one of them breaks for it" {
  expect gaps(list_of([2, 2]), at(12, 50)) == [[], [:lunch]]
  expect gaps(list_of([2, 2]), at(12, 55)) == [[], []]
}
