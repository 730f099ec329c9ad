// The times that a party can be sent away till: the one on its row, and those in its panel.
import ./forecast { Slot }
import ./hours { Hours, Minute }

const quarter_hour = 15
const half_hour = 30
const minutes_to_settle = 5
const shortest_break = 10

// The time to offer a party who asks whether they can go, or none if they'd better stay. Those who
// may not be reached are asked back for the last half hour, in case the list collapses.
pub fn come_back_time(slot: Slot, hours: Hours, now: Minute) -> Minute? {
  // A party that's waiting here is offered the last time that will do, if there is one.
  spec is_here = slot.case.stage is not :being_heard(_)
    and (slot.case.told else now) <= now
    and slot.case.notice is none
  claim if result is some(time) { is_here and will_do(time, slot.due, hours, now) }
  claim every time: Minute {
    if is_here and will_do(time, slot.due, hours, now) {
      result is some(offered) and time <= offered
    }
  }

  if slot.case.is_being_heard() or slot.case.is_away(now) or slot.case.is_on_call() { return none }
  latest = min(slot.due - minutes_to_settle, try start_of_last_half_hour(hours))
  time = latest.floor_div(quarter_hour) * quarter_hour
  if time >= now + shortest_break { time } else { none }
}

// This is none if the court doesn't sit for that long.
fn start_of_last_half_hour(hours: Hours) -> Int? {
  for time in reverse 0..hours.rises {
    if hours.sitting_left(time) >= half_hour { return time }
  }

  none
}

// They get a real break, and are back before their turn. The court then still has half an hour to
// sit, wherever lunch falls.
spec fn will_do(time: Minute, due: Int, hours: Hours, now: Minute) -> Bool {
  time % 15 == 0 and now + 10 <= time and time + 5 <= due and hours.sitting_left(time) >= 30
}

// The quarter hours still to come at which the court will be sitting.
pub fn times_to_choose_from(hours: Hours, now: Minute) -> List<Minute> {
  var times = List<Minute>()
  for time in 0..hours.rises by quarter_hour {
    if time > now and time == hours.next_start(time) { times.push(time) }
  }

  times
}
