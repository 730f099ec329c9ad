// What the score's three figures leave out: the court can sit idle, and then run out of time.
import ./cases { time_to_go }
import ./court_list { CourtList }
import ./forecast { Slot, forecast }
import ./hours { Hours, Minute }

pub data Shortfall { idle: Int, wont_fit: Int }

// `slots` is the whole forecast, since the court also waits for a party that won't be reached.
pub fn Shortfall.new(slots: [Slot], hours: Hours, now: Minute) -> Shortfall {
  claim result.wont_fit == needed(slots, hours, now) - given(slots, hours)

  // Until the last case is over, each sitting minute is either given to a case or idle.
  claim if follow_one_another(slots, now) {
    result.idle + given(slots, hours) == hours.sitting_between(now, slots.last()?.ends else now)
  }

  var idle = 0, wont_fit = 0, free_from: Int = now
  for i, slot in slots {
    invariant free_from == if i == 0 { now } else { slots[i - 1].ends }
    invariant if follow_one_another(slots, now) {
      idle + given(slots[..i], hours) == hours.sitting_between(now, free_from)
    }

    idle += hours.sitting_between(free_from, slot.due)
    wont_fit += slot.minutes_short(hours, now)
    free_from = slot.ends
  }

  Shortfall { idle, wont_fit }
}

pub fn Shortfall.needs_warning(self) -> Bool { @idle > 0 and @wont_fit > 0 }

spec fn needed(slots: [Slot], hours: Hours, now: Minute) -> Int {
  slots.sum(slot => time_to_go(slot.case, hours, now))
}

spec fn given(slots: [Slot], hours: Hours) -> Int {
  slots.sum(slot => Int(hours.sitting_between(slot.due, slot.ends)))
}

spec fn follow_one_another(slots: [Slot], now: Minute) -> Bool {
  every i, slot in slots {
    now <= slot.due <= slot.ends and (i == 0 or slots[i - 1].ends <= slot.due)
  }
}

// The clerk never reads "To spare" without the warning, while there are minutes that won't fit.
pub proof fn time_to_spare_never_misleads(list: CourtList, now: Minute) {
  claim if forecast(list, now) returns slots
      and Shortfall(slots, list.hours, now) returns shortfall
      and list.minutes_owed(now) returns owed {
    if owed <= list.hours.sitting_left(now) and shortfall.wont_fit > 0 { shortfall.needs_warning() }
  }

  if forecast(list, now) returns slots and list.minutes_owed(now) returns owed {
    ready = list.cases.filter(case => case.stage is :waiting | :being_heard(_))
    prove follow_one_another(slots, now)
    prove needed(slots, list.hours, now)
      == slots.map(slot => slot.case).sum(case => time_to_go(case, list.hours, now))
    prove needed(slots, list.hours, now) == ready.sum(case => time_to_go(case, list.hours, now))
    prove needed(slots, list.hours, now) <= owed
  }
}
