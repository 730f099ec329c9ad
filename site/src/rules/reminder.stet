// When to ring a party on call. The hearing that's on may collapse at any moment, so its time isn't
// trusted.
import ./cases { Case, time_to_go }
import ./court_list { CourtList }
import ./forecast { Slot, forecast }
import ./hours { Minute }
import ./running_order { starts_today }

const minutes_to_make_the_call = 5

// `slots` is the list's forecast.
pub fn to_ring_now(slots: [Slot], list: CourtList, now: Minute) -> List<Slot> {
  claim result == slots.filter(slot => is_time_to_ring(slot, list, now))

  hearing: read Case? = list.cases.first_where(case => case.is_being_heard())
  margin = minutes_to_make_the_call + (hearing?.minutes_to_go(list.hours, now) else 0)
  prove margin == 5 + untrusted(list, now)
  slots.filter(slot => {
    notice = slot.case.notice else return false
    slot.is_reached(list.hours) and slot.due - now <= notice + margin
  })
}

spec fn is_time_to_ring(slot: Slot, list: CourtList, now: Minute) -> Bool {
  slot.case.notice is some(notice)
    and starts_today(slot, list.hours)
    and slot.due - now <= notice + 5 + untrusted(list, now)
}

spec fn untrusted(list: CourtList, now: Minute) -> Int {
  list.cases.sum(case => {
    if case.stage is :being_heard(_) { time_to_go(case, list.hours, now) } else { 0 }
  })
}

// The clerk is never told to ring a party whose row says that it's too late.
pub proof fn whoever_is_named_can_be_rung(list: CourtList, now: Minute) {
  claim if forecast(list, now) returns slots and to_ring_now(slots, list, now) returns named {
    every slot in named {
      slot.case.ring_time(list.hours, now) is some(time) and time <= slot.due
    }
  }
}
