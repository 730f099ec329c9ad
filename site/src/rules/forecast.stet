// Works out when each ready case is due. The court takes the list in order, but passes over a party
// that's away or on call, and only sits idle if there's nobody else to hear.
import ./cases { Case, stroke_minutes, strokes_left, time_to_go }
import ./court_list { CourtList }
import ./hours { Hours, Minute }

// A case's place in the day. The page takes every due time that it shows from one of these, so the
// claim keeps it from showing a party as due before the time that they were given.
pub type Slot { pub readonly case: Case, pub readonly due: Int, pub readonly ends: Int }
  claim if @case.told is some(time) { @due >= time }

pub fn forecast(list: CourtList, now: Minute) -> List<Slot> {
  // Every ready case gets one slot, and no other case gets any.
  spec ready = list.cases.filter(case => case.stage is :waiting | :being_heard(_))
  claim is_permutation(result.map(slot => slot.case), ready)

  // Nobody is due in the past, at lunch, or while the case ahead of them is still being heard.
  claim every slot in result {
    slot.due >= now and not (list.hours.lunch_starts <= slot.due < list.hours.lunch_ends)
  }

  claim every i in 1..result.size { result[i - 1].ends <= result[i].due }

  // A party on call is never due sooner than their notice from now.
  claim every slot in result {
    if slot.case.notice is some(notice) { slot.due >= now + notice }
  }

  // A case that's to end today gets just the sitting time that it still needs.
  claim every slot in result {
    if slot.ends <= list.hours.rises {
      list.hours.sitting_between(slot.due, slot.ends) == slot.case.minutes_to_go(list.hours, now)
    }
  }

  // A case that won't end today gets all the sitting time that's left.
  claim every slot in result {
    slot.due <= slot.ends and gets_what_fits(slot, list.hours, now)
  }

  // Nobody waits for nothing: each is due as soon as the court is free and they're back.
  claim every i, slot in result {
    slot.due == could_start(slot.case, list.hours, free_before(result, i, now), now)
  }

  // The hearing that's on comes first. After that, it's always a party that can start soonest.
  claim every i in 1..result.size { result[i].case.stage is not :being_heard(_) }
  claim every later in 0..result.size {
    every i in 0..later { may_precede(result, i, result[later].case, list.hours, now) }
  }

  var queue = list.cases.filter(case => case.is_ready())
  var slots = List<Slot>()
  while not queue.is_empty() {
    invariant is_permutation(slots.map(slot => slot.case) + queue, ready)
    invariant every slot in slots {
      now <= slot.due <= slot.ends and not list.hours.is_lunch(slot.due)
    }

    invariant queue.count(case => case.is_being_heard()) <= if slots.is_empty() { 1 } else { 0 }
    invariant every case in queue {
      every i in 0..slots.size { may_precede(slots, i, case, list.hours, now) }
    }

    free_from = slots.last()?.ends else now
    case = queue.remove(next_to_hear(queue, list.hours, free_from, now))
    due = earliest_start(case, list.hours, free_from, now)
    ends = list.hours.end_of_hearing(due, case.minutes_to_go(list.hours, now))
    slots.push(Slot { case, due, ends })
  }

  slots
}

spec fn gets_what_fits(slot: Slot, hours: Hours, now: Minute) -> Bool {
  room = hours.sitting_between(slot.due, hours.rises)
  hours.sitting_between(slot.due, slot.ends) == min(time_to_go(slot.case, hours, now), room)
}

spec fn free_before(slots: [Slot], i: Int, now: Minute) -> Int {
  require 0 <= i < slots.size

  if i == 0 { now } else { slots[i - 1].ends }
}

spec fn may_precede(slots: [Slot], i: Int, other: Case, hours: Hours, now: Minute) -> Bool {
  require 0 <= i < slots.size

  slots[i].case.stage is :being_heard(_)
    or slots[i].due <= could_start(other, hours, free_before(slots, i, now), now)
}

spec fn could_start(case: Case, hours: Hours, free_from: Int, now: Minute) -> Int {
  back = if case.told is some(time) and time > free_from { time } else { free_from }
  hours.next_start(if case.notice is some(notice) { max(back, now + notice) } else { back })
}

fn earliest_start(case: Case, hours: Hours, free_from: Int, now: Minute) -> Int {
  hours.next_start(max(free_from, case.here_from(now)))
}

// A hearing that has begun goes on. Otherwise it's whoever can start soonest, in the list's order.
fn next_to_hear(queue: [Case], hours: Hours, free_from: Int, now: Minute) -> Size {
  if queue.find_where(case => case.is_being_heard()) is some(index) { return index }
  starts = queue.map(case => earliest_start(case, hours, free_from, now))
  soonest = starts.min()
  starts.find_where(start => start == soonest) else panic("the queue is empty")
}

// Whether the case belongs above the heavy rule. That doesn't depend on its own strokes, so a row
// never jumps across the rule from under the thumb that's tapping it.
pub fn Slot.is_reached(self, hours: Hours) -> Bool { @due < hours.rises or @case.is_being_heard() }

// The minutes of this case that would still be unheard when the court rises.
pub fn Slot.minutes_short(self, hours: Hours, now: Minute) -> Int {
  @case.minutes_to_go(hours, now) - hours.sitting_between(@due, @ends)
}

pub fn Slot.strokes_short(self, hours: Hours, now: Minute) -> Int {
  @minutes_short(hours, now).ceil_div(stroke_minutes)
}

// What won't fit is what the case needs, less the sitting time that's left when it's due. So the
// page never has more strokes to turn red than are unspent.
pub proof fn shortfall_is_what_wont_fit(list: CourtList, now: Minute) {
  claim if forecast(list, now) returns slots {
    every slot in slots {
      room = list.hours.sitting_between(slot.due, list.hours.rises)
      slot.minutes_short(list.hours, now) == max(0, time_to_go(slot.case, list.hours, now) - room)
        and 0 <= slot.strokes_short(list.hours, now) <= strokes_left(slot.case, list.hours, now)
    }
  }
}
