// The court's hours, and the arithmetic of sitting time.
import json { Json }
import time { TimeOfDay }

pub const last_minute = 24 * 60 - 1

// A time of day, in minutes since midnight.
pub type Minute = Int where 0 <= it <= last_minute

pub fn at(hour: Int, minute: Int) -> Minute { hour * 60 + minute }

pub fn minute_of(time: TimeOfDay) -> Minute { at(time.hour, time.minute) }

pub fn time_of(minute: Minute) -> TimeOfDay { TimeOfDay.from_ms_since_midnight(minute * 60_000) }

// Lunch may be empty, or fall outside the sitting, as it does when the court only sits a morning.
pub data Hours { opens: Minute, lunch_starts: Minute, lunch_ends: Minute, rises: Minute }
  where opens < rises and lunch_starts <= lunch_ends

pub Hours is Json

pub const usual_hours = Hours {
  opens: at(10, 0),
  lunch_starts: at(13, 0),
  lunch_ends: at(14, 0),
  rises: at(16, 30),
}

pub fn Hours.is_lunch(self, time: Int) -> Bool { @lunch_starts <= time < @lunch_ends }

// This is what sitting time means: each minute when the court is open and isn't at lunch.
pub spec fn counted_one_by_one(hours: Hours, from: Int, to: Int) -> Int {
  decreases to - from

  if to <= from { return 0 }
  is_open = hours.opens <= from and from < hours.rises
  is_at_lunch = hours.lunch_starts <= from and from < hours.lunch_ends
  (if is_open and not is_at_lunch { 1 } else { 0 }) + counted_one_by_one(hours, from + 1, to)
}

pub fn Hours.is_sitting(self, now: Minute) -> Bool {
  claim result == (counted_one_by_one(self, now, now + 1) == 1)

  @opens <= now < @rises and not @is_lunch(now)
}

pub fn Hours.sitting_between(self, from: Int, to: Int) -> Minute {
  (start, end) = (max(from, @opens), min(to, @rises))
  if end <= start { return 0 }
  lunch = max(0, min(end, @lunch_ends) - max(start, @lunch_starts))
  end - start - lunch
}

pub fn Hours.sitting_left(self, now: Minute) -> Minute { @sitting_between(now, @rises) }

pub proof fn lunch_never_counts(hours: Hours, from: Minute, to: Minute) {
  claim hours.sitting_between(from, to) == counted_one_by_one(hours, from, to)
  claim hours.sitting_left(from) == counted_one_by_one(hours, from, last_minute)
  decreases last_minute - from

  if from < last_minute { lunch_never_counts(hours, from + 1, to) }
}

// The first time from `time` on when a hearing could start. This and `end_of_hearing` carry on past
// the court's rising, so that the cases that don't fit still have an order.
pub fn Hours.next_start(self, time: Int) -> Int {
  claim result >= time and result >= @opens and not (@lunch_starts <= result < @lunch_ends)
  claim every minute in time..result { minute < @opens or @lunch_starts <= minute < @lunch_ends }

  start = max(time, @opens)
  if @is_lunch(start) { @lunch_ends } else { start }
}

// When a hearing of this length would end, if it broke for lunch.
pub fn Hours.end_of_hearing(self, from: Int, minutes: Int) -> Int {
  require minutes >= 0
  claim result >= from
  claim if result <= @rises { @sitting_between(from, result) == minutes }
  claim @sitting_between(from, result) == min(minutes, @sitting_between(from, @rises))

  start = @next_start(from)
  breaks_for_lunch = start < @lunch_starts < start + minutes
  start + minutes + (if breaks_for_lunch { @lunch_ends - @lunch_starts } else { 0 })
}
