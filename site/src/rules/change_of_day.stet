// How the clerk's own list follows the phone's clock, and what happens when the date changes.
part of notebook

// What the phone's clock says, in its own time zone.
pub data LocalTime { date: Date, minute: Minute }

// A list from another day stays at that day's end, since its times would mislead if read as
// today's.
pub fn Notebook.follow_clock(edit self, now: LocalTime) {
  claim identical(self, Notebook { ..old self, own: @own, own_date: @own_date })

  // The list runs on the phone's clock just when it has the phone's date, whichever way that moved.
  claim @own.now == if @own_date == now.date { now.minute } else { last_minute }

  // The clock never costs the clerk a case or a tap. Only an empty list changes day by itself.
  spec earlier = (old @own).list()
  claim if now.date == old @own_date or not earlier.cases.is_empty() {
    @own_date == old @own_date
      and @own.opening == old @own.opening
      and @own.record == old @own.record
  } else {
    @own_date == now.date and @own.opening == earlier and @own.record.is_empty()
  }

  if now.date == @own_date {
    @own.set_clock(now.minute)
  } else if @own.list().cases.is_empty() {
    @start_own_day(now, carries_over: false)
  } else {
    @own.set_clock(last_minute)
  }
}

pub fn Notebook.at_time(take self, now: LocalTime) -> Notebook {
  @follow_clock(now)
  self
}

// A tab that has missed a save may still offer this once today's list has begun, and mustn't wipe
// it.
pub fn Notebook.move_to_today(edit self, now: LocalTime, carries_over: Bool) {
  claim if old @own_date == now.date { identical(self, old self) }
  claim if old @own_date != now.date { is_new_day(old self, self, now, carries_over) }

  if @own_date != now.date { @start_own_day(now, carries_over) }
}

pub fn Notebook.clear_own_list(edit self, now: LocalTime, seen: Day) {
  claim succeeds == is_as_she_saw(old @own, seen)
  claim if fails { identical(self, old self) } else { is_new_day(old self, self, now, false) }

  if not @own.has_same_taps_as(seen) { fail Refusal.list_has_changed }
  @start_own_day(now, carries_over: false)
}

fn Notebook.start_own_day(edit self, now: LocalTime, carries_over: Bool) {
  claim is_new_day(old self, self, now, carries_over)

  list = @own.list()
  opening = if carries_over { list.carried_over(@own.now) } else { CourtList(list.hours) }
  (@own, @own_date) = (Day(opening, now.minute), now.date)
}

// Her own day starts afresh on today's date, with the same hours, and nothing else has changed.
spec fn is_new_day(earlier: Notebook, later: Notebook, now: LocalTime, carries_over: Bool) -> Bool {
  (list, day) = (earlier.own.list(), later.own)
  identical(later, Notebook { ..earlier, own: day, own_date: now.date })
    and day.now == now.minute
    and day.record.is_empty()
    and day.opening.hours == list.hours
    and if carries_over {
      day.opening == list.carried_over(earlier.own.now)
    } else {
      day.opening.cases.is_empty()
    }
}
