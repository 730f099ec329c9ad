// Everything that's saved on the phone. The practice day and the clerk's own are kept side by side,
// so trying something out never touches a real list.
import json { Json }
import time { Date }
import ./cases { Refusal, could_ring_for, is_ring_time }
import ./court_list { CourtList, Release, Tap, accepts, has_name_of }
import ./day { Day, Entry }
import ./hours { Minute, last_minute, usual_hours }
import ./practice { practice_day }
import ./release { release_on_offer }

// What the phone's clock says, in its own time zone.
pub data LocalTime { date: Date, minute: Minute }

// The days can only be changed by the methods here, each of which claims what it keeps.
pub type Notebook {
  pub is_practicing: Bool,
  pub readonly practice: Day,
  pub readonly own: Day,
  pub readonly own_date: Date,
  pub is_left_handed: Bool = false,
  pub is_drill_hidden: Bool = false,
}

pub Notebook is Json { is_saved = true }

pub fn Notebook.new(now: LocalTime) -> Notebook {
  own = Day(CourtList(usual_hours), now.minute)
  Notebook { is_practicing: true, practice: practice_day(), own, own_date: now.date }
}

pub fn Notebook.open_day(self) -> Day { @day_to_change() }

fn Notebook.day_to_change(self) -> edit Day {
  if @is_practicing { @practice } else { @own }
}

// The day that's showing has this record, and nothing else has changed, not even a clock.
spec fn only_records(earlier: Notebook, later: Notebook, record: [Entry]) -> Bool {
  (before, day) = (showing(earlier), showing(later))
  day.record == record
    and day.opening == before.opening
    and day.now == before.now
    and later
      == if earlier.is_practicing {
        Notebook { ..earlier, practice: day }
      } else {
        Notebook { ..earlier, own: day }
      }
}

spec fn showing(notebook: Notebook) -> Day {
  if notebook.is_practicing { notebook.practice } else { notebook.own }
}

// The day began as the one that she saw did, and still has each tap that she saw.
spec fn has_all_she_saw(day: Day, seen: Day) -> Bool {
  day.opening == seen.opening and every line, entry in seen.record { day.record.get(line) == entry }
}

spec fn is_as_she_saw(day: Day, seen: Day) -> Bool {
  day.opening == seen.opening and day.record == seen.record
}

spec fn replaces_only_what_was_shown(
  earlier: CourtList,
  later: CourtList,
  shown: CourtList,
) -> Bool {
  (later.hours == earlier.hours or shown.hours == earlier.hours)
    and every case in earlier.cases { has_name_of(later, case) or has_name_of(shown, case) }
}

// What the form that makes this tap showed her is still what's saved. Other taps have no form.
spec fn is_form_current(tap: Tap, saved: CourtList, shown: CourtList) -> Bool {
  match tap {
    :set_hours(_) => saved.hours == shown.hours
    :on_case(number, :rename(_, _)) => every case in saved.cases {
      if case.number == number { has_name_of(shown, case) }
    }
    else => true
  }
}

// `seen` is the day that was on her screen, or that her form opened on. Another tab may have
// changed it since.
pub fn Notebook.tap(edit self, tap: Tap, seen: Day) {
  spec day = showing(old self)
  claim succeeds
    == (has_all_she_saw(day, seen)
      and accepts(day.list(), tap, day.now)
      and is_form_current(tap, day.list(), seen.list()))
  claim if fails { identical(self, old self) }
  claim if succeeds {
    only_records(old self, self, day.record + [Entry { time: day.now, tap }])
  }

  // No tap replaces hours, a name or a matter that she wasn't shown.
  claim if succeeds and showing(self).list() returns later {
    replaces_only_what_was_shown(day.list(), later, seen.list())
  }

  saved = @open_day()
  if not saved.goes_on_from(seen) or is_from_stale_form(tap, saved, seen) {
    fail Refusal.list_has_changed
  }

  proof current_form_loses_nothing(tap, saved.list(), seen.list(), saved.now)
  @day_to_change().tap(tap)
}

proof fn current_form_loses_nothing(tap: Tap, saved: CourtList, shown: CourtList, now: Minute) {
  claim if is_form_current(tap, saved, shown) and saved.after(tap, now) is some(later) {
    replaces_only_what_was_shown(saved, later, shown)
  }
}

// A form saves all of its fields, even those that she left alone.
fn is_from_stale_form(tap: Tap, saved: Day, seen: Day) -> Bool {
  match tap {
    :set_hours(_) => saved.list().hours != seen.list().hours
    :on_case(number, :rename(_, _)) => {
      (some(case), some(shown)) =
        (saved.list().find(number), seen.list().find(number)) else return true
      case.name != shown.name or case.matter != shown.matter
    }
    else => false
  }
}

// The time that they're given comes from the saved day and its clock, and not from her screen.
pub fn Notebook.ring(edit self, number: Int, seen: Day) {
  spec day = showing(old self)
  spec list = day.list()
  claim if fails { identical(self, old self) }
  claim if succeeds {
    has_all_she_saw(day, seen)
      and showing(self).record.last()?.tap is some(:on_case(_, :ring(until)))
      and only_records(
        old self,
        self,
        day.record + [Entry { time: day.now, tap: :on_case(number, :ring(until)) }],
      )
      and any case in list.cases {
        case.number == number
          and case.stage == :waiting
          and is_ring_time(until, case, list.hours, day.now)
      }
  }

  // A waiting party on call can be rung for as long as there's a minute to ring them for.
  claim if fails and has_all_she_saw(day, seen) {
    every case in list.cases {
      if case.number == number and case.stage == :waiting {
        every time: Minute { not could_ring_for(time, case, list.hours, day.now) }
      }
    }
  }

  saved = @open_day()
  if not saved.goes_on_from(seen) { fail Refusal.list_has_changed }
  @tap(saved.list().ringing(number, saved.now), seen)
}

// Who is released, and till when, also comes from the saved day and its clock.
pub fn Notebook.release(edit self, seen: Day) {
  spec day = showing(old self)
  spec offer = release_on_offer(day.list(), day.now)
  claim succeeds
    == (has_all_she_saw(day, seen) and offer is some(release) and were_shown(release, seen.list()))
  claim if fails { identical(self, old self) }
  claim if succeeds and offer is some(release) {
    only_records(old self, self, day.record + [Entry { time: day.now, tap: :release(release) }])
  }

  saved = @open_day()
  if not saved.goes_on_from(seen) { fail Refusal.list_has_changed }
  offered = release_on_offer(saved.list(), saved.now) else fail Refusal.nobody_to_release

  // She can't have spoken to a party whose case another tab has added since.
  shown = seen.list()
  if offered.numbers.any(number => shown.find(number) is none) { fail Refusal.list_has_changed }
  @tap(:release(offered), seen)
}

spec fn were_shown(release: Release, shown: CourtList) -> Bool {
  every number in release.numbers {
    any case in shown.cases { case.number == number }
  }
}

pub fn Notebook.undo(edit self, seen: Day) {
  claim succeeds == is_as_she_saw(showing(old self), seen)
  claim if fails { identical(self, old self) }

  // The tap that's taken back is the last one that she saw, and no other is lost.
  claim if succeeds {
    only_records(old self, self, seen.record[..max(0, seen.record.size - 1)])
  }

  if not @open_day().has_same_taps_as(seen) { fail Refusal.list_has_changed }
  @day_to_change().undo()
}

// The practice clock stops at the day's last minute.
pub fn Notebook.skip_ahead(edit self, minutes: Size) {
  claim identical(self, Notebook { ..old self, practice: @practice })
  claim @practice.opening == old @practice.opening and @practice.record == old @practice.record
  claim @practice.now == min(old @practice.now + minutes, last_minute)

  @practice.set_clock(min(@practice.now + minutes, last_minute))
}

pub fn Notebook.restart_practice(edit self) {
  claim identical(self, Notebook { ..old self, practice: @practice })

  @practice = practice_day()
}

// A list from another day stays at that day's end, since its times would mislead if read as
// today's.
pub fn Notebook.follow_clock(edit self, now: LocalTime) {
  claim identical(self, Notebook { ..old self, own: @own, own_date: @own_date })

  // The list runs on the phone's clock just when it has the phone's date, whichever way that moved.
  claim @own.now == if @own_date == now.date { now.minute } else { last_minute }

  // The clock never costs the clerk a case or a tap. Only an empty list changes day by itself.
  spec earlier = (old @own).list()
  claim if now.date == old @own_date or not earlier.cases.is_empty() {
    @own_date == old @own_date
      and @own.opening == old @own.opening
      and @own.record == old @own.record
  } else {
    @own_date == now.date and @own.opening == earlier and @own.record.is_empty()
  }

  if now.date == @own_date {
    @own.set_clock(now.minute)
  } else if @own.list().cases.is_empty() {
    @start_own_day(now, carries_over: false)
  } else {
    @own.set_clock(last_minute)
  }
}

pub fn Notebook.at_time(take self, now: LocalTime) -> Notebook {
  @follow_clock(now)
  self
}

// A tab that has missed a save may still offer this once today's list has begun, and mustn't wipe
// it.
pub fn Notebook.move_to_today(edit self, now: LocalTime, carries_over: Bool) {
  claim if old @own_date == now.date { identical(self, old self) }
  claim if old @own_date != now.date { is_new_day(old self, self, now, carries_over) }

  if @own_date != now.date { @start_own_day(now, carries_over) }
}

pub fn Notebook.clear_own_list(edit self, now: LocalTime, seen: Day) {
  claim succeeds == is_as_she_saw(old @own, seen)
  claim if fails { identical(self, old self) } else { is_new_day(old self, self, now, false) }

  if not @own.has_same_taps_as(seen) { fail Refusal.list_has_changed }
  @start_own_day(now, carries_over: false)
}

fn Notebook.start_own_day(edit self, now: LocalTime, carries_over: Bool) {
  claim is_new_day(old self, self, now, carries_over)

  list = @own.list()
  opening = if carries_over { list.carried_over(@own.now) } else { CourtList(list.hours) }
  (@own, @own_date) = (Day(opening, now.minute), now.date)
}

// Her own day starts afresh on today's date, with the same hours, and nothing else has changed.
spec fn is_new_day(earlier: Notebook, later: Notebook, now: LocalTime, carries_over: Bool) -> Bool {
  (list, day) = (earlier.own.list(), later.own)
  identical(later, Notebook { ..earlier, own: day, own_date: now.date })
    and day.now == now.minute
    and day.record.is_empty()
    and day.opening.hours == list.hours
    and if carries_over {
      day.opening == list.carried_over(earlier.own.now)
    } else {
      day.opening.cases.is_empty()
    }
}
