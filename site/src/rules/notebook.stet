// Everything that's saved on the phone. The practice day and the clerk's own are kept side by side,
// so trying something out never touches a real list. This file has the two lists and the taps on
// them.
import json { Json }
import time { Date }
import ./cases { Refusal, could_ring_for, is_ring_time }
import ./court_list { CourtList, Release, Tap, accepts, has_name_and_matter_of }
import ./day { Day, Entry }
import ./hours { Minute, last_minute, usual_hours }
import ./practice { practice_day }
import ./release { release_on_offer }

part change_of_day, tab_behind

// The days can only be changed by this module's methods, each of which claims what it keeps.
pub type Notebook {
  pub is_practicing: Bool,
  pub readonly practice: Day,
  pub readonly own: Day,
  pub readonly own_date: Date,
  pub is_left_handed: Bool = false,
  pub is_drill_hidden: Bool = false,
}

pub Notebook is Json { is_saved = true }

pub fn Notebook.new(now: LocalTime) -> Notebook {
  own = Day(CourtList(usual_hours), now.minute)
  Notebook { is_practicing: true, practice: practice_day(), own, own_date: now.date }
}

pub fn Notebook.open_day(self) -> Day {
  if @is_practicing { @practice } else { @own }
}

// The same day, to be changed in place. This is private, so that no other module can do that.
fn Notebook.day_to_change(self) -> edit Day {
  if @is_practicing { @practice } else { @own }
}

// tab_behind.stet says what `seen` is, here and below.
pub fn Notebook.tap(edit self, tap: Tap, seen: Day) {
  spec day = showing(old self)
  claim succeeds
    == (has_all_she_saw(day, seen)
      and accepts(day.list(), tap, day.now)
      and is_form_current(tap, day.list(), seen.list()))
  claim if fails { identical(self, old self) }
  claim if succeeds {
    only_records(old self, self, day.record + [Entry { time: day.now, tap }])
  }

  // No tap replaces hours, a name or a matter that she wasn't shown.
  claim if succeeds and showing(self).list() returns later {
    replaces_only_what_was_shown(day.list(), later, seen.list())
  }

  saved = @day_going_on_from(seen)
  if is_from_stale_form(tap, saved, seen) { fail Refusal.list_has_changed }
  proof current_form_loses_nothing(tap, saved.list(), seen.list(), saved.now)
  @day_to_change().tap(tap)
}

// The time that they're given comes from the saved day and its clock, and not from her screen.
pub fn Notebook.ring(edit self, number: Int, seen: Day) {
  spec day = showing(old self)
  spec list = day.list()
  claim if fails { identical(self, old self) }
  claim if succeeds {
    has_all_she_saw(day, seen)
      and showing(self).record.last()?.tap is some(:on_case(_, :ring(until)))
      and only_records(
        old self,
        self,
        day.record + [Entry { time: day.now, tap: :on_case(number, :ring(until)) }],
      )
      and any case in list.cases {
        case.number == number
          and case.stage == :waiting
          and is_ring_time(until, case, list.hours, day.now)
      }
  }

  // A waiting party on call can be rung for as long as there's a minute to ring them for.
  claim if fails and has_all_she_saw(day, seen) {
    every case in list.cases {
      if case.number == number and case.stage == :waiting {
        every time: Minute { not could_ring_for(time, case, list.hours, day.now) }
      }
    }
  }

  saved = @day_going_on_from(seen)
  ringing = saved.list().ringing(number, saved.now)
  @day_to_change().tap(ringing)
}

// Who is released, and till when, also comes from the saved day and its clock.
pub fn Notebook.release(edit self, seen: Day) {
  spec day = showing(old self)
  spec offer = release_on_offer(day.list(), day.now)
  claim succeeds
    == (has_all_she_saw(day, seen) and offer is some(release) and were_shown(release, seen.list()))
  claim if fails { identical(self, old self) }
  claim if succeeds and offer is some(release) {
    only_records(old self, self, day.record + [Entry { time: day.now, tap: :release(release) }])
  }

  saved = @day_going_on_from(seen)
  offered = release_on_offer(saved.list(), saved.now) else fail Refusal.nobody_to_release
  if names_unseen_case(offered, seen) { fail Refusal.list_has_changed }
  @day_to_change().tap(:release(offered))
}

pub fn Notebook.undo(edit self, seen: Day) {
  claim succeeds == is_as_she_saw(showing(old self), seen)
  claim if fails { identical(self, old self) }

  // The tap that's taken back is the last one that she saw, and no other is lost.
  claim if succeeds {
    only_records(old self, self, seen.record[..max(0, seen.record.size - 1)])
  }

  if not @open_day().has_same_taps_as(seen) { fail Refusal.list_has_changed }
  @day_to_change().undo()
}

// The practice clock stops at the day's last minute.
pub fn Notebook.skip_ahead(edit self, minutes: Size) {
  claim identical(self, Notebook { ..old self, practice: @practice })
  claim @practice.opening == old @practice.opening and @practice.record == old @practice.record
  claim @practice.now == min(old @practice.now + minutes, last_minute)

  @practice.set_clock(min(@practice.now + minutes, last_minute))
}

pub fn Notebook.restart_practice(edit self) {
  claim identical(self, Notebook { ..old self, practice: @practice })

  @practice = practice_day()
}

// The day that's showing has this record, and nothing else has changed, not even a clock.
spec fn only_records(earlier: Notebook, later: Notebook, record: [Entry]) -> Bool {
  (before, day) = (showing(earlier), showing(later))
  day.record == record
    and day.opening == before.opening
    and day.now == before.now
    and later
      == if earlier.is_practicing {
        Notebook { ..earlier, practice: day }
      } else {
        Notebook { ..earlier, own: day }
      }
}

spec fn showing(notebook: Notebook) -> Day {
  if notebook.is_practicing { notebook.practice } else { notebook.own }
}
