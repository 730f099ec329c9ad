// How a tap is judged when its tab may be behind the save. `seen` is the day that was on her
// screen, or that her form opened on, and another tab may have changed the saved day since.
part of notebook

// The saved day, provided that its numbers still mean the cases that she saw. A tap begins with
// this, so that she's never given a reason for refusal that's about some other list.
fn Notebook.day_going_on_from(self, seen: Day) -> Day {
  saved = @open_day()
  if not saved.goes_on_from(seen) { fail Refusal.list_has_changed }
  saved
}

// A form saves all of its fields, even those that she left alone.
fn is_from_stale_form(tap: Tap, saved: Day, seen: Day) -> Bool {
  match tap {
    :set_hours(_) => saved.list().hours != seen.list().hours
    :on_case(number, :rename(_, _)) => {
      (some(case), some(shown)) =
        (saved.list().find(number), seen.list().find(number)) else return true
      case.name != shown.name or case.matter != shown.matter
    }
    else => false
  }
}

// She can't have spoken to a party whose case another tab has added since.
fn names_unseen_case(release: Release, seen: Day) -> Bool {
  shown = seen.list()
  release.numbers.any(number => shown.find(number) is none)
}

// The day began as the one that she saw did, and still has each tap that she saw.
spec fn has_all_she_saw(day: Day, seen: Day) -> Bool {
  day.opening == seen.opening and every line, entry in seen.record { day.record.get(line) == entry }
}

spec fn is_as_she_saw(day: Day, seen: Day) -> Bool {
  day.opening == seen.opening and day.record == seen.record
}

spec fn were_shown(release: Release, shown: CourtList) -> Bool {
  every number in release.numbers {
    any case in shown.cases { case.number == number }
  }
}

// What the form that makes this tap showed her is still what's saved. Other taps have no form.
spec fn is_form_current(tap: Tap, saved: CourtList, shown: CourtList) -> Bool {
  match tap {
    :set_hours(_) => saved.hours == shown.hours
    :on_case(number, :rename(_, _)) => every case in saved.cases {
      if case.number == number { has_name_and_matter_of(shown, case) }
    }
    else => true
  }
}

spec fn replaces_only_what_was_shown(
  earlier: CourtList,
  later: CourtList,
  shown: CourtList,
) -> Bool {
  (later.hours == earlier.hours or shown.hours == earlier.hours) and every case in earlier.cases {
    has_name_and_matter_of(later, case) or has_name_and_matter_of(shown, case)
  }
}

proof fn current_form_loses_nothing(tap: Tap, saved: CourtList, shown: CourtList, now: Minute) {
  claim if is_form_current(tap, saved, shown) and saved.after(tap, now) is some(later) {
    replaces_only_what_was_shown(saved, later, shown)
  }
}
