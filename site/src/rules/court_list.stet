// The day's list, and everything that the clerk can do to it.
import json { Json }
import ./cases { Case, Change, Refusal, makes_sense, max_strokes, strokes_left, time_heard }
import ./hours { Hours, Minute }

// The cases are in the order that the court would like to take them. Each keeps its number.
pub type CourtList { pub readonly hours: Hours, pub readonly cases: List<Case> }
  claim @cases.count(case => case.is_being_heard()) <= 1
  claim every case in @cases { not (case.is_being_heard() and case.is_on_call()) }
  // A tap names a case by its number, so no two cases share one, and the next to be given is free.
  // allow(slow-guard): A day's list has a few dozen cases, each typed in by hand.
  claim every later in 0..@cases.size {
    every earlier in 0..later { @cases[earlier].number != @cases[later].number }
  }
  claim every case in @cases { 1 <= case.number <= @cases.size }

pub CourtList is Json

pub fn CourtList.new(hours: Hours) -> CourtList { CourtList { hours, cases: [] } }

pub fn CourtList.find(self, number: Int) -> Case? {
  @cases.first_where(case => case.number == number)
}

pub fn CourtList.is_court_busy(self) -> Bool { @cases.any(case => case.is_being_heard()) }

pub fn CourtList.minutes_owed(self, now: Minute) -> Int {
  claim result == 5 * @cases.sum(case => unspent_if_ready(case, @hours, now))

  @cases.sum(case => case.minutes_owed(@hours, now))
}

// This says which strokes are owed without using the code that tallies them.
spec fn unspent_if_ready(case: Case, hours: Hours, now: Minute) -> Int {
  match case.stage {
    :waiting | :being_heard(_) => strokes_left(case, hours, now)
    :not_ready | :finished(_) | :adjourned => 0
  }
}

// The cases that one tap sent away, lowest first. The tap names them, so that replaying it doesn't
// depend on the forecast.
pub data Release { numbers: List<Int>, until: Minute }

pub Release is Json

pub type Tap =
  | on_case(number: Int, change: Change)
  | add_case(name: Text, matter: Text, strokes: Size)
  | move(number: Int, before: Int?)
  | set_hours(Hours)
  | release(Release)

pub Tap is Json

pub fn CourtList.apply(edit self, tap: Tap, now: Minute) {
  claim succeeds == accepts(old self, tap, now)
  claim if fails { identical(self, old self) }

  // A tap on a case makes its change to that case, and leaves every other as it was.
  claim if succeeds and tap is :on_case(number, change) {
    @cases.size == old @cases.size and every i, earlier in old @cases {
      if earlier.number == number {
        earlier.after(change, @hours, now) == @cases[i]
      } else {
        earlier == @cases[i]
      }
    }
  }

  // A Send away or a Ring that's accepted records its time.
  claim if succeeds and tap is :on_case(number, :send_away(until) | :ring(until)) {
    any case in @cases { case.number == number and case.told == until }
  }

  // A release gives its time to the cases that it names, and changes nothing else.
  claim if succeeds and tap is :release(release) { is_released(old @cases, @cases, release) }

  // A release never brings forward a time that a party was given.
  claim if tap is :release(_) {
    every earlier in old @cases {
      if earlier.told is some(given) {
        any case in @cases {
          case.number == earlier.number and case.told is some(time) and time >= given
        }
      }
    }
  }

  // A new case waits at the end of the list, and is owed all of its strokes.
  claim if succeeds and tap is :add_case(name, matter, strokes) {
    @cases == old @cases + [newly_listed(@cases.size, name, matter, strokes)]
  }

  // Moving a case changes the order, and nothing else.
  claim if succeeds and tap is :move(number, before) {
    is_moved(old @cases, @cases, number, before)
  }

  // Setting the hours changes nothing else, and nothing else changes the hours.
  claim if tap is :set_hours(hours) {
    @hours == hours and @cases == old @cases
  } else {
    @hours == old @hours
  }

  // No tap changes the time that a case has been heard, by any hours that the day may be given. So
  // what's counted never depends on the hours that stood when a hearing stopped.
  claim every hours: Hours {
    every earlier in old @cases {
      any case in @cases {
        case.number == earlier.number
          and time_heard(case, hours, now) == time_heard(earlier, hours, now)
      }
    }
  }

  // No tap loses a case, or changes the time that a party was given unless it gives them another.
  claim every earlier in old @cases {
    any case in @cases {
      case.number == earlier.number and (case.told == earlier.told or gives_time(tap, case, now))
    }
  }

  // No tap changes a case's name or matter, unless it renames that case.
  claim every earlier in old @cases {
    has_name_and_matter_of(self, earlier)
      or (tap is :on_case(number, :rename(_, _)) and number == earlier.number)
  }

  match tap {
    :on_case(number, change) => @change_case(number, change, now)
    :add_case(name, matter, strokes) => {
      if strokes > max_strokes { fail Refusal.longer_than_a_day }
      @cases.push(Case { number: @cases.size + 1, name, matter, strokes })
    }
    :move(number, before) => @move(number, before)
    :set_hours(hours) => @hours = hours
    :release(release) => @release(release, now)
  }
}

// The list after a tap, or none if that's refused. It's for claims, which can't call `apply`.
pub fn CourtList.after(take self, tap: Tap, now: Minute) -> CourtList? {
  @apply(tap, now) catch _ { return none }
  self
}

// Nobody loses or gains hearing time by a release.
pub proof fn release_keeps_what_is_owed(list: CourtList, release: Release, now: Minute) {
  claim if list.after(:release(release), now) is some(later) {
    later.minutes_owed(now) == list.minutes_owed(now)
      and later.cases.size == list.cases.size
      and every i, case in list.cases {
        later.cases[i].strokes == case.strokes
          and strokes_left(later.cases[i], later.hours, now) == strokes_left(case, list.hours, now)
      }
  }
}

// The tap that rings a party now. It holds the time that they're given, for the record.
pub fn CourtList.ringing(self, number: Int, now: Minute) -> Tap {
  case = @cases[@index_of(number)]
  if not case.is_on_call() { fail Refusal.case_has_moved_on }
  :on_case(number, :ring(case.ring_time(@hours, now) else fail Refusal.too_late_to_ring))
}

// The taps that have to be accepted.
pub spec fn accepts(list: CourtList, tap: Tap, now: Minute) -> Bool {
  match tap {
    :on_case(number, change) => {
      is_court_free = every case in list.cases { case.stage is not :being_heard(_) }
      (change != :call_on or is_court_free) and any case in list.cases {
        case.number == number and makes_sense(case, change, list.hours, now)
      }
    }
    :add_case(_, _, strokes) => strokes * 5 <= 24 * 60
    :move(number, before) => is_listed(list, number) and is_listed(list, before else number)
    :set_hours(_) => true
    :release(release) => not release.numbers.is_empty()
      and now < release.until
      and every number in release.numbers {
        any case in list.cases {
          case.number == number and is_kept_waiting(case, release.until)
        }
      }
  }
}

// Its parties are waiting their turn, and as things stand have to be here before this time.
pub spec fn is_kept_waiting(case: Case, until: Minute) -> Bool {
  case.stage == :waiting and case.notice is none and not (case.told is some(time) and time >= until)
}

pub spec fn has_name_and_matter_of(list: CourtList, case: Case) -> Bool {
  any listed in list.cases {
    listed.number == case.number and listed.name == case.name and listed.matter == case.matter
  }
}

spec fn is_listed(list: CourtList, number: Int) -> Bool {
  any case in list.cases { case.number == number }
}

spec fn newly_listed(number: Size, name: Text, matter: Text, strokes: Size) -> Case {
  Case { number, name, matter, strokes, stage: :waiting, spells: [], told: none, notice: none }
}

spec fn is_released(earlier: [Case], cases: [Case], release: Release) -> Bool {
  cases.size == earlier.size and every i, case in earlier {
    if release.numbers.has(case.number) {
      cases[i] == Case { ..case, told: release.until }
    } else {
      cases[i] == case
    }
  }
}

// No case is changed at all, the others keep their order, and this one is where it was put.
spec fn is_moved(earlier: [Case], cases: [Case], number: Int, before: Int?) -> Bool {
  if before == number { return cases == earlier }
  is_permutation(cases, earlier)
    and all_but(cases, number) == all_but(earlier, number)
    and any i in 0..cases.size {
      cases[i].number == number and cases.get(i + 1)?.number == before
    }
}

spec fn all_but(cases: [Case], number: Int) -> [Case] {
  cases.filter(case => case.number != number)
}

spec fn gives_time(tap: Tap, case: Case, now: Minute) -> Bool {
  match tap {
    :on_case(number, :send_away(until) | :ring(until)) =>
      number == case.number and case.told == until
    :on_case(number, :arrive) => number == case.number and case.told == now
    :release(release) => release.numbers.has(case.number) and case.told == release.until
    else => false
  }
}

fn CourtList.change_case(edit self, number: Int, change: Change, now: Minute) {
  index = @index_of(number)
  if change == :call_on and @is_court_busy() { fail Refusal.court_is_busy }
  @cases[index].apply(change, @hours, now)
}

fn CourtList.release(edit self, release: Release, now: Minute) {
  Release { numbers, until } = release
  if numbers.is_empty() { fail Refusal.nobody_to_release }
  if until <= now { fail Refusal.time_has_passed }
  for number in numbers {
    if not @cases[@index_of(number)].can_be_released(until) { fail Refusal.case_has_moved_on }
  }

  for edit case in @cases {
    if numbers.has(case.number) { case.told = until }
  }
}

// Puts a case just before another, or last.
fn CourtList.move(edit self, number: Int, before: Int?) {
  claim if succeeds { is_moved(old @cases, @cases, number, before) }

  from = @index_of(number)
  to = if before is some(other) { @index_of(other) } else { @cases.size }
  place = if to > from { to - 1 } else { to }
  case = @cases.remove(from)
  prove all_but(@cases, number) == all_but(old @cases, number)
  spec rest = @cases
  @cases.insert(place, case)
  prove all_but(@cases, number) == all_but(rest, number)
  prove @cases[place].number == number
  prove if before != number { @cases.get(place + 1)?.number == before }
}

fn CourtList.index_of(self, number: Int) -> Size {
  @cases.find_where(case => case.number == number) else fail Refusal.case_has_moved_on
}

// A new day's list, of the cases that weren't dealt with and the strokes that they hadn't spent.
pub fn CourtList.carried_over(self, now: Minute) -> CourtList {
  spec open = @cases.filter(case => case.stage is :not_ready | :waiting | :being_heard(_))
  claim result.hours == @hours and result.cases.size == open.size
  claim every i, case in result.cases {
    case.number == i + 1 and i < open.size and is_carried_over(open[i], case, @hours, now)
  }

  var cases = List<Case>()
  for case in @cases {
    if case.is_dealt_with() { continue }
    cases.push(Case {
      number: cases.size + 1,
      name: case.name,
      matter: case.matter,
      strokes: case.tally(@hours, now).unspent,
      stage: if case.is_ready() { :waiting } else { :not_ready },
      notice: none,
    })
  }

  CourtList { hours: @hours, cases }
}

spec fn is_carried_over(earlier: Case, case: Case, hours: Hours, now: Minute) -> Bool {
  case.name == earlier.name
    and case.matter == earlier.matter
    and case.strokes == strokes_left(earlier, hours, now)
    and case.stage == (if earlier.stage == :not_ready { :not_ready } else { :waiting })
    and case.spells.is_empty()
    and case.told is none
    and case.notice is none
}
