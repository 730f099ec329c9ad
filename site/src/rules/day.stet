// A day in court: the list as it began, a record of the clerk's taps, and the clock. The list as it
// stands is worked out from the record, so Undo only has to drop the record's last line.
import json { Json }
import ./court_list { CourtList, Tap, accepts }
import ./forecast { forecast }
import ./hours { Minute }

pub data Entry { time: Minute, tap: Tap }

pub type Day {
  pub readonly opening: CourtList,
  pub readonly record: List<Entry>,
  pub readonly now: Minute,
}

pub Day is Json

pub fn Day.new(take opening: CourtList, now: Minute) -> Day { Day { opening, record: [], now } }

pub fn Day.list(self) -> CourtList {
  claim result == replayed(@opening, @record)

  replay(@opening, @record).list
}

// Whether each line of the record counts. A refused tap is never recorded, but one that was saved
// under earlier rules may no longer make sense.
pub fn Day.counted(self) -> List<Bool> {
  claim says_what_counts(result, @opening, @record)

  replay(@opening, @record).counted
}

// What the record means: each tap made in turn, at the time that's noted beside it.
spec fn replayed(opening: CourtList, record: [Entry]) -> CourtList {
  last = record.last() else return opening
  list = replayed(opening, record[..record.size - 1])
  list.after(last.tap, last.time) else list
}

spec fn says_what_counts(counted: [Bool], opening: CourtList, record: [Entry]) -> Bool {
  counted.size == record.size and every line, entry in record {
    counted[line] == accepts(replayed(opening, record[..line]), entry.tap, entry.time)
  }
}

data Replay { list: CourtList, counted: List<Bool> }

fn replay(opening: CourtList, record: [Entry]) -> Replay {
  claim result.list == replayed(opening, record)
  claim says_what_counts(result.counted, opening, record)

  var list = opening, counted = List<Bool>()
  for entry in record {
    list.apply(entry.tap, entry.time) catch _ {
      counted.push(false)
      continue
    }

    counted.push(true)
  }

  Replay { list, counted }
}

// Whether this is that day, with perhaps more taps. If so, its numbers still mean the same cases.
pub fn Day.goes_on_from(self, earlier: Day) -> Bool {
  @opening == earlier.opening and @record.starts_with(earlier.record)
}

pub fn Day.has_same_taps_as(self, other: Day) -> Bool {
  @goes_on_from(other) and @record.size == other.record.size
}

pub fn Day.tap(edit self, tap: Tap) {
  claim @now == old @now and @opening == old @opening
  claim if fails { identical(self, old self) }
  claim if succeeds { @record == old @record + [Entry { time: @now, tap }] }

  // A tap is accepted just when the list accepts it, and then it shows in the list.
  claim succeeds == accepts((old self).list(), tap, @now)
  claim if succeeds and @list() returns shown { (old self).list().after(tap, @now) == shown }

  var list = @list()
  list.apply(tap, @now)
  @record.push(Entry { time: @now, tap })
}

pub fn Day.undo(edit self) {
  claim @now == old @now and @opening == old @opening
  claim @record == (old @record)[..max(0, old @record.size - 1)]

  _ = @record.pop()
}

pub fn Day.set_clock(edit self, time: Minute) {
  claim identical(self, Day { ..old self, now: time })

  @now = time
}

// The day after a tap, a wait and an Undo, or none if the tap was refused.
fn after_tap_and_undo(take day: Day, tap: Tap, later: Minute) -> Day? {
  day.tap(tap) catch _ { return none }
  day.set_clock(later)
  day.undo()
  day
}

pub proof fn undo_takes_back_the_tap_and_not_the_time(day: Day, tap: Tap, later: Minute) {
  require later >= day.now
  claim if after_tap_and_undo(day, tap, later) is some(undone) {
    undone.record == day.record and undone.list() == day.list() and undone.now == later
  }
}

// The tap on this line of the record gave a party a time, and no later one but a Ring or a release
// gives them another.
spec fn is_last_time_given(day: Day, line: Size, number: Int, until: Minute) -> Bool {
  entry = day.record.get(line) else return false
  sends_away(entry.tap, number, until)
    and accepts(replayed(day.opening, day.record[..line]), entry.tap, entry.time)
    and every later in line + 1..day.record.size {
      not (day.record[later].tap is :on_case(other, :send_away(_) | :arrive) and other == number)
    }
}

spec fn sends_away(tap: Tap, number: Int, until: Minute) -> Bool {
  if tap is :release(release) {
    return release.numbers.has(number) and release.until == until
  }

  tap == :on_case(number, :send_away(until)) or tap == :on_case(number, :ring(until))
}

// This follows a time from the tap that gave it to the forecast, through any taps in between.
pub proof fn nobody_is_due_before_their_time(day: Day, line: Size, number: Int, until: Minute) {
  require is_last_time_given(day, line, number, until)
  claim if day.list() returns list and forecast(list, day.now) returns slots {
    every slot in slots {
      if slot.case.number == number { slot.due >= until }
    }
  }

  time_given_is_kept(day, line, number, until, day.record.size)
}

proof fn time_given_is_kept(day: Day, line: Size, number: Int, until: Minute, lines: Size) {
  require is_last_time_given(day, line, number, until) and line < lines <= day.record.size
  claim any case in replayed(day.opening, day.record[..lines]).cases {
    case.number == number and case.told is some(time) and time >= until
  }

  if lines > line + 1 {
    time_given_is_kept(day, line, number, until, lines - 1)
  } else {
    time_is_given(replayed(day.opening, day.record[..line]), day.record[line], number, until)
  }
}

proof fn time_is_given(list: CourtList, entry: Entry, number: Int, until: Minute) {
  require sends_away(entry.tap, number, until) and accepts(list, entry.tap, entry.time)
  claim list.after(entry.tap, entry.time) is some(later)
    and any case in later.cases { case.number == number and case.told == until }
}
