// One case on the list: its strokes, its stage, and the time that its parties were given.
import json { Json }
import ./hours { Hours, Minute }

pub const stroke_minutes = 5

// No hearing on a day's list can be longer than the day.
pub const max_strokes = 24 * 60 / stroke_minutes

pub type Stage = not_ready | waiting | being_heard(since: Minute) | finished(at: Minute) | adjourned

pub data Case {
  key number: Int,
  name: Text,
  matter: Text,
  strokes: Size,  // This counts the spent and the struck strokes too.
  stage: Stage = :waiting,
  heard_earlier: Size = 0,  // The sitting minutes that it had in hearings that have stopped.
  told: Minute? = none,     // The time that the clerk last gave its parties.
}

pub Case is Json

pub fn Case.is_being_heard(self) -> Bool { @stage is :being_heard(_) }

// A party that has been sent away is still ready, since the court still owes it the time.
pub fn Case.is_ready(self) -> Bool { @stage is :waiting | :being_heard(_) }

pub fn Case.is_dealt_with(self) -> Bool { @stage is :finished(_) | :adjourned }

pub fn Case.is_away(self, now: Minute) -> Bool { @told is some(time) and now < time }

pub fn Case.minutes_heard(self, hours: Hours, now: Minute) -> Int {
  :being_heard(since) = @stage else return @heard_earlier
  @heard_earlier + hours.sitting_between(since, now)
}

// How much longer it should take, to the minute.
pub fn Case.minutes_to_go(self, hours: Hours, now: Minute) -> Int {
  max(0, @strokes * stroke_minutes - @minutes_heard(hours, now))
}

pub fn Case.minutes_overrun(self, hours: Hours, now: Minute) -> Int {
  max(0, @minutes_heard(hours, now) - @strokes * stroke_minutes)
}

// What has become of a case's strokes. `overrun` counts those that it has used and was never given.
pub data Tally { spent: Int = 0, unspent: Int = 0, struck: Int = 0, overrun: Int = 0 }

pub fn Case.tally(self, hours: Hours, now: Minute) -> Tally {
  claim result.spent + result.unspent + result.struck == @strokes
  claim result.spent >= 0 and result.unspent >= 0 and result.struck >= 0 and result.overrun >= 0

  used = @minutes_heard(hours, now) / stroke_minutes
  spent = min(used, @strokes)
  struck = if @is_dealt_with() { @strokes - spent } else { 0 }
  Tally { spent, unspent: @strokes - spent - struck, struck, overrun: used - spent }
}

pub fn Case.minutes_owed(self, hours: Hours, now: Minute) -> Int {
  if @is_ready() { @tally(hours, now).unspent * stroke_minutes } else { 0 }
}

pub type Change =
  | add_stroke
  | remove_stroke
  | send_away(until: Minute)
  | call_on
  | finish
  | stand_down
  | mark_ready
  | adjourn
  | rename(name: Text, matter: Text)

pub Change is Json

pub type Refusal =
  | out_of_date
  | no_stroke_left
  | longer_than_a_day
  | time_has_passed
  | party_is_away
  | court_is_busy

pub fn Case.refusal(self, change: Change, hours: Hours, now: Minute) -> Refusal? {
  if not @is_at_stage_for(change) { return :out_of_date }
  match change {
    :add_stroke if @strokes >= max_strokes => :longer_than_a_day
    :remove_stroke if @tally(hours, now).unspent == 0 => :no_stroke_left
    :send_away(until) if until < now => :time_has_passed
    :call_on if @is_away(now) => :party_is_away
    else => none
  }
}

fn Case.is_at_stage_for(self, change: Change) -> Bool {
  match change {
    :add_stroke | :remove_stroke | :adjourn => not @is_dealt_with()
    :send_away(_) => @stage is :waiting | :not_ready
    :call_on => @stage == :waiting
    :finish => @is_being_heard()
    :stand_down => @is_ready()
    :mark_ready => not @is_ready()
    :rename(_, _) => true
  }
}

pub fn Case.apply(edit self, change: Change, hours: Hours, now: Minute) {
  claim fails == ((old self).refusal(change, hours, now) is not none)
  claim if fails { identical(self, old self) }
  claim @number == old @number

  // Only giving the parties a new time changes the one that they were given.
  claim if succeeds {
    @told == if change is :send_away(until) { some(until) } else { old @told }
  }

  // Nobody's case is called on while they're away.
  claim if @told is some(time) and now < time and @is_being_heard() { old @is_being_heard() }

  // Only the clock spends a case's time, and no change gives it back.
  claim @minutes_heard(hours, now) == old @minutes_heard(hours, now)

  // A stroke is always worth five minutes, even on a hearing that has long overrun.
  spec owed_before = old @minutes_owed(hours, now)
  claim if succeeds and @is_ready() and change == :add_stroke {
    @minutes_owed(hours, now) == owed_before + 5
  }

  claim if succeeds and @is_ready() and change == :remove_stroke {
    @minutes_owed(hours, now) == owed_before - 5
  }

  claim if succeeds and change == :finish { @tally(hours, now).struck * 5 == owed_before }

  if @refusal(change, hours, now) is some(reason) { fail reason }
  match change {
    // The overrun is inked in too, or it would swallow the new stroke as soon as that was drawn.
    :add_stroke => @strokes += @tally(hours, now).overrun + 1
    :remove_stroke => @strokes -= 1
    :send_away(until) => @told = until
    :call_on => @enter(:being_heard(now), hours, now)
    :finish => @enter(:finished(now), hours, now)
    :stand_down => @enter(:not_ready, hours, now)
    :mark_ready => @enter(:waiting, hours, now)
    :adjourn => @enter(:adjourned, hours, now)
    :rename(name, matter) => (@name, @matter) = (name, matter)
  }
}

fn Case.enter(edit self, stage: Stage, hours: Hours, now: Minute) {
  @heard_earlier = @minutes_heard(hours, now)
  @stage = stage
}
