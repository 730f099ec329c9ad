// One case on the list: its strokes, its stage, and the time that its parties were given. After
// that come the changes that can be made to it, and last, how one is read from an old save.
import json { Json }
import ./hours { Hours, Minute, counted_one_by_one }

pub const stroke_minutes = 5

// No hearing on a day's list can be longer than the day.
pub const max_strokes = 24 * 60 / stroke_minutes

pub type Stage = not_ready | waiting | being_heard(since: Minute) | finished(at: Minute) | adjourned

// A stretch of the day when a case was on. How much of it counts depends on the hours.
pub data Spell { from: Minute, to: Minute }

pub Spell is Json

// The minutes' warning that a party on call was promised. They run by the clock, through lunch too.
pub type Notice = Int where it == 10 or it == 20 or it == 30

pub const notices: List<Notice> = [10, 20, 30]

pub data Case {
  key number: Int,
  name: Text,
  matter: Text,
  strokes: Size,  // This counts the spent and the struck strokes too.
  stage: Stage = :waiting,
  spells: List<Spell> = [],  // Its hearings that have stopped.
  told: Minute? = none,      // The time that the clerk last gave its parties.
  notice: Notice? = none,    // It has one just while its parties are on call.
}

pub fn Case.is_being_heard(self) -> Bool { @stage is :being_heard(_) }

// A party that has been sent away is still ready, since the court still owes it the time.
pub fn Case.is_ready(self) -> Bool { @stage is :waiting | :being_heard(_) }

pub fn Case.is_dealt_with(self) -> Bool { @stage is :finished(_) | :adjourned }

pub fn Case.is_away(self, now: Minute) -> Bool { @told is some(time) and now < time }

pub fn Case.is_on_call(self) -> Bool { @notice is not none }

// A release never brings a time forward. It also leaves those on call, who can be rung if the
// morning collapses.
pub fn Case.can_be_released(self, until: Minute) -> Bool {
  @stage == :waiting and not @is_on_call() and (@told else 0) < until
}

// The soonest that its parties could be here, if those on call were rung this minute.
pub fn Case.here_from(self, now: Minute) -> Int { max(now + (@notice else 0), @told else 0) }

// The time that ringing would give a party on call, or none if it's too late for that today.
pub fn Case.ring_time(self, hours: Hours, now: Minute) -> Minute? {
  claim if result is some(time) { is_ring_time(time, self, hours, now) }
  claim if result is none {
    every time: Minute { not could_ring_for(time, self, hours, now) }
  }

  time = hours.next_start(@here_from(now))
  if @is_on_call() and time < hours.rises { time } else { none }
}

pub spec fn is_ring_time(time: Minute, case: Case, hours: Hours, now: Minute) -> Bool {
  could_ring_for(time, case, hours, now)
    and every sooner in 0..time { not could_ring_for(sooner, case, hours, now) }
}

pub spec fn could_ring_for(time: Int, case: Case, hours: Hours, now: Minute) -> Bool {
  is_sitting =
    hours.opens <= time < hours.rises and not (hours.lunch_starts <= time < hours.lunch_ends)
  case.notice is some(notice) and time >= now + notice and time >= (case.told else 0) and is_sitting
}

// The claims measure a case by these three, which share no code with its tally.
pub spec fn time_heard(case: Case, hours: Hours, now: Minute) -> Int {
  earlier = case.spells.sum(spell => Int(hours.sitting_between(spell.from, spell.to)))
  match case.stage {
    :being_heard(since) => earlier + hours.sitting_between(since, now)
    :not_ready | :waiting | :finished(_) | :adjourned => earlier
  }
}

pub spec fn time_to_go(case: Case, hours: Hours, now: Minute) -> Int {
  max(0, case.strokes * 5 - time_heard(case, hours, now))
}

pub spec fn strokes_left(case: Case, hours: Hours, now: Minute) -> Int {
  max(0, case.strokes - time_heard(case, hours, now) / 5)
}

pub fn Case.minutes_heard(self, hours: Hours, now: Minute) -> Int {
  claim result == time_heard(self, hours, now)

  earlier = @spells.sum(spell => Int(hours.sitting_between(spell.from, spell.to)))
  :being_heard(since) = @stage else return earlier
  earlier + hours.sitting_between(since, now)
}

// Between taps, a case gains just the minutes when it's on and the court is sitting.
pub proof fn is_heard_just_while_on(case: Case, hours: Hours, from: Minute, to: Minute) {
  require from <= to and if case.stage is :being_heard(since) { since <= from }

  spec gained = time_heard(case, hours, to) - time_heard(case, hours, from)
  claim gained
    == if case.stage is :being_heard(_) { counted_one_by_one(hours, from, to) } else { 0 }
}

// How much longer it should take, to the minute.
pub fn Case.minutes_to_go(self, hours: Hours, now: Minute) -> Int {
  claim result == time_to_go(self, hours, now)

  max(0, @strokes * stroke_minutes - @minutes_heard(hours, now))
}

pub fn Case.minutes_overrun(self, hours: Hours, now: Minute) -> Int {
  max(0, @minutes_heard(hours, now) - @strokes * stroke_minutes)
}

// What has become of a case's strokes. `overrun` counts those that it has used and was never given.
pub data Tally { spent: Int = 0, unspent: Int = 0, struck: Int = 0, overrun: Int = 0 }

pub fn Case.tally(self, hours: Hours, now: Minute) -> Tally {
  claim result.spent + result.unspent + result.struck == @strokes
  claim result.spent >= 0 and result.unspent >= 0 and result.struck >= 0 and result.overrun >= 0

  // Each five minutes heard has one mark, which is an overrun only once the strokes are all spent.
  claim result.spent + result.overrun == time_heard(self, hours, now) / 5
  claim result.overrun == 0 or result.spent == @strokes

  // What's left is struck off if the case has ended or been put off, and is otherwise unspent.
  spec left = strokes_left(self, hours, now)
  claim if @stage is :finished(_) | :adjourned {
    result.struck == left
  } else {
    result.unspent == left
  }

  used = @minutes_heard(hours, now) / stroke_minutes
  spent = min(used, @strokes)
  struck = if @is_dealt_with() { @strokes - spent } else { 0 }
  Tally { spent, unspent: @strokes - spent - struck, struck, overrun: used - spent }
}

pub fn Case.minutes_owed(self, hours: Hours, now: Minute) -> Int {
  if @is_ready() { @tally(hours, now).unspent * stroke_minutes } else { 0 }
}

pub type Change =
  | add_stroke
  | remove_stroke
  | send_away(until: Minute)
  | go_on_call(Notice)
  | ring(until: Minute)
  | arrive
  | call_on
  | finish
  | stand_down
  | mark_ready
  | adjourn
  | rename(name: Text, matter: Text)

pub Change is Json

pub type Refusal =
  | case_has_moved_on
  | no_stroke_left
  | longer_than_a_day
  | time_has_passed
  | needs_notice(Notice)
  | too_late_to_ring
  | party_is_away
  | party_is_on_call
  | court_is_busy
  | nobody_to_release
  | list_has_changed

pub fn Case.refusal(self, change: Change, hours: Hours, now: Minute) -> Refusal? {
  if not @is_at_stage_for(change) { return :case_has_moved_on }
  match change {
    :add_stroke if @strokes >= max_strokes => :longer_than_a_day
    :remove_stroke if @tally(hours, now).unspent == 0 => :no_stroke_left
    :send_away(until) if @notice is some(notice) and until < now + notice => :needs_notice(notice)
    :send_away(until) if until < now => :time_has_passed
    :ring(until) if @ring_time(hours, now) != until => :case_has_moved_on
    :call_on if @is_on_call() => :party_is_on_call
    :call_on if @is_away(now) => :party_is_away
    else => none
  }
}

fn Case.is_at_stage_for(self, change: Change) -> Bool {
  match change {
    :add_stroke | :remove_stroke | :adjourn => not @is_dealt_with()
    :send_away(_) | :go_on_call(_) => @stage is :waiting | :not_ready
    :arrive => @is_on_call()
    :ring(_) | :call_on => @stage == :waiting
    :finish => @is_being_heard()
    :stand_down => @is_ready()
    :mark_ready => not @is_ready()
    :rename(_, _) => true
  }
}

// The changes that have to be accepted, said without the code that refuses the others.
pub spec fn makes_sense(case: Case, change: Change, hours: Hours, now: Minute) -> Bool {
  is_open = case.stage is :not_ready | :waiting | :being_heard(_)
  match change {
    :add_stroke => is_open and case.strokes * 5 < 24 * 60
    :remove_stroke => is_open and strokes_left(case, hours, now) > 0
    :send_away(until) => case.stage is :not_ready | :waiting and until >= now + (case.notice else 0)
    :go_on_call(_) => case.stage is :not_ready | :waiting
    :ring(until) => case.stage == :waiting and is_ring_time(until, case, hours, now)
    :arrive => case.notice is not none
    :call_on => case.stage == :waiting and (case.told else now) <= now and case.notice is none
    :finish => case.stage is :being_heard(_)
    :stand_down => case.stage is :waiting | :being_heard(_)
    :mark_ready => case.stage is :not_ready | :finished(_) | :adjourned
    :adjourn => is_open
    :rename(_, _) => true
  }
}

pub fn Case.apply(edit self, change: Change, hours: Hours, now: Minute) {
  claim fails == ((old self).refusal(change, hours, now) is not none)
  claim succeeds == makes_sense(old self, change, hours, now)
  claim if fails { identical(self, old self) }
  claim @number == old @number

  // Only adding or rubbing out a stroke changes the strokes, and only renaming changes the name.
  claim if succeeds {
    @strokes == match change {
      :add_stroke => max(old @strokes, time_heard(old self, hours, now) / 5) + 1
      :remove_stroke => old @strokes - 1
      else => old @strokes
    }
  }

  claim if change is :rename(name, matter) {
    @name == name and @matter == matter
  } else {
    @name == old @name and @matter == old @matter
  }

  // A change leads to the stage that it names. Any other leaves a hearing to run on.
  claim if succeeds {
    match change {
      :call_on => @stage == :being_heard(now)
      :finish => @stage == :finished(now)
      :stand_down => @stage == :not_ready
      :mark_ready => @stage == :waiting
      :adjourn => @stage == :adjourned
      else => @stage == old @stage
    }
  }

  // Only giving the parties a new time changes the one that they were given.
  claim if succeeds {
    match change {
      :send_away(until) | :ring(until) => @told == until
      :arrive => @told == now
      else => @told == old @told
    }
  }

  // A party stays on call until they're given a time.
  claim if succeeds {
    match change {
      :go_on_call(notice) => @notice == notice
      :send_away(_) | :ring(_) | :arrive => @notice is none
      else => @notice == old @notice
    }
  }

  // Unless they're here, nobody comes off call with less than their notice.
  claim if old @notice is some(notice) and @notice is none and change != :arrive {
    @told is some(time) and time >= now + notice
  }

  // Going on call and ringing never bring forward a time that they were given.
  claim if change is :go_on_call(_) | :ring(_) and old @told is some(earlier) {
    @told is some(time) and time >= earlier
  }

  // Nobody's case is called on while they're away or on call.
  claim if old @notice is not none and @is_being_heard() { old @is_being_heard() }
  claim if @told is some(time) and now < time and @is_being_heard() { old @is_being_heard() }

  // Only the clock spends a case's time, and no change gives it back.
  claim @minutes_heard(hours, now) == old @minutes_heard(hours, now)

  // A stroke always adds five to the minutes owed, even on a hearing that has long overrun.
  spec owed_before = old @minutes_owed(hours, now)
  claim if succeeds and @is_ready() and change == :add_stroke {
    @minutes_owed(hours, now) == owed_before + 5
  }

  claim if succeeds and @is_ready() and change == :remove_stroke {
    @minutes_owed(hours, now) == owed_before - 5
  }

  claim if succeeds and change == :finish { @tally(hours, now).struck * 5 == owed_before }

  // Nobody loses or gains time by being sent away, going on or off call, or having their name put
  // right.
  claim if change is :send_away(_) | :go_on_call(_) | :ring(_) | :arrive | :rename(_, _) {
    @minutes_owed(hours, now) == owed_before
  }

  if @refusal(change, hours, now) is some(reason) { fail reason }
  match change {
    // The overrun is inked in too, or it would swallow the new stroke as soon as that was drawn.
    :add_stroke => @strokes += @tally(hours, now).overrun + 1
    :remove_stroke => @strokes -= 1
    :send_away(until) | :ring(until) => (@told, @notice) = (until, none)
    :go_on_call(notice) => @notice = notice
    :arrive => (@told, @notice) = (now, none)
    :call_on => @enter(:being_heard(now), now)
    :finish => @enter(:finished(now), now)
    :stand_down => @enter(:not_ready, now)
    :mark_ready => @enter(:waiting, now)
    :adjourn => @enter(:adjourned, now)
    :rename(name, matter) => (@name, @matter) = (name, matter)
  }
}

// The case after a change, or none if that's refused. It's for claims, which can't call `apply`.
pub fn Case.after(take self, change: Change, hours: Hours, now: Minute) -> Case? {
  @apply(change, hours, now) catch _ { return none }
  self
}

fn Case.enter(edit self, stage: Stage, now: Minute) {
  if @stage is :being_heard(since) { @spells.push(Spell { from: since, to: now }) }
  @stage = stage
}

// A case that was saved before cases kept their spells has just a total of its minutes heard.
pub Case is Json {
  version = 2

  fn upgrade(take old: CaseV1) -> Case {
    var spells = List<Spell>()
    if old.stage is :finished(to) and old.heard_earlier > 0 {
      spells.push(Spell { from: to - old.heard_earlier, to })
    }

    Case {
      number: old.number,
      name: old.name,
      matter: old.matter,
      strokes: old.strokes,
      stage: old.stage,
      spells,
      told: old.told,
    }
  }
}

// Cases are saved only as their day began. So the only one that was ever saved with minutes heard
// is the practice list's No. 1, which had ended after one unbroken spell.
data CaseV1 {
  key number: Int,
  name: Text,
  matter: Text,
  strokes: Size,
  stage: Stage = :waiting,
  heard_earlier: Size = 0,
  told: Minute? = none,
} where heard_earlier == 0 or (stage is :finished(at) and heard_earlier <= at)

pub CaseV1 is Json
