// A hectic day: taps in any order, with the brief's rules read back from the page after each.
import random
import test_tabs { BrowserTab, css, open_tab }
import ./helpers/reading { clock, last_tap, rows, standing }
import ./helpers/steps { put_on_call, skip }

with test_tabs

type Move = stroke(Int) | send_away(Int) | call_or_end | undo | wait_a_while

// The twelve waits last until the court rises.
fn shuffled_day(seed: u64) -> List<Move> {
  var rng = random.new(seed), moves = List<Move>()
  for _ in 0..12 {
    moves.extend([:stroke(2 + rng.below(10)), :send_away(2 + rng.below(10))])
    moves.extend([:call_or_end, :undo, :wait_a_while])
  }

  rng.shuffle(edit moves)
  moves
}

// The test keeps its own note of each tap, so that the page can't pass by forgetting one.
data Note { wording: Text, time_given: (Int, Text)? }

fn make(tab: BrowserTab, move: Move, edit notes: List<Note>) {
  target = match move {
    :stroke(number) => css("#case-{number} .add")
    :send_away(number) => css("#case-{number} .place button:not(.paused)")
    :call_or_end => css("button.court")
    :undo => "Undo"
    :wait_a_while => return skip(tab, 25)
  }

  if not (tab.is_visible(target) and tab.is_enabled(target)) { return }
  time_given = time_on_offer(tab, move, target)
  tab.click(target)
  if move == :undo {
    _ = notes.pop()
    expect last_tap(tab) == (notes.last()?.wording else "Nothing to take back")
  } else {
    notes.push(Note { wording: last_tap(tab), time_given })
  }
}

fn time_on_offer(tab: BrowserTab, move: Move, button: Str) -> (Int, Text)? {
  :send_away(number) = move else return none
  (number, try tab.texts(button)[0].strip_prefix("Send away till "))
}

fn expect_owed_to_match_the_strokes(tab: BrowserTab) {
  drawn = tab.count(css(":is(.reached, .not-reached) :is(.unspent, .short)"))
  expect tab.texts(css(".score dd"))[0] == "{drawn * 5}"
}

fn expect_nobody_due_while_away(tab: BrowserTab) {
  given = tab.texts(css(".reached .stamp b"))
  due = tab.texts(css(".reached .case:has(.stamp) .standing b"))
  for i, time in given { expect due[i] >= time }
}

fn expect_nobody_due_before_their_time(tab: BrowserTab, notes: [Note]) {
  var given = Map<Int, Text>()
  for (number, time) in notes.filter_map(note => note.time_given) { given[number] = time }

  for row in rows(tab, ".case-list") {
    for number, time in given {
      if row.strip_prefix("{number} Due ") is some(due) { expect due >= time }
    }
  }
}

fn expect_sitting_left_to_leave_out_lunch(tab: BrowserTab) {
  now = minutes_in(clock(tab))
  (morning, afternoon) = (max(0, 13 * 60 - now), (16 * 60 + 30 - now).clamp(0, 150))
  expect tab.texts(css(".score dd"))[1] == "{morning + afternoon}"
}

test "the page keeps its rules whatever is tapped" {
  set_time_limit(120s)
  tab = open_tab("/")
  var notes = List<Note>()
  for move in shuffled_day(u64(each(0..8))) {
    time_before = clock(tab)
    make(tab, move, edit notes)
    expect (clock(tab) == time_before) == (move != :wait_a_while)
    expect_owed_to_match_the_strokes(tab)
    expect_sitting_left_to_leave_out_lunch(tab)
    expect_nobody_due_while_away(tab)
    expect_nobody_due_before_their_time(tab, notes)
  }
}

fn minutes_in(time: Str) -> Int {
  (some(hour), some(minute)) = (time[..2].to_int(), time[3..].to_int()) else panic("not a time")
  hour * 60 + minute
}

test "parties on call keep their notice and their times, whatever is tapped" {
  set_time_limit(120s)
  tab = open_tab("/")
  var notes = List<Note>(), notices = Map<Int, Int>(), given = Map<Int, Int>(), rings = 0
  var rng = random.new(u64(each(0..4)))
  for _ in 0..80 {
    number = 3 + rng.below(9)
    ring = css("#case-{number} button.on-call b")
    match rng.below(6) {
      0 => skip(tab, 15)
      1 => if not tab.has_text(css("button.court"), "Ring") { make(tab, :call_or_end, edit notes) }
      2 | 3 if tab.is_visible(ring) => {
        time = minutes_in(tab.texts(ring)[0].words().list().last() else panic("no time"))
        notice = notices.swap_remove(number) else panic("they aren't on call")
        expect time >= minutes_in(clock(tab)) + notice and time >= (given.get(number) else 0)
        tab.click(ring)
        expect minutes_in(tab.texts(css("#case-{number} .stamp b"))[0]) == time
        given[number] = time
        rings += 1
      }
      else => if standing(tab, number).starts_with("Due") {
        notice = 10 + 10 * rng.below(3)
        put_on_call(tab, number, notice)
        notices[number] = notice
      }
    }

    now = minutes_in(clock(tab))
    for row in rows(tab, ".reached") {
      (listed, some(due)) = row.cut_text(" Due ") else continue
      case = listed.to_int() else panic("no number")
      expect minutes_in(due) >= max(now + (notices.get(case) else 0), given.get(case) else 0)
    }

    expect_owed_to_match_the_strokes(tab)
  }

  expect rings > 0
}

test "nothing panics under random clicks, typing and reloads" {
  set_time_limit(120s)
  open_tab("/").run_random_steps(150)
}
