// A hectic day: taps in any order, with the brief's rules read back from the page after each.
import random
import test_tabs { BrowserTab, css, open_tab }
import ./reading { clock, skip }

with test_tabs

type Move = stroke(Int) | send_away(Int) | call_or_end | undo | wait_a_while

// The twelve waits last until the court rises.
fn shuffled_day(seed: u64) -> List<Move> {
  var rng = random.new(seed), moves = List<Move>()
  for _ in 0..12 {
    moves.extend([:stroke(2 + rng.below(10)), :send_away(2 + rng.below(10))])
    moves.extend([:call_or_end, :undo, :wait_a_while])
  }

  rng.shuffle(edit moves)
  moves
}

fn make(tab: BrowserTab, move: Move) {
  target = match move {
    :stroke(number) => css("#case-{number} .add")
    :send_away(number) => css("#case-{number} .place button")
    :call_or_end => css("button.court")
    :undo => "Undo"
    :wait_a_while => return skip(tab, 25)
  }

  if tab.is_visible(target) and tab.is_enabled(target) { tab.click(target) }
}

fn expect_owed_to_match_the_strokes(tab: BrowserTab) {
  drawn = tab.count(css(":is(.reached, .not-reached) :is(.unspent, .short)"))
  expect tab.texts(css(".score dd"))[0] == "{drawn * 5}"
}

fn expect_nobody_due_while_away(tab: BrowserTab) {
  given = tab.texts(css(".reached .stamp b"))
  due = tab.texts(css(".reached .case:has(.stamp) .standing b"))
  for i, time in given { expect due[i] >= time }
}

test "the page keeps its rules whatever is tapped" {
  set_time_limit(120s)
  tab = open_tab("/")
  for move in shuffled_day(u64(each(0..8))) {
    time_before = clock(tab)
    make(tab, move)
    expect (clock(tab) == time_before) == (move != :wait_a_while)
    expect_owed_to_match_the_strokes(tab)
    expect_nobody_due_while_away(tab)
  }
}

test "nothing panics under random clicks, typing and reloads" {
  set_time_limit(120s)
  open_tab("/").run_random_steps(150)
}
