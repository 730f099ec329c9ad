// Holds a row still under the thumb that's tapping its Stroke, while things come and go round it.
// The page scrolls to make up for them, and gets blank room at an end that it can't scroll past.
import browser
import ../desk

// This outlasts the pause between two taps, in which the clock may move the rows.
const hold_time = 2s

// `top` is measured from the top of the screen.
data Hold { number: Int, top: F64 }

var held: Hold? = none

// In pixels: the blank room above the list, and the height that the page mustn't shrink below.
pub var room_above = 0.0
pub var least_height = 0.0

// Call this before the tap changes anything.
pub action begin(number: Int) {
  restart if running

  @held = Hold { number, top: top_of(number) else return }
  await sleep(hold_time)
  @held = none
}

pub fn let_go() {
  if @held is not none { @held = none }
}

// This measures the Stroke's line, since the Stroke itself sinks while it's pressed.
fn top_of(number: Int) -> F64? {
  document.query_selector("#case-{number} .workings")?.get_bounding_client_rect().top
}

// How far the row that's held has moved down the screen.
fn drift() -> F64? {
  hold = try @held
  (try top_of(hold.number)) - hold.top
}

task put_the_row_back {
  restart on desk.day

  // The first draw shows the change, so that the row's drift can be measured.
  await next_draw()

  // This is how far the page would have to be scrolled to put the row back, with no room above.
  scroll = (drift() else return) + window.scroll_y - @room_above

  // A page can't scroll above its top, so blank room makes up whatever is below zero. Nor can it
  // scroll past its end, so it's kept long enough to fill the screen from there.
  @room_above = max(0.0, -scroll)
  @least_height = (max(0.0, scroll) + window.inner_height).ceil()

  // The second draw adds that room, which moves the row again, so its drift is measured afresh.
  await next_draw()
  window.scroll_by(0, drift() else return)
}

// A scroll that leaves the row where it was is the page's own, and any other is hers.
task let_go_when_she_scrolls {
  run while @held is not none

  window.on_scroll(_ => if drift() is some(moved) and moved.abs() >= 1.0 { let_go() })
}

// The room stays until another tap, since taking it back moves the rows.
task take_back_the_room {
  restart on desk.day.record

  if @held is none { (@room_above, @least_height) = (0.0, 0.0) }
}
