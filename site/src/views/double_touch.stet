// The two rules for a second touch that she may not have meant.
//
// - A touch can put another control under her thumb. So one that lands on another control, within
//   a second and 20 px of the last that counted, is a stray. press_guard.stet stops those.
// - The main button stays the same control as it goes from End to Call, so that rule can't cover
//   it. It ignores a touch that comes within half a second of its last one, counted or not.
import browser
import ./row_focus { is_by_keyboard }

const settling_time = 1s
const reach_px = 20.0
const main_button_settling_ms = 500.0

// When and where a finger came down.
data Touch { time: MonotonicTime, x: F64, y: F64 }
data Counted { touch: Touch, control: Element }

// This is none if the latest press was a mouse's or a pen's.
var finger: Touch? = none
var last_counted: Counted? = none
var main_button_touched_ms: F64? = none

pub fn note_landing(press: browser.PointerEvent) {
  @finger = none
  if press.pointer_type != "touch" { return }
  @finger = Touch { time: Clock.monotonic(), x: press.client_x, y: press.client_y }
}

pub fn is_stray(press: MouseEvent) -> Bool {
  (some(touch), some(last)) = (@finger, @last_counted) else return false
  control = control_of(press) else return false
  touch.is_close_to(last.touch) and not is_same_control(control, last.control)
}

// Returns false for a stray. Any other touch on a control becomes the last that counted.
pub fn admit_click(click: browser.PointerEvent) -> Bool {
  // A key's click has no landing, so `finger` would be left over from an earlier touch.
  press = PointerEvent { click_count: click.detail, touch: click.pointer_type == "touch" }
  if is_by_keyboard(press) { return true }
  if is_stray(click) { return false }
  if @finger is some(touch) and control_of(click) is some(control) {
    @last_counted = Counted { touch, control }
  }

  true
}

// Returns false for the rest of a double click or touch, which would call a case and then strike
// off all of its strokes. A browser counts a mouse's clicks in a row, but may not count a finger's.
pub fn admit_on_main_button(press: PointerEvent) -> Bool {
  if not press.touch { return press.click_count <= 1 }
  earlier = replace(edit @main_button_touched_ms, press.time_stamp) else return true
  press.time_stamp - earlier >= main_button_settling_ms
}

fn Touch.is_close_to(self, earlier: Touch) -> Bool {
  (across, down) = (@x - earlier.x, @y - earlier.y)
  @time - earlier.time < settling_time and across * across + down * down <= reach_px * reach_px
}

// What's outside a dialog or Menu is a control too, since it closes them.
fn control_of(event: MouseEvent) -> Element? {
  target = try event.target_element
  if target.matches("dialog") { return target }
  if target.matches(".floating-backdrop") {
    // Menu's backdrop is clear, and she sees Menu's own button through it.
    beneath = document.elements_from_point(event.client_x, event.client_y)
    return beneath.first_where(it => it.matches("[aria-expanded=true]")) else target
  }

  target.closest("label") else target.closest("button, input, .sortable-row")
}

// A row is drawn afresh as it crosses the heavy rule, and its controls keep only their ids.
fn is_same_control(one: Element, other: Element) -> Bool {
  one.is_same_node(other) or (one.id != "" and one.id == other.id)
}

// A row's Stroke has this id just for `is_same_control`, so that a run of touches on it goes on
// counting as the row crosses the rule.
pub fn stroke_id(number: Int) -> HtmlName { "case-{number}-stroke" }
