// A touch can put another control under her thumb, so a second one that comes soon after it, at the
// same place, may not be meant. This stops such a touch before any control or widget hears of it.
import browser

const settling_time = 1s
const reach_px = 20.0

// When and where a finger came down.
data Touch { time: MonotonicTime, x: F64, y: F64 }
data Counted { touch: Touch, control: Element }

// This is none if the latest press was a mouse's or a pen's.
var finger: Touch? = none
var last_counted: Counted? = none

// A widget may act as the finger lands, a field takes the focus at mousedown, and the rest wait for
// the click.
pub view DoubleTouchGuard() {
  task listen {
    window.on_pointerdown(press => hear_press(press), capture: true)
    window.on_mousedown(press => _ = admit(press), capture: true)
    window.on_click(click => hear_click(click), capture: true)
  }
}

fn hear_press(press: browser.PointerEvent) {
  @finger = none
  if press.pointer_type != "touch" { return }
  @finger = Touch { time: Clock.monotonic(), x: press.client_x, y: press.client_y }
  _ = admit(press)
}

fn hear_click(click: browser.PointerEvent) {
  is_by_keyboard = click.detail == 0 and click.pointer_type != "touch"
  if not is_by_keyboard and admit(click) is some(counted) { @last_counted = counted }
}

// Returns none if this isn't a touch on a control, or if it's one that has been stopped.
fn admit(event: MouseEvent) -> Counted? {
  (touch, control) = (try @finger, try control_of(event))
  if @last_counted is some(last)
      and touch.is_close_to(last.touch)
      and not is_same_control(control, last.control) {
    event.prevent_default()
    event.stop_immediate_propagation()
    return none
  }

  Counted { touch, control }
}

fn Touch.is_close_to(self, earlier: Touch) -> Bool {
  (across, down) = (@x - earlier.x, @y - earlier.y)
  @time - earlier.time < settling_time and across * across + down * down <= reach_px * reach_px
}

// What's outside a dialog or Menu is a control too, since it closes them.
fn control_of(event: MouseEvent) -> Element? {
  target = try event.target_element
  if target.matches("dialog") { return target }
  if target.matches(".floating-backdrop") {
    // Menu's backdrop is clear, and she sees Menu's own button through it.
    beneath = document.elements_from_point(event.client_x, event.client_y)
    return beneath.first_where(it => it.matches("[aria-expanded=true]")) else target
  }

  target.closest("label") else target.closest("button, input, .sortable-row")
}

// A row is drawn afresh as it crosses the heavy rule, and its controls keep only their ids.
fn is_same_control(one: Element, other: Element) -> Bool {
  one.is_same_node(other) or (one.id != "" and one.id == other.id)
}
