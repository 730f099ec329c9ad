// Hears every press before any control or widget does, and stops those that mustn't reach them.
import browser
import ../save
import ./double_touch
import ./row_hold

// A widget may act as the finger lands, a field takes the focus at mousedown, and the rest wait for
// the click. So a second touch has to be stopped at all three.
pub view PressGuard() {
  task listen {
    window.on_pointerdown(press => hear_landing(press), capture: true)
    window.on_mousedown(press => hear_press(press), capture: true)
    window.on_click(click => hear_click(click), capture: true)
  }
}

fn hear_landing(press: browser.PointerEvent) {
  double_touch.note_landing(press)
  hear_press(press)
}

fn hear_press(press: MouseEvent) {
  if double_touch.is_stray(press) { stop(press) }
}

// The order matters, since a click that's stopped at one step never reaches the later ones.
fn hear_click(click: browser.PointerEvent) {
  // A second touch does nothing at all, so it neither brings up a warning nor lets go of a row.
  if not double_touch.admit_click(click) { return stop(click) }

  // A tab that was frozen hasn't heard of a new save, so it looks even if this would save nothing.
  if save.reread() == :out_of_date { return stop(click) }

  // If the click is on a Stroke, its handler runs after this, and takes hold again.
  row_hold.let_go()
}

fn stop(event: Event) {
  event.prevent_default()
  event.stop_immediate_propagation()
}
