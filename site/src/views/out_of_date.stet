// Stops a tab that can no longer read the save, as when it's been left open over an update.
import browser
import widgets/dialog
import ../desk

pub view OutOfDate() {
  // A tab that was frozen hasn't heard, so it looks at every tap, even one that would save nothing.
  task look_before_each_tap {
    window.on_click(click => if not desk.check_save() { stop(click) }, capture: true)
  }

  // Only a save that can be read closes this, and it opens above any panel.
  if desk.is_out_of_date {
    <dialog.AlertDialog class="out-of-date" aria-labelledby="out-of-date" on.close={}>
      <p id="out-of-date">"This tab is out of date. Reload it before you go on."</p>
    </dialog.AlertDialog>
  }
}

fn stop(click: Event) {
  click.prevent_default()
  click.stop_immediate_propagation()
}
