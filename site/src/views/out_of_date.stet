// The warning in a tab that can no longer read the save, as when it's left open over an update.
import widgets/dialog
import ../save

pub view OutOfDate() {
  // Only a save that can be read closes this, and it opens above any panel.
  if save.is_out_of_date {
    <dialog.AlertDialog class="out-of-date" aria-labelledby="out-of-date" on.close={}>
      <p id="out-of-date">"This tab is out of date. Reload it before you go on."</p>
    </dialog.AlertDialog>
  }
}
