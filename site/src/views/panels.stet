// The panels that slide up from the bottom of the screen, one at a time.
import widgets/dialog

pub type Which =
  | case(number: Int)
  | rename(number: Int)
  | add_case
  | order
  | hours
  | record
  | manual

pub var showing: Which? = none

pub fn open(which: Which) { @showing = which }

pub fn close() { @showing = none }

// Close is at the bottom, where a thumb can reach it.
pub view Panel(title: Str, children: view(), beside_close: view()) {
  <dialog.Sheet side={:bottom} class="panel" aria-label={title} on.close={close()}>
    <h2 tabindex="-1">{title}</h2>
    <div class="panel-body">children()</div>
    <footer class="controls">
      beside_close()
      <button type="button" class="control" on.click={close()}><b>"Close"</b></button>
    </footer>
  </dialog.Sheet>
}
