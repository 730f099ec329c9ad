// The panels that slide up from the bottom of the screen, one at a time.
import widgets/dialog
import ../desk
import ../rules/day { Day }
import ./row_focus { focus_name, is_by_keyboard }

pub type Which =
  | case(number: Int)
  | rename(number: Int)
  | add_case
  | order
  | hours
  | record
  | manual

pub var showing: Which? = none

// The case whose name gets the focus when the panel closes.
var return_to: Int? = none

pub fn open(which: Which) { @showing = which }

pub fn open_from_row(which: Which, number: Int, press: PointerEvent) {
  if is_by_keyboard(press) { @return_to = number }
  open(which)
}

pub fn close() {
  @showing = none
  if @return_to.take() is some(number) { focus_name(number) }
}

// Close is at the bottom, where a thumb can reach it. A form that's filled in from the list goes in
// `form`, since saving it needs the day that the panel opened on.
pub view Panel(title: Str, children: view(), form: view(Day), beside_close: view()) {
  var opened_on = desk.day

  // What a panel holds is for one list, and another tab can put a different one behind it.
  task close_if_the_list_is_replaced {
    run while not desk.day.goes_on_from(@opened_on)

    close()
  }

  <dialog.Sheet side={:bottom} class="panel" aria-label={title} on.close={close()}>
    <h2 tabindex="-1">{title}</h2>
    <div class="panel-body">children() form(@opened_on)</div>
    <footer class="controls">
      beside_close()
      <button type="button" class="control" on.click={close()}><b>"Close"</b></button>
    </footer>
  </dialog.Sheet>
}
