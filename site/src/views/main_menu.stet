import icons { Icon }
import widgets/dialog
import widgets/floating
import widgets/menus { Menu, MenuItem }
import ../commands
import ../desk
import ../rules/release { release_on_offer }
import ../wording { clock_time }
import ./panels

action ask_to_start_again() {
  skip if running

  // These are read before asking, since another tab could change them while the question is up.
  (is_practice, seen) = (desk.is_practicing, desk.day)
  question = if is_practice { "Start the practice day again?" } else { "Clear your own list?" }
  detail = "Every tap on it will be lost, and Undo can’t bring them back."
  if not await dialog.confirm(
    question,
    detail: detail,
    accept: "Start again",
    is_destructive: true,
  ) {
    return
  }

  if is_practice { commands.restart_practice() } else { commands.clear_own_list(seen) }
}

pub view MainMenu() {
  <Menu
    class="control"
    popup_class="main-menu"
    placement={floating.Placement { side: :top, align: :end }}
  >
    view label() { <Icon name={icons.menu}/>"Menu" }
    // The menu grows upward, so the other items stay still as this one comes and goes.
    if release_on_offer(desk.list, desk.now) is some(offered) {
      <MenuItem on.click={commands.release()}>"Release till {clock_time(offered.until)}"</MenuItem>
    }
    <MenuItem on.click={panels.open(:add_case)}>"Add a case"</MenuItem>
    <MenuItem on.click={panels.open(:order)}>"Change the order"</MenuItem>
    <MenuItem on.click={panels.open(:hours)}>"Sitting hours"</MenuItem>
    <MenuItem on.click={panels.open(:record)}>"Record of taps"</MenuItem>
    <MenuItem on.click={panels.open(:manual)}>"Instructions"</MenuItem>
    <MenuItem on.click={commands.switch_hands()}>
      if desk.is_left_handed { "Use my right hand" } else { "Use my left hand" }
    </MenuItem>
    if desk.is_practicing {
      <MenuItem on.click={commands.switch_drill()}>
        if desk.is_drill_hidden { "Show the drill" } else { "Hide the drill" }
      </MenuItem>
    }
    <MenuItem on.click={ask_to_start_again()}>"Start again"</MenuItem>
    <MenuItem on.click={commands.switch_lists()}>
      if desk.is_practicing { "Go to my own list" } else { "Go to the practice list" }
    </MenuItem>
  </Menu>
}
