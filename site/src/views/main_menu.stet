import icons { Icon }
import widgets/floating
import widgets/menus { Menu, MenuItem }
import ./panels

pub view MainMenu() {
  <Menu
    class="control"
    popup_class="main-menu"
    placement={floating.Placement { side: :top, align: :end }}
  >
    view label() { <Icon name={icons.menu}/>"Menu" }
    <MenuItem on.click={panels.open(:add_case)}>"Add a case"</MenuItem>
    <MenuItem on.click={panels.open(:order)}>"Change the order"</MenuItem>
    <MenuItem on.click={panels.open(:hours)}>"Sitting hours"</MenuItem>
  </Menu>
}
