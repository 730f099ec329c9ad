// Helpers that touch a place on the screen, as a thumb does, whatever has come to be there.
import test_tabs { BrowserTab, css, wait }
import ./reading { has_dialog }

pub data Spot { x: F64, y: F64 }

pub fn middle_of(tab: BrowserTab, target: Str) -> Spot {
  box = tab.bounding_box(target)
  Spot { x: box.x + box.width / 2.0, y: box.y + box.height / 2.0 }
}

pub fn touch(tab: BrowserTab, spot: Spot) {
  surface = css(if has_dialog(tab) { "dialog" } else { "html" })
  box = tab.bounding_box(surface)
  tab.finger_down(surface, spot.x - box.x, spot.y - box.y)
  tab.finger_up()
}

// Each touch is at the middle of where the target was at the first one.
pub fn touch_run(tab: BrowserTab, target: Str, touches: Int, apart: Duration = 600ms) {
  spot = middle_of(tab, target)
  for i in 0..touches {
    if i > 0 { wait(apart) }
    touch(tab, spot)
  }
}

// Scrolls to this many pixels below the page's top.
pub fn scroll_to(tab: BrowserTab, top: F64) {
  tab.scroll_by(css(".clock"), 0.0, top + tab.bounding_box(css("html")).y)
}

pub fn scroll_to_end(tab: BrowserTab) { scroll_to(tab, 10_000.0) }
