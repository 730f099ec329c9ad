// Helpers that open the page, ready for a test. A test's clock starts just after 09:00 on March 1.
import test_tabs { BrowserTab, open_blank_tab, open_tab, wait }
import ./saves { reload_with }
import ./steps { set_hours, start_own_list }

pub fn open_phone(width: Int = 390, height: Int = 844) -> BrowserTab {
  tab = open_tab("/")
  tab.resize(width, height)
  tab
}

pub fn open_in_time_zone(zone: Str) -> BrowserTab {
  tab = open_blank_tab()
  tab.set_time_zone(zone)
  tab.visit("/")
  tab
}

// Opens the clerk's own list, with a case for each of these estimates.
pub fn own_list(estimates: [Int]) -> BrowserTab {
  tab = open_tab("/")
  start_own_list(tab, estimates)
  tab
}

// The page is closed for the wait, so that the test needn't run each tick of its clock.
pub fn reopen_after(tab: BrowserTab, time: Duration) -> BrowserTab {
  tab.close()
  wait(time)
  open_tab("/")
}

pub fn morning_after_a_late_lunch(estimates: [Int]) -> BrowserTab {
  yesterday = own_list(estimates)
  set_hours(yesterday, [("Lunch ends", "14:15")])
  reopen_after(yesterday, 24h)
}

pub fn open_with(save: Str) -> BrowserTab {
  tab = open_tab("/")
  reload_with(tab, save)
  tab
}
