// Helpers that open the page, ready for a test. A test's clock starts just after 09:00 on March 1.
import test_tabs { BrowserTab, open_tab }
import ./steps { choose }

// Opens the clerk's own list, with a case for each of these estimates.
pub fn own_list(estimates: [Int]) -> BrowserTab {
  tab = open_tab("/")
  choose(tab, "Go to my own list")
  tab.click("Add a case")
  for i, count in estimates {
    tab.type("Name", "Case {i + 1}")
    for _ in 0..count { tab.click("Stroke +5 min") }

    tab.click("Add to the list")
  }

  tab.click("Close")
  tab
}
