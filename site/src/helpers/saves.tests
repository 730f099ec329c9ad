// Helpers that go behind the page, to what it has saved.
import test_tabs { BrowserTab }

// This isn't taken from the page's code, so that a change of key there fails the tests.
pub const save_key = "notebook"

pub fn find_save(tab: BrowserTab) -> Text? { tab.stored(:unsent, save_key) }

pub fn save_of(tab: BrowserTab) -> Text { find_save(tab) else panic("there's no save") }

// The text that the page kept, after starting afresh from a save that it couldn't read.
pub fn unread_save(tab: BrowserTab) -> Text? { tab.stored(:unsent, "{save_key}.unread") }

// Replaces the save, as another tab would. A tab that's frozen doesn't hear of it.
pub fn put_save(tab: BrowserTab, save: Str?, is_heard: Bool = true) {
  tab.store(:unsent, save_key, save, is_heard)
}

pub fn reload_with(tab: BrowserTab, save: Str?) {
  put_save(tab, save)
  tab.reload()
}

// Leaves the tab as if another had taken these steps while it was frozen, and it hadn't heard.
pub fn miss(tab: BrowserTab, steps: fn()) {
  before = find_save(tab)
  steps()
  after = find_save(tab)
  put_save(tab, before)
  put_save(tab, after, is_heard: false)
}
