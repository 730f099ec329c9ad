// Helpers that go behind the page, to what it has saved.
import test_tabs { BrowserTab }

// Leaves the tab as if another had taken these steps while it was frozen, and it hadn't heard.
pub fn miss(tab: BrowserTab, steps: fn()) {
  before = tab.stored(:unsent, "notebook")
  steps()
  after = tab.stored(:unsent, "notebook")
  tab.store(:unsent, "notebook", before)
  tab.store(:unsent, "notebook", after, is_heard: false)
}
