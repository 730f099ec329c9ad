// Helpers that read the page back, for its tests.
import test_tabs { BrowserTab, css }

// Such as "280 owed, 230 left, Over by 50".
pub fn score(tab: BrowserTab) -> Text {
  figures = tab.texts(css(".score dd"))
  "{figures[0]} owed, {figures[1]} left, {tab.texts(css(".balance dt"))[0]} {figures[2]}"
}
