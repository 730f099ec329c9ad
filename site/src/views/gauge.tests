import test_tabs { BrowserTab, css, open_tab }

// Where each of these starts and ends, in minutes from now. The practice day's gauge runs for the
// 340 minutes from 11:40 to 17:20.
fn measure(tab: BrowserTab, selector: Str) -> List<(F64, F64)> {
  gauge = tab.bounding_box(css(".gauge"))
  per_pixel = 340.0 / gauge.width
  tab.bounding_boxes(css(selector)).map(box => {
    from = (box.x - gauge.x) * per_pixel
    (from.round(), (from + box.width * per_pixel).round())
  })
}

test "the gauge draws each case, lunch and the end of the day to scale" with test_tabs {
  tab = open_tab("/")
  tab.resize(600, 800)
  tab.click("Send away till 12:30, No. 5")
  expect measure(tab, ".block.on") == [(0.0, 15.0)]
  expect measure(tab, ".block.lunch") == [(80.0, 140.0)]
  expect measure(tab, ".block.away") == [(60.0, 80.0), (140.0, 160.0)]
  expect measure(tab, ".block.late") == [(290.0, 310.0), (310.0, 320.0), (320.0, 340.0)]
  expect measure(tab, ".gauge .rule") == [(288.0, 292.0)]
  expect tab.texts(css(".block")).join(" ") == "2 3 4 5 5 7 8 9 9 10 11 Lunch"
  expect tab.texts(css(".hour")) == ["12", "13", "14", "15", "16"]
}
