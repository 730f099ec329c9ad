import test_tabs { open_tab }
import ./reading { score }

with test_tabs

test "the score leaves out lunch, spent strokes and the case that isn't ready" {
  expect score(open_tab("/")) == "280 owed, 230 left, Over by 50"
}
