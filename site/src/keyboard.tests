import test_tabs { css, open_tab }

with test_tabs

fn name_of_case(number: Int) -> Text { css("#case-{number} .heading") }

test "after Send away or Mark ready, the focus is on that case's name" {
  tab = open_tab("/")
  tab.resize(320, 568)
  tab.press_in("Send away till 12:30, No. 5", "enter")
  expect tab.is_focused(name_of_case(5))
  tab.press_in("Mark ready, No. 6", "enter")
  expect tab.is_focused(name_of_case(6))
}
