import test_tabs { css, open_tab }

with test_tabs

test "the office begins with one cubicle, and two more come the next morning" {
  tab = open_tab("/")
  expect tab.name_of(css("canvas")).contains("with 1 cubicle.")
  tab.click("Next day")
  expect tab.name_of(css("canvas")).contains("with 3 cubicles.")
}
