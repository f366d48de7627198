import test_tabs { css, open_tab }

with test_tabs

test "the example's cells are drawn, and its blanks are told apart" {
  tab = open_tab("/")
  expect tab.texts(css("tbody tr:nth-child(3) .tile"))
    == ["ignore", "ignore", "To station +loaded", "unhandled", "", "Halted", "ignore"]
  expect tab.count(css(`td[data-mark="gap"]`)) == 2
  expect tab.count(css(`td[data-mark="unneeded"]`)) == 17
  expect tab.texts(css("th:has(.stranded) strong")) == ["Halted"]
  expect tab.texts(css("th:has(.forbidden) strong")) == ["Charging"]
}
