// The figures in the page tests were worked out apart from this program, with exact fractions,
// from the sample's amounts, fees and rates.
import test_tabs { css, open_tab }

test "the page opens on the whole year's totals" with test_tabs {
  tab = open_tab("/")
  expect tab.texts(css(".summary .figure"))
    == ["$23,918.00", "$32,814.35", "$56,732.35", "$12,687.23"]
  expect tab.is_visible("3.6% of what was sent") and tab.is_visible("on 2,538 of 4,265 transfers")
  expect tab.texts(css(".summary b")) == ["$1,591,178.00", "$1,534,445.65"]
}
