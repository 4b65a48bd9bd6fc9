import test_tabs { css, open_tab }
import ./helpers { tags, tally }

with test_tabs

test "the first scene shows each glass's note, and a dot for it on that key" {
  tab = open_tab("/")
  expect tags(tab) == "E5 F5 F5 F5 A5 C6"
  expect tally(tab) == "11 measures: 11 in glasses, 0 on the floor"
  expect tab.count(css(".key i")) == 6 and tab.count(css(".key.note-f5 i")) == 3
  expect tab.count(css(".key.note-c6 .conductors")) == 1
}

test "one note clears the first scene" {
  tab = open_tab("/")
  tab.click("Sing E5")
  expect tags(tab) == "A5"
  expect tally(tab) == "11 measures: 3 in glasses, 8 on the floor"
}
