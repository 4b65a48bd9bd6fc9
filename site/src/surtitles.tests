import test_tabs { open_tab }
import ./helpers { Silence, sing, surtitle }
import ./speakers { Speakers }

with test_tabs, Speakers = Silence {}

test "a tap is shown with the reason for a drowning, and Undo clears both" {
  tab = open_tab("/?scene=6")
  sing(tab, "D5")
  tab.click("A cocktail glass with 3 of 4 measures rings F5")
  expect tab.is_visible("A cocktail glass with 3 of 4 measures rings F5.")
  expect tab.is_visible(
    "A goblet has filled to B4, below her range. Undo the breath, or start over."
  )
  tab.click("Undo")
  expect surtitle(tab) == "A full goblet sinks below her range for good. Break it before it fills."
}

test "a tap is shown with the reason for a disgrace" {
  tab = open_tab("/?scene=3")
  sing(tab, "C6")
  tab.click("A goblet with 3 of 5 measures rings D5")
  expect tab.is_visible("A goblet with 3 of 5 measures rings D5.")
  expect tab.is_visible("That was the conductor’s glass! Undo the breath, or start over.")
}
