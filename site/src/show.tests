import test_tabs { BrowserTab, css, open_tab, role, wait }
import ./helpers { Silence, surtitle, tags, tally }
import ./speakers { Cue, Speakers }

with test_tabs, Speakers = Silence {}

// The glasses, the floor, the staff and the surtitle.
fn position(tab: BrowserTab) -> List<Text> {
  [tags(tab), tally(tab), tab.name_of(css(".score svg")), surtitle(tab)]
}

test "Undo brings back four good breaths after R is pressed twice" {
  tab = open_tab("/?scene=18")
  helpers.sing(tab, "B5 D5 C5 G5")
  before = position(tab)
  for key in ["r", "r", "u"] { tab.press(key) }
  expect position(tab) == before and surtitle(tab).ends_with(" 5 to go.")
  expect tab.is_visible(role(:img, "Sung so far: B5, D5, C5, G5"))
  helpers.sing(tab, "B5 D5")
  expect surtitle(tab) == "The tower is cleared in 6 breaths!"
  expect tab.is_visible(role(:img, "3 of 3 roses"))
}

test "Undo goes back through Start over, and on through the attempt before it" {
  tab = open_tab("/?scene=3")
  fresh = position(tab)
  helpers.sing(tab, "D5")
  after_d5 = position(tab)
  tab.click("Start over")
  helpers.sing(tab, "G5")

  tab.click("Undo")
  expect position(tab) == fresh and tab.is_disabled("Start over")
  tab.click("Undo")
  expect position(tab) == after_d5 and tab.is_enabled("Start over")
  expect tab.is_visible("1 breath · par 3") and tally(tab).ends_with(" 1 on the floor")
  tab.click("Undo")
  expect position(tab) == fresh and tab.is_disabled("Undo")
}

test "Start over drops the breath that she's holding, so Undo returns to just before it" {
  tab = open_tab("/?scene=3")
  helpers.sing(tab, "D5")
  after_d5 = position(tab)
  tab.click("Sing C6")
  wait(each(100ms, 700ms))
  tab.press("r")
  tab.click("Undo")
  wait(10s)
  expect position(tab) == after_d5 and tab.is_visible("1 breath · par 3")
  expect tab.is_visible("A flute with 1 of 3 measures rings C6")
  expect tab.is_visible(role(:img, "The soprano"))
  expect Speakers.play.calls.last()?.args.cue == Cue.rest
}

test "Undo takes back Sing it again, with the curtain call and the roses" {
  tab = open_tab("/")
  helpers.sing(tab, "E5")
  tab.click("Sing it again")
  expect not tab.is_visible("Bravissima!")
  tab.click("Undo")
  expect tab.is_visible("Bravissima!") and tags(tab) == "A5"
  expect tally(tab) == "11 measures: 3 in glasses, 8 on the floor"
  tab.click("Program")
  expect tab.name_of(css(".entry[aria-current='true'] .roses")) == "3 of 3 roses"
}

test "Undo brings back a lost attempt, and the reason for it" {
  tab = open_tab("/?scene=6")
  helpers.sing(tab, "D5")
  lost = position(tab)
  tab.click("Start over")
  tab.press("u")
  expect position(tab) == lost and tab.is_disabled("Sing F5")
}

test "Undo never goes back to another tower" {
  tab = open_tab("/?scene=3")
  helpers.sing(tab, "D5")
  tab.click("Start over")
  tab.click("Program")
  tab.click(css(".entry", showing: "Out of Reach"))
  expect tab.is_disabled("Undo")
  opening = position(tab)
  tab.press("u")
  expect position(tab) == opening and tags(tab) == "B5 A5 C6 F5 C5 D6 E5"
}

test "a reload starts the tower afresh" {
  tab = open_tab("/?scene=3")
  fresh = position(tab)
  helpers.sing(tab, "D5")
  tab.reload()
  expect position(tab) == fresh and tab.is_disabled("Undo")
}
