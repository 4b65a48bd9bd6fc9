import test_tabs { css, open_tab, role, wait }
import ./helpers { Silence, sing, surtitle, tags, tally }
import ./speakers { Speakers }

with test_tabs, Speakers = Silence {}

test "the first scene shows each glass's note, and a dot for it on that key" {
  tab = open_tab("/")
  expect tags(tab) == "E5 F5 F5 F5 A5 C6"
  expect tally(tab) == "11 measures: 11 in glasses, 0 on the floor"
  expect tab.count(css(".key i")) == 6 and tab.count(css(".key.note-f5 i")) == 3
  expect tab.count(css(".key.note-c6 .conductors")) == 1
}

test "a glass is drawn in its place, and as full as it is" {
  tab = open_tab("/")
  expect tab.attribute("The conductor’s flute with 1 of 3 measures rings C6", "transform")
    == "translate(230 300)"
  expect tab.texts(css(".glassware.conductors")) == ["C6"]

  // A bowl fills from -31 up to -79. This flute is a third full, and this cocktail glass a quarter.
  expect (tab.attribute(css(".note-c6 .drink"), "style") else "").contains("-47px")
  expect (tab.attribute(css(".note-a5 .drink"), "style") else "").contains("-43px")
}

test "one note clears the first scene" {
  tab = open_tab("/")
  sing(tab, "E5")
  expect surtitle(tab) == "The tower is cleared in 1 breath!"
  expect tags(tab) == "A5"
  expect tally(tab) == "11 measures: 3 in glasses, 8 on the floor"
}

test "a chain plays out a wave at a time" {
  tab = open_tab("/")
  tab.click("Sing E5")
  expect surtitle(tab) == "She sings E5…" and tab.count(css(".trembling")) == 1
  wait(700ms)
  expect tags(tab) == "F5 F5 F5 A5 C6" and tab.count(css(".stream")) == 2
  wait(500ms)
  expect tags(tab) == "E5 E5 F5 A5 C6" and tab.count(css(".trembling")) == 2
  expect surtitle(tab) == "She holds E5… 1 glass, and counting…"
}

test "other keys do nothing while she holds a note" {
  tab = open_tab("/")
  tab.double_click("Sing E5")
  tab.press_in("Sing C6", "enter")
  wait(10s)
  expect surtitle(tab) == "The tower is cleared in 1 breath!"
}

test "a breath can be taken back at any point, and stays taken back" {
  tab = open_tab("/")
  tab.click("Sing E5")
  delay = each(100ms, 700ms, 1200ms, 1800ms, 10s)
  wait(delay)
  button = each("Undo", "Start over")
  tab.click(button)
  wait(10s)
  expect tags(tab) == "E5 F5 F5 F5 A5 C6"
  expect tab.is_enabled("Undo") == (button == "Start over" and delay == 10s)
  expect tally(tab) == "11 measures: 11 in glasses, 0 on the floor"
}

test "a note that no glass rings is free" {
  tab = open_tab("/")
  sing(tab, "C5")
  expect surtitle(tab) == "No glass rings C5, so that was only a warm-up. It cost no breath."
  expect tab.is_disabled("Undo")
}

test "breaking the conductor's glass stops the show, and Undo takes back just that breath" {
  tab = open_tab("/")
  sing(tab, "A5 C6")
  expect surtitle(tab) == "That was the conductor’s glass! Undo the breath, or start over."
  expect tab.is_disabled("Sing E5")
  tab.click("Undo")
  expect tags(tab) == "E5 F5 F5 F5 C6" and surtitle(tab) == "A5 shattered 1 glass. 4 to go."
}

test "the cast follows the action" {
  tab = open_tab("/")
  expect tab.is_visible(role(:img, "The conductor is calm"))
  tab.click("Sing E5")
  expect tab.is_visible(role(:img, "The soprano sings E5"))
    and tab.is_visible(role(:img, "The conductor is nervous"))
  wait(10s)
  expect tab.is_visible(role(:img, "The conductor is delighted"))
  tab.click("Undo")
  sing(tab, "C6")
  expect tab.is_visible(role(:img, "The conductor is aghast"))
}

test "the staff shows each breath at its pitch, and leaves out warm-ups" {
  tab = open_tab("/")
  expect tab.is_visible("0 breaths · par 1") and tab.count(css(".unsung")) == 1
  sing(tab, "A5 C5")
  tab.click("Sing F5")
  expect tab.is_visible("2 breaths · par 1") and tab.is_visible(role(:img, "Sung so far: A5, F5"))

  // F5 is on the top line, and A5 is on the first ledger line.
  expect tab.attribute(css(".notehead.note-f5"), "transform") == "translate(0 22)"
  expect tab.attribute(css(".notehead.note-a5"), "transform") == "translate(0 14)"
  expect tab.attribute(css(".ledger"), "d") == "M-9 14 h18"
}

test "pointing at a key shows its first wave, and no more" {
  tab = open_tab("/")
  tab.hover("Sing E5")
  expect tab.texts(css(".doomed text")) == ["E5"]
  expect tab.texts(css(".retuning")) == ["+1 → E5", "+1 → E5"]

  // It runs from the bowl in the middle of the top shelf to the rim that's below and to the left.
  expect tab.attribute(css(".route:first-child"), "d") == "M138 40 Q92 40 92 100 V128"
  tab.hover("Sing C6")
  expect tab.is_visible(role(:img, "The conductor is nervous"))
  tab.hover(css("h1"))
  expect tab.count(css(".doomed")) == 0
}

test "tapping a glass shows the spill of every glass that shares its note" {
  tab = open_tab("/")
  tab.click("A goblet with 1 of 5 measures rings F5")
  expect tab.texts(css(".doomed text")) == ["F5", "F5", "F5"]
  expect tab.texts(css(".retuning")) == ["+1 → G5", "+1 → B5"]
  expect tab.count(css(".route")) == 7
  tab.click("Sing F5")
  expect tab.count(css(".route")) == 0
}

test "the preview warns of a goblet that would drown, and of no other glass" {
  tab = open_tab("/?scene=6")
  if each(true, false) {
    tab.hover("Sing D5")
  } else {
    tab.click("A goblet with 3 of 5 measures rings D5")
  }

  expect tab.texts(css(".fatal text")) == ["+1 → B4", "Too low"]
  expect tab.count(css(".fatal .sign")) == 1 and tab.count(css(".sign")) == 1
  expect tab.count(css(".retuning")) > 1
}

test "the preview doesn't warn of the conductor's goblet, which is safe at B4" {
  tab = open_tab("/?scene=10")
  tab.hover("Sing E5")
  expect tab.is_visible("+1 → B4") and not tab.is_visible("Too low")
  expect tab.count(css(".fatal")) == 0
}

test "a tapped glass takes the preview from a key that the pointer is resting on" {
  tab = open_tab("/")
  tab.hover("Sing E5")
  tab.press_in("A cocktail glass with 1 of 4 measures rings A5", "enter")
  expect tab.texts(css(".doomed text")) == ["A5"]
}

test "the puddle is as large as what's on the floor" {
  tab = open_tab("/")
  expect tab.attribute(css(".puddle"), "style") == "scale: 0;"
  sing(tab, "A5")
  expect tab.attribute(css(".puddle"), "style") == "scale: 0.25;"
}

test "the page survives a player who presses anything" {
  set_time_limit(120s)
  open_tab("/?scene=6").run_random_steps(60)
}
