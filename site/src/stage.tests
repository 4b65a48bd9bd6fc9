import random
import test_tabs { BoundingBox, BrowserTab, css, wait }
import ./helpers {
  Silence, glass_at, is_above, is_within, is_within_width, open_at_size, screen, shown_roses, sing,
  unsaved,
}
import ./nights { night_puzzle }
import ./scenes { scenes }
import ./speakers { Speakers }
import ./tour { Tour }

with test_tabs, Speakers = Silence {}

// Phones both ways up, less the browser's own bars, and then a tablet and a laptop.
fn each_screen() -> (Int, Int) {
  each((320, 568), (568, 320), (600, 280), (844, 340), (720, 1000), (1280, 800))
}

fn open_on_each_screen() -> BrowserTab {
  (width, height) = each_screen()
  open_at_size("/", width, height)
}

fn expect_glasses_uncovered(tab: BrowserTab) {
  covers = tab.bounding_boxes(css(".surtitle, .tally, .keyboard"))
  for part in tab.bounding_boxes(css(".glass .bowl, .glass .tag")) {
    expect not covers.any(cover => cover.overlaps(part))
  }
}

// In the drawing, a tag is 39.5 wide with its outline, and its letter is 19.
fn expect_letters_at_least(tab: BrowserTab, pixels: F64) {
  for tag in tab.bounding_boxes(css(".glass .tag")) { expect tag.width / 39.5 * 19.0 >= pixels }
}

test "nothing covers a glass, in any scene or on any screen" {
  set_time_limit(5m)
  tab = open_on_each_screen()
  for number in 1..=scenes.size {
    tab.visit("/?scene={number}")
    expect_glasses_uncovered(tab)
  }

  tab.visit("/?encore=7")
  expect_glasses_uncovered(tab)
}

test "the tallest tower fits a phone, between the surtitle and the keys" {
  set_time_limit(120s)
  tab = open_at_size("/?scene=17", 360, 680)
  expect not tab.overflows_horizontally(css("html"))
  lines = tab.bounding_box(css(".surtitle"))
  keys = tab.bounding_box(css(".keyboard"))
  expect keys.y + keys.height < 680.0
  for box in tab.bounding_boxes(css(".glass .reach")) {
    expect is_above(lines, box) and is_above(box, keys) and box.width >= 40.0
  }
}

test "on a sideways phone, the advice doesn't cover the top glass" {
  set_time_limit(120s)
  tab = open_at_size("/", 667, 300)
  top = tab.bounding_boxes(css(".glass .bowl"))[0]
  expect not tab.bounding_box(css(".surtitle")).overlaps(top)
}

test "on a sideways phone, the tally doesn't take a press that's meant for Next scene" {
  set_time_limit(120s)
  tab = open_at_size("/", 667, 300)
  sing(tab, "E5")
  tab.point_at("Next scene", 30.0, 26.0)
  tab.click("Next scene")
  expect tab.address() == "/?scene=2"
}

test "a night fits the screen with the price of a hint, and nothing moves when that's paid" {
  set_time_limit(5m)
  (width, height) = each_screen()
  tab = open_at_size("/", width, height)

  // These are the longest title, the tallest and widest outlines, and one that's wide at the top.
  for night in ["tour=1&night=50", "tour=3&night=50", "tour=3&night=48"] {
    tab.visit("/?{night}")
    expect_glasses_uncovered(tab)
    before = tab.bounding_boxes(css(".tower, .moves button"))
    for _ in ["before the hint", "after it"] {
      expect not tab.overflows_horizontally(css("#price"))
      expect is_within(tab.bounding_box(css("#price")), screen(width, height))
      tab.click("Hint")
    }

    expect tab.bounding_boxes(css(".tower, .moves button")) == before
  }
}

test "sideways, the tallest towers' tags can be read, and the page needs no scrolling" {
  set_time_limit(5m)
  (width, height, least) = each((844, 340, 8.0), (600, 280, 6.0), (700, 311, 7.0))
  tab = open_at_size("/", width, height)
  for tower in ["tour=3&night=40", "scene=18"] {
    tab.visit("/?{tower}")
    expect_glasses_uncovered(tab)
    expect is_within(tab.bounding_box(css("main")), screen(width, height))
    lines = tab.bounding_box(css(".surtitle"))
    for button in tab.bounding_boxes(css("button")) { expect not lines.overlaps(button) }
    expect_letters_at_least(tab, least)
  }
}

// The whole tower is in view, and the surtitle and the controls are in the panel beside it.
fn expect_sideways_layout(tab: BrowserTab, width: Int, height: Int) {
  expect is_within(tab.bounding_box(css("main")), screen(width, height))
  expect not tab.overflows_horizontally(css("html"))
  stage = tab.bounding_box(css(".stage"))
  for part in tab.bounding_boxes(css(".glass .bowl, .glass .tag")) { expect is_within(part, stage) }
  expect_letters_at_least(tab, 6.0)

  panel = BoundingBox { ..screen(width, height), x: stage.width, width: F64(width) - stage.width }
  controls = tab.bounding_boxes(css(".surtitle, .key, .moves button"))
  expect controls.size == 12
  for control in controls {
    expect is_within(control, panel) and controls.count(other => other.overlaps(control)) == 1
  }
}

test "a small phone that's held sideways has the panel, and every glass takes a tap" {
  set_time_limit(5m)
  width = each(568, 599)
  tab = open_at_size("/", width, 320, has_touch: true)
  for (address, puzzle) in [
    ("scene=18", scenes[17]),
    ("tour=3&night=40", night_puzzle(Tour.world, 40)),
  ] {
    tab.visit("/?{address}")
    expect_sideways_layout(tab, width, 320)
    for glass in puzzle.tower.glasses {
      target = css(glass_at(glass.place))
      tab.tap(target)
      expect tab.has_text(css(".tap"), tab.name_of(target))
    }
  }

  tab.visit("/?scene=6")
  sing(tab, "D5")
  expect_room_for_tap(tab, "A goblet with 5 of 5 measures rings B4", "A goblet has filled to B4")
  expect_sideways_layout(tab, width, 320)
}

test "every sideways phone from 568 by 280 has the panel, at drawn sizes and towers" {
  set_time_limit(5m)
  var dice = random.new(1)
  tab = open_at_size("/", 568, 280, has_touch: each(false, true))

  // Most are near the smallest, and the heights have both sides of each change in the styles.
  for height in [280, 310, 311, 319, 320, 375, 520] {
    for spread in [1, 32, 100, 400] {
      width = 568 + dice.below(spread)
      tab.resize(width, height)
      (scene, tour, night) = (dice.below(18) + 1, dice.below(3) + 1, dice.below(50) + 1)
      for address in ["scene={scene}", "tour={tour}&night={night}"] {
        tab.visit("/?{address}")
        expect_sideways_layout(tab, width, height)
      }
    }
  }
}

fn expect_curtain_call_fits(tab: BrowserTab, onward: Str) {
  review = tab.bounding_box(css(".review"))
  expect is_within(review, tab.bounding_box(css(".stage")))
  expect not review.overlaps(tab.bounding_box(css(".surtitle")))
  for button in ["Sing it again", onward] {
    box = tab.bounding_box(button)
    for part in [0.1, 0.5, 0.9] { tab.point_at(button, box.width / 2.0, box.height * part) }
  }
}

test "every curtain call fits the stage, and its buttons can be pressed from top to bottom" {
  set_time_limit(5m)
  tab = open_on_each_screen()
  for aria in ["E5", "A5 E5", "F5 G5 E5"] {
    sing(tab, aria)
    expect_curtain_call_fits(tab, "Next scene")
    tab.click("Sing it again")
  }

  tab.visit("/?tour=1&night=2")
  tab.click("Hint")
  sing(tab, "A5 E5 B5")
  expect_curtain_call_fits(tab, "Next night")
}

test "the longest curtain call can be read and pressed, when its roses couldn't be saved" {
  set_time_limit(5m)
  (width, height) = each((320, 568), (568, 320), (568, 280), (600, 280))
  tab = open_at_size("/?tour=1&night=2", width, height, has_touch: each(false, true))
  tab.set_storage_full(true)
  tab.click("Hint")
  sing(tab, "A5 E5 B5")
  expect shown_roses(tab) == "2 of 3 roses"
  expect tab.texts(css(".review p"))
    == ["The hint cost you the third rose. Reload to try for it.", unsaved]
  expect_curtain_call_fits(tab, "Next night")
  expect is_within(tab.bounding_box(css(".review")), screen(width, height))
  expect not tab.overflows_horizontally(css(".review"))

  // This one has the widest heading and buttons.
  tab.visit("/?scene=1")
  sing(tab, "F5 G5 E5")
  expect tab.is_visible(unsaved)
  expect_curtain_call_fits(tab, "Next scene")
}

test "nothing covers the controls after a failed save" {
  set_time_limit(5m)
  (width, height) = each((1280, 800), (390, 664))
  tab = open_at_size("/?scene=1", width, height)
  tab.set_storage_full(true)
  sing(tab, "E5")
  for button in ["Next scene", "Turn sound off"] {
    tab.click(button)
    covers = tab.bounding_boxes(css("[role=alert], [role=status], .review"))
    for control in tab.bounding_boxes(css(".key, .moves button")) {
      expect not covers.any(cover => cover.overlaps(control))
    }
  }
}

// Taps a glass while there's news, and checks that both can be read and nothing is in the way.
fn expect_room_for_tap(tab: BrowserTab, glass: Str, news: Str) {
  tower = tab.bounding_box(css(".tower"))
  tab.press_in(glass, "enter")
  expect tab.has_text(css(".surtitle"), glass) and tab.has_text(css(".surtitle"), news)
  expect tab.bounding_box(css(".tower")) == tower

  (stage, lines) = (tab.bounding_box(css(".stage")), tab.bounding_box(css(".surtitle")))
  panel = tab.bounding_box(css("footer"))
  if panel.x > stage.x {
    expect is_within_width(lines, panel)
    expect is_above(tab.bounding_box(css("header")), lines) and is_above(lines, panel)
  } else {
    expect is_within(lines, stage) and is_above(lines, tower)
  }

  for part in tab.bounding_boxes(css("button, .review")) { expect not lines.overlaps(part) }
}

test "the longest news and the longest taps fit above or beside the tower, and don't move it" {
  set_time_limit(5m)
  tab = open_on_each_screen()
  tab.visit("/?scene=3")
  sing(tab, "C6")
  expect_room_for_tap(tab, "A goblet with 3 of 5 measures rings D5", "the conductor’s glass!")

  tab.visit("/?scene=6")
  tab.click("Sing D5")
  wait(1100ms)
  expect_room_for_tap(tab, "A goblet with 5 of 5 measures rings B4", "She holds D5… A goblet")
  wait(10s)
  expect_room_for_tap(tab, "A goblet with 5 of 5 measures rings B4", "or start over.")

  // His goblet ends up full, which is the longest sentence that a tap can have.
  tab.visit("/?scene=10")
  sing(tab, "B5 F5 C5")
  expect_room_for_tap(tab, "The conductor’s goblet with 5 of 5 measures rings B4", "is cleared")
}
