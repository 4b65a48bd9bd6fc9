import random
import test_tabs { BrowserTab, css, open_tab, role, wait }
import ./helpers { Silence, is_within, is_within_width, open_at_size, screen, sing }
import ./speakers { Speakers }

with test_tabs, Speakers = Silence {}

fn choose_tab(tab: BrowserTab, number: Int) { tab.click(css("[role=tab]:nth-child({number})")) }

test "a night's roses count for that night and its tour, and for nothing else" {
  tab = open_tab("/?tour=1&night=1")
  sing(tab, "F5 G5 B5")
  tab.click("Next night")
  tab.click("Hint")
  sing(tab, "A5 E5 B5")
  tab.reload()
  tab.click("Program")
  expect tab.texts(role(:tab)) == [
    "The Scenes 0 of 54 roses",
    "The Provinces 5 of 150 roses",
    "The Capitals 0 of 150 roses",
    "The World 0 of 150 roses",
  ]

  for (night, roses) in [(1, 3), (2, 2), (3, 0)] {
    expect tab.is_visible(role(:button, "Night {night}, {roses} of 3 roses"))
    expect tab.count(css("#night-{night} .missed")) == 3 - roses
  }

  choose_tab(tab, 3)
  expect tab.count(css(".nights .missed")) == 150
}

test "the Program opens at the part that's on, and marks only its tower" {
  (address, part, current) = each(
    ("/?scene=2", "The Scenes 0 of 54 roses", "2 First Things First"),
    ("/?encore=7", "The Scenes 0 of 54 roses", ""),
    ("/?tour=3&night=17", "The World 0 of 150 roses", "Night 17"),
  )
  tab = open_tab(address)
  tab.click("Program")
  expect tab.texts(css("[aria-selected='true']")) == [part]
  expect tab.texts(css("[aria-current='true']")).join(", ") == current
  choose_tab(tab, 2)
  expect tab.count(css("[aria-current='true']")) == 0 and tab.count(css(".entry")) == 50
}

test "any night can be opened, with nothing won" {
  (tour, night) = each((1, 50), (2, 17), (3, 1))
  tab = open_tab("/")
  tab.click("Program")
  choose_tab(tab, tour + 1)
  tab.click("Night {night}, 0 of 3 roses")
  expect tab.address() == "/?tour={tour}&night={night}" and not tab.is_visible(role(:dialog))
}

test "a night can be reached by the keys, and a tour is one stop for Tab" {
  tab = open_tab("/?tour=1&night=12")
  tab.press_in("Program", "enter")
  for key in ["tab", "tab", "tab"] { tab.press(key) }
  expect tab.is_focused(css("#night-12"))
  tab.press("tab")
  expect tab.is_focused("Encore: a new tower every time")

  for key in ["shift+tab", "shift+tab", "shift+tab", "right", "tab", "tab"] { tab.press(key) }
  for (key, night) in [
    ("left", 1),
    ("up", 1),
    ("end", 50),
    ("right", 50),
    ("up", 45),
    ("left", 44),
    ("home", 1),
    ("down", 6),
    ("right", 7),
  ] {
    tab.press(key)
    expect tab.is_focused(css("#night-{night}")) and tab.count(css(".entry[tabindex='0']")) == 1
  }

  tab.press("enter")
  expect tab.address() == "/?tour=2&night=7"
}

test "on a phone, every tour's total shows at once, and every night is large enough to press" {
  set_time_limit(2m)
  (width, height) = each((320, 568), (600, 280))
  tab = open_at_size("/?tour=1&night=1", width, height)
  tab.click("Program")
  sheet = tab.bounding_box(role(:dialog))
  expect not tab.overflows_horizontally(role(:dialog))
  for box in tab.bounding_boxes(role(:tab)) { expect is_within(box, sheet) }
  for box in tab.bounding_boxes(css("[role=tab], .entry")) {
    expect box.width >= 44.0 and box.height >= 44.0 and is_within_width(box, sheet)
  }
}

test "the Program opens with the current scene or night wholly in view" {
  set_time_limit(5m)
  (width, height) = each((320, 568), (844, 340), (600, 280))
  tab = open_at_size("/", width, height)
  for tower in ["tour=3&night=40", "tour=1&night=1", "tour=2&night=50", "scene=9", "scene=18"] {
    tab.visit("/?{tower}")
    for _ in ["the first time", "and again"] {
      tab.click("Program")
      wait(1s)
      sheet = tab.bounding_box(role(:dialog))
      entry = tab.bounding_box(css("[aria-current='true']"))
      expect is_within(entry, sheet) and is_within(sheet, screen(width, height))
      tab.press("escape")
    }
  }
}

// It's wholly inside the dialog and the screen, and only Close may be where the heading is.
fn expect_in_view(tab: BrowserTab, target: Str, width: Int, height: Int) {
  box = tab.bounding_box(target)
  expect is_within(box, tab.bounding_box(role(:dialog))) and is_within(box, screen(width, height))
  expect box.overlaps(tab.bounding_box(css("dialog > header"))) == tab.has_text(target, "Close")
}

test "Close is in view with the tower that's on, and takes a tap at the Program's end" {
  set_time_limit(5m)
  (width, height) = each((320, 568), (568, 320), (600, 280), (844, 340))
  tab = open_at_size("/", width, height, has_touch: true)
  for tower in ["scene=18", "tour=3&night=40"] {
    tab.visit("/?{tower}")
    tab.click("Program")
    wait(1s)
    for target in ["Close", css("[aria-current='true']")] {
      expect_in_view(tab, target, width, height)
    }

    tab.scroll_by(css("[aria-current='true']"), 0.0, 5000.0)
    wait(1s)
    for target in ["Close", "Encore: a new tower every time"] {
      expect_in_view(tab, target, width, height)
    }

    tab.tap("Close")
    expect not tab.is_visible(role(:dialog))
  }

  tab.click("Program")
  tab.focus(css("#night-40"))
  for (key, night) in [("home", 1), ("end", 50)] {
    tab.press(key)
    wait(1s)
    expect_in_view(tab, css("#night-{night}"), width, height)
  }
}

test "in drawn sessions in a booklet, Close and whatever the keys move to are in view" {
  set_time_limit(5m)
  (tower, booklet) =
    each(("tour=2&night=33", "Program"), ("scene=14", "Program"), ("scene=1", "How to play"))
  keys = ["shift+tab", "shift+tab", "tab", "up", "up", "down", "left", "right", "home", "end"]
  focused = css("dialog button:focus")
  var dice = random.new(1)
  tab = open_at_size("/?{tower}", 320, 568, has_touch: each(false, true))
  for (width, height) in [(320, 568), (568, 280), (568 + dice.below(400), 280 + dice.below(240))] {
    tab.resize(width, height)
    tab.click(booklet)
    for _ in 0..25 {
      before = tab.texts(focused)
      if dice.below(5) == 0 {
        tab.scroll_by(role(:dialog), 0.0, F64(dice.below(1200) - 600))
      } else {
        tab.press(keys[dice.below(keys.size)])
      }

      wait(1s)
      expect_in_view(tab, "Close", width, height)
      if tab.count(focused) == 1 and tab.texts(focused) != before {
        expect_in_view(tab, focused, width, height)
      }
    }

    tab.click("Close")
  }
}
