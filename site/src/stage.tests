import test_tabs { BrowserTab, css, open_tab }
import ./helpers { Silence, sing }
import ./scenes { scenes }
import ./speakers { Speakers }

with test_tabs, Speakers = Silence {}

// Phones both ways up, less the browser's own bars, and then a tablet and a laptop.
fn open_on_each_screen() -> BrowserTab {
  (width, height) = each((320, 568), (600, 280), (844, 340), (720, 1000), (1280, 800))
  tab = open_tab("/")
  tab.resize(width, height)
  tab
}

fn expect_glasses_uncovered(tab: BrowserTab) {
  covers = tab.bounding_boxes(css(".surtitle, .tally, .keyboard"))
  for part in tab.bounding_boxes(css(".glass .bowl, .glass .tag")) {
    expect not covers.any(cover => cover.overlaps(part))
  }
}

test "nothing covers a glass, in any scene or on any screen" {
  set_time_limit(5m)
  tab = open_on_each_screen()
  for number in 1..=scenes.size {
    tab.visit("/?scene={number}")
    expect_glasses_uncovered(tab)
  }

  tab.visit("/?encore=7")
  expect_glasses_uncovered(tab)
}

test "every curtain call fits the stage, and its buttons can be pressed from top to bottom" {
  set_time_limit(5m)
  tab = open_on_each_screen()
  for aria in ["E5", "A5 E5", "F5 G5 E5"] {
    sing(tab, aria)
    (stage, review) = (tab.bounding_box(css(".stage")), tab.bounding_box(css(".review")))
    expect stage.x <= review.x and review.x + review.width <= stage.x + stage.width
    expect review.y + review.height <= stage.y + stage.height
    expect not review.overlaps(tab.bounding_box(css(".surtitle")))
    for button in ["Sing it again", "Next scene"] {
      box = tab.bounding_box(button)
      for part in [0.1, 0.5, 0.9] { tab.point_at(button, box.width / 2.0, box.height * part) }
    }

    tab.click("Sing it again")
  }
}
