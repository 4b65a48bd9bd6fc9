// Ways for the page tests to play the game and read the page.
import test_tabs { BoundingBox, BrowserTab, css, open_blank_tab, wait }
import ./glass { Place }
import ./layout { move_to }
import ./nights { night_puzzle }
import ./scenes { scenes }
import ./solver { shortest_aria }
import ./speakers { Cue, Speakers }
import ./tour { Night, Tour }

// The real synthesizer needs Chromium, so most tests use this in its place.
pub data Silence {}

pub Silence is Speakers {
  fn play(self, _cue: Cue) {}
}

pub const unsaved = "These roses couldn't be saved on this device."

// A selector for the glass in this place, if it's standing.
pub fn glass_at(place: Place) -> Text { ".glass[transform='{move_to(place)}']" }

// The notes on the glasses' tags, from the top shelf down.
pub fn tags(tab: BrowserTab) -> Text { tab.texts(css(".glass text")).join(" ") }

pub fn tally(tab: BrowserTab) -> Text { tab.texts(css(".tally")).join("") }

pub fn surtitle(tab: BrowserTab) -> Text { tab.texts(css(".surtitle")).join("") }

pub fn staff(tab: BrowserTab) -> Text { tab.name_of(css(".score svg")) }

// The roses in the curtain call, such as "2 of 3 roses".
pub fn shown_roses(tab: BrowserTab) -> Text { tab.name_of(css(".review .roses")) }

// The glasses, the floor, the staff and the surtitle.
pub fn position(tab: BrowserTab) -> List<Text> {
  [tags(tab), tally(tab), staff(tab), surtitle(tab)]
}

// Sings notes such as "E5 C6", and waits for each breath to end.
pub fn sing(tab: BrowserTab, notes: Str) {
  for note in notes.words() {
    tab.click("Sing {note}")
    wait(10s)
  }
}

// Sings the shortest way to clear a night, from its start.
pub fn make_par(tab: BrowserTab, tour: Tour, night: Night) {
  for note in shortest_aria(night_puzzle(tour, night).tower) else [] { sing(tab, note.label()) }
}

// Selectors and keys are several times as quick as labels, which matters to the drawn sessions.
fn open_program(tab: BrowserTab) { tab.click(css("nav [aria-label=Program]")) }

// `number` counts from 1, as an address does.
pub fn choose_scene(tab: BrowserTab, number: Int) {
  open_program(tab)
  tab.click(css("#scene-{number}", showing: scenes[number - 1].title))
}

// The Program's totals for the scenes, and then for each tour.
pub fn totals(tab: BrowserTab) -> List<Text> {
  open_program(tab)
  shown = tab.texts(css(".part small"))
  tab.press("escape")
  shown
}

pub fn open_at_size(address: Str, width: Int, height: Int, has_touch: Bool = false) -> BrowserTab {
  tab = open_blank_tab()
  if has_touch { tab.add_touch_screen() }
  tab.resize(width, height)
  tab.visit(address)
  tab
}

pub fn screen(width: Int, height: Int) -> BoundingBox {
  BoundingBox { x: 0.0, y: 0.0, width: F64(width), height: F64(height) }
}

pub fn is_within_width(inner: BoundingBox, outer: BoundingBox) -> Bool {
  outer.x <= inner.x and inner.x + inner.width <= outer.x + outer.width
}

pub fn is_within(inner: BoundingBox, outer: BoundingBox) -> Bool {
  is_within_width(inner, outer)
    and outer.y <= inner.y
    and inner.y + inner.height <= outer.y + outer.height
}

pub fn is_above(upper: BoundingBox, lower: BoundingBox) -> Bool {
  upper.y + upper.height <= lower.y
}
