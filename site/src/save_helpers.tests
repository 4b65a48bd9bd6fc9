// Saves that are written and read by hand, so that they don't follow a change to the format, and
// ways for the page tests to fill them.
import json { Json }
import test_tabs { BrowserTab, open_blank_tab, wait }
import ./helpers { choose_scene }

// Each scene's key in the saves that players already have, and the breaths that earned them three
// roses. If a test of these fails, they'd lose roses, so mend the code and leave this list alone.
pub const saved_at_par: List<(Text, Int)> = [
  ("Warming Up", 1),
  ("First Things First", 2),
  ("The Maestro’s Note", 3),
  ("Out of Reach", 3),
  ("My Cup Runneth Over", 3),
  ("Basso Profondo", 3),
  ("The Diamond", 4),
  ("Top Heavy", 4),
  ("Duet", 4),
  ("The Hourglass", 3),
  ("Brindisi", 4),
  ("The Wine Rack", 5),
  ("Coloratura", 4),
  ("The Crown", 5),
  ("The Chandelier", 5),
  ("Triumphal Arch", 6),
  ("The Mad Scene", 2),
  ("Bring Down the House", 6),
]

// The same for every night of a tour.
pub fn tour_at_par(number: Int) -> List<(Text, Int)> {
  (name, par) = [("The Provinces", 3), ("The Capitals", 4), ("The World", 5)][number - 1]
  List.filled_by(50, i => ("{name}, Night {i + 1}", par))
}

pub fn save_of(results: [(Text, Int)]) -> Text {
  entries = results.map(((title, breaths)) => "\"{title}\":{breaths}")
  `{"fewest_breaths":{` + entries.join(",") + "}}"
}

pub fn save_text(tab: BrowserTab) -> Text? { tab.stored(:local, "career") }

data Save { fewest_breaths: Map<Text, Int> }
Save is Json

pub fn breaths_in_save(tab: BrowserTab) -> Map<Text, Int> {
  json.decode<Save>(save_text(tab) else save_of([])).fewest_breaths
}

// The roses that the save has for each of the first three scenes.
pub fn roses_in_save(tab: BrowserTab) -> List<Int> {
  breaths = breaths_in_save(tab)
  saved_at_par[..3].map(((title, par)) => breaths.get(title).map(n => 3 + par - n) else 0)
}

pub fn return_with(results: [(Text, Int)]) -> BrowserTab {
  tab = open_blank_tab()
  tab.store(:local, "career", save_of(results))
  tab.visit("/")
  tab
}

// A killed browser goes back to an earlier text of the save, and has to be started again.
pub fn kill_and_restart(tab: BrowserTab, earlier_save: Str?, address: Str) {
  tab.store(:local, "career", earlier_save, is_heard: false)
  tab.visit(address)
  wait(2s)
}

// `tower` is an index of `saved_at_par`.
pub table Win  | tower: Int | keys: Str | earned: Int {
  first_at_par | 0          | "3"       | 3
  first_over   | 0          | "6 3"     | 2
  second       | 1          | "7 2"     | 3
  third        | 2          | "2 8 5"   | 3
}

pub fn play(tab: BrowserTab, win: Win) {
  choose_scene(tab, win.tower + 1)
  tab.press("r")
  for key in win.keys.words() {
    tab.press(key)
    wait(10s)
  }
}
