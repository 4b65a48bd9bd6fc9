import test_tabs { BrowserTab, css, open_blank_tab, open_tab, wait }
import ./helpers { Silence, sing, tags }
import ./speakers { Speakers }

with Speakers = Silence {}

// Each scene's key in the saves that players already have, and the breaths that earned them three
// roses. If a test of these fails, they'd lose roses, so mend the code and leave this list alone.
const saved_at_par: List<(Text, Int)> = [
  ("Warming Up", 1),
  ("First Things First", 2),
  ("The Maestro’s Note", 3),
  ("Out of Reach", 3),
  ("My Cup Runneth Over", 3),
  ("Basso Profondo", 3),
  ("The Diamond", 4),
  ("Top Heavy", 4),
  ("Duet", 4),
  ("The Hourglass", 3),
  ("Brindisi", 4),
  ("The Wine Rack", 5),
  ("Coloratura", 4),
  ("The Crown", 5),
  ("The Chandelier", 5),
  ("Triumphal Arch", 6),
  ("The Mad Scene", 2),
  ("Bring Down the House", 6),
]

// This is written by hand, so that it doesn't follow a change to the format.
fn save_of(results: [(Text, Int)]) -> Text {
  entries = results.map(((title, breaths)) => "\"{title}\":{breaths}")
  `{"fewest_breaths":{` + entries.join(",") + "}}"
}

fn return_with(results: [(Text, Int)]) -> BrowserTab {
  tab = open_blank_tab()
  tab.store(:local, "career", save_of(results))
  tab.visit("/")
  tab
}

test "no two scenes share a title, and so their roses" {
  expect Set.of(scenes.map(scene => scene.title)).size == scenes.size
}

test "a player who saved every rose still has them" with test_tabs {
  tab = return_with(saved_at_par)
  tab.click("Program")
  expect tab.is_visible("You have 54 of 54 roses.")
}

test "each saved result still belongs to its own scene" with test_tabs {
  tab = open_tab("/")
  tab.click("Program")
  for index, (title, par) in saved_at_par {
    tab.store(:local, "career", save_of([(title, par + 1)]))
    entry = ".acts > :nth-child({index / 6 + 1}) .entry:nth-of-type({index % 6 + 1})"
    expect tab.name_of(css("{entry} .roses")) == "2 of 3 roses"
    expect tab.is_visible("You have 2 of 54 roses.")
  }
}

test "a win improves its own result, and keeps the rest, even one for an unknown scene"
    with test_tabs {
  tab = return_with([("The Crown", 5), ("Warming Up", 3), ("From a Later Version", 4)])
  tab.visit("/?scene=1")
  sing(tab, "E5")
  expect tab.stored(:local, "career")
    == save_of([("The Crown", 5), ("Warming Up", 1), ("From a Later Version", 4)])
}

test "roses outlast Undo, Start over and a later loss" with test_tabs {
  tab = open_tab("/")
  sing(tab, "E5")
  tab.click(each("Undo", "Start over"))
  sing(tab, "C6")
  expect tab.stored(:local, "career") == save_of([("Warming Up", 1)])
}

test "two tabs that are singing at once both keep their roses" with test_tabs {
  first = open_tab("/?scene=1")
  second = open_tab("/?scene=2")
  sing(second, "B5")
  first.click("Sing E5")
  sing(second, "D5")
  for tab in [first, second, open_tab("/")] {
    tab.click("Program")
    expect tab.is_visible("You have 6 of 54 roses.")
  }
}

test "a player who leaves as the last glass bursts keeps the roses" with test_tabs {
  tab = open_tab("/")
  tab.click("Sing E5")
  wait(2800ms)
  expect tags(tab) == "A5"
  tab.reload()
  expect tab.stored(:local, "career") == save_of([("Warming Up", 1)])
}

// In The Chandelier, these notes leave his glass standing alone for a moment, and then break it.
test "roses are saved just when the stage shows a tower that stays cleared" with test_tabs {
  (number, earlier, last, is_win) =
    each((1, "", "E5", true), (2, "B5", "D5", true), (15, "B5 C5 E5 B5", "D5", false))
  tab = open_tab("/?scene={number}")
  sing(tab, earlier)
  tab.click("Sing {last}")
  var was_ever_alone = false
  for _ in 0..60 {
    is_alone = tab.count(css(".glass")) == 1 and tab.count(css(".glass .conductors")) == 1
    expect (tab.stored(:local, "career") is not none) == (is_alone and is_win)
    was_ever_alone = was_ever_alone or is_alone
    wait(100ms)
  }

  expect was_ever_alone
}

test "a win survives another tab's saving over it at the same moment" with test_tabs {
  tab = open_tab("/")
  sing(tab, "E5")
  tab.store(:local, "career", save_of([("Duet", 4)]))
  expect tab.stored(:local, "career") == save_of([("Duet", 4), ("Warming Up", 1)])
}

test "whatever another tab saves, each scene keeps the better of the two results" with test_tabs {
  tab = open_tab("/")
  sing(tab, "A5 E5")
  tab.click("Sing it again")
  sing(tab, "F5 G5 E5")
  tab.click("Next scene")
  sing(tab, "B5 D5")
  ours: List<Int?> = [2, 2, none]

  // Each digit in base 5 is their result for one of three scenes, or 0 if they have none.
  for digits in 0..125 {
    var written = List<(Text, Int)>(), best = Map<Text, u16>()
    for i, (title, _) in saved_at_par[..3] {
      if ours[i] is some(breaths) { best[title] = u16(breaths) }
      theirs = digits / (5).pow(i) % 5
      if theirs > 0 {
        written.push((title, theirs))
        best[title] = u16(min(theirs, ours[i] else theirs))
      }
    }

    tab.store(:local, "career", save_of(written))
    expect json.decode<Career>(tab.stored(:local, "career") else "").fewest_breaths == best
  }
}

test "an open tab doesn't bring back a deleted save, or replace one that it can't read"
    with test_tabs {
  tab = open_tab("/")
  sing(tab, "E5")
  replacement: Text? = if each(true, false) { "a later format" } else { none }
  tab.store(:local, "career", replacement)
  expect tab.stored(:local, "career") == replacement
}
