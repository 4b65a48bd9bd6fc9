import test_tabs { css, open_blank_tab, open_tab, role, wait }
import ./helpers { Silence, choose_scene, position, shown_roses, sing, staff, surtitle, tally }
import ./scenes { scenes }
import ./speakers { Speakers }

with Speakers = Silence {}

fn resumed(index: Int, notes: [Note]) -> Attempt? {
  Bookmark { title: scenes[index].title, notes, has_heard_hint: false }.resume(scenes[index])
}

test "a bookmark leads back through each position of its attempt" {
  attempt = resumed(17, [:b5, :d5, :c5]) else panic("it wasn't resumed")
  expect attempt.earlier.map(position => position.tower.floor) == [0, 2, 8]
  expect attempt.now.tower.floor == 14 and attempt.now.notes() == [Note.b5, Note.d5, Note.c5]
}

test "a lost attempt is resumed, but one that's won or has nothing sung isn't" {
  expect resumed(5, [:d5]).map(attempt => attempt.now.outcome()) == some(:drowned)
  expect resumed(0, [:c6]).map(attempt => attempt.now.outcome()) == some(:disgraced)
  expect resumed(0, [:e5]) is none and resumed(0, []) is none
}

test "one note that couldn't have been a breath spoils the whole bookmark" {
  expect resumed(0, [:a5]) is not none

  // These break nothing, come after a loss, and are above her range.
  expect resumed(0, [:a5, :c5]) is none and resumed(0, [:c6, :a5]) is none
  expect resumed(3, [:d6]) is none
}

test "a bookmark is no use on another tower, even where its notes could be sung" {
  expect resumed(0, [:f5]) is not none and resumed(3, [:f5]) is not none
  expect Bookmark { title: scenes[0].title, notes: [:f5], has_heard_hint: false }.resume(scenes[3])
    is none
}

test "a bookmark leaves out the breath that she's in the middle of" {
  var performance = Performance(scenes[0].tower)
  expect performance.sing(:a5) and performance.begin(:e5)
  performance.sustain()
  expect performance.held is not none
  expect Bookmark(scenes[0], performance, true)
    == Bookmark { title: "Warming Up", notes: [:a5], has_heard_hint: true }
}

test "a reload brings back the attempt in silence, and Undo goes back through it" with test_tabs {
  tab = open_tab("/?scene=18")
  opening = position(tab)
  sing(tab, "B5 D5 C5")
  (left, cues) = (position(tab), Speakers.play.calls.size)
  tab.click("Hint")
  is_typed_again = each(false, true)
  for _ in 0..2 {
    if is_typed_again { tab.visit("/?scene=18") } else { tab.reload() }
    expect position(tab) == left and tab.count(css(".stream, .shard")) == 0
    wait(10s)
    expect staff(tab) == "Sung so far: B5, D5, C5" and tab.is_visible("3 breaths · par 6")
    expect tally(tab) == "31 measures: 17 in glasses, 14 on the floor"
    expect surtitle(tab) == "C5 shattered 3 glasses. 11 to go."
    expect Speakers.play.calls.size == cues and tab.address() == "/?scene=18"
  }

  for floor in [8, 2, 0] {
    tab.click("Undo")
    expect tally(tab).ends_with(" {floor} on the floor")
  }

  expect position(tab) == opening and tab.is_disabled("Undo")
}

test "a night that's reloaded can still earn three roses, and once won it opens afresh"
    with test_tabs {
  tab = open_tab("/?tour=2&night=17")
  opening = position(tab)
  sing(tab, "C6 C5")
  tab.reload()
  expect tally(tab).ends_with(" 9 in glasses, 16 on the floor")
  sing(tab, "B5 G5")
  expect surtitle(tab) == "The tower is cleared in 4 breaths!"
  expect shown_roses(tab) == "3 of 3 roses"
  tab.reload()
  expect position(tab) == opening and tab.is_disabled("Undo")
  tab.click("Program")
  expect tab.is_visible(role(:button, "Night 17, 3 of 3 roses"))
}

test "a lost attempt comes back lost" with test_tabs {
  tab = open_tab("/?scene=6")
  opening = position(tab)
  sing(tab, "D5")
  cues = Speakers.play.calls.size
  tab.reload()
  expect surtitle(tab)
    == "A goblet has filled to B4, below her range. Undo the breath, or start over."
  expect tab.is_disabled("Sing F5") and Speakers.play.calls.size == cues
  tab.click("Undo")
  expect position(tab) == opening
}

test "a reload drops the breath that she's in the middle of" with test_tabs {
  tab = open_tab("/?encore=7")
  sing(tab, "C5")
  tab.click("Sing E5")
  wait(each(700ms, 1100ms))
  expect tab.is_visible(css(".key.held")) and tab.count(css(".shard")) > 0
  tab.reload()
  cues = Speakers.play.calls.size
  wait(10s)
  expect tab.is_visible(role(:img, "The soprano")) and Speakers.play.calls.size == cues
  expect tab.is_visible("1 breath · par 5")
  expect tally(tab).ends_with(" 27 in glasses, 4 on the floor")
  sing(tab, "E5 F5 A5 C6")
  expect surtitle(tab) == "The tower is cleared in 5 breaths!" and tab.is_visible("Bravissima!")
}

test "attempts from before a Start over don't come back" with test_tabs {
  tab = open_tab("/?scene=14")
  opening = position(tab)
  sing(tab, "C5 D5")
  tab.click("Start over")
  sing(tab, "F5 B5")
  tab.click("Undo")
  tab.reload()
  expect staff(tab) == "Sung so far: F5" and tally(tab).ends_with(" 4 on the floor")
  tab.click("Undo")
  expect position(tab) == opening and tab.is_disabled("Undo")
}

test "an attempt that Undo took back from Start over is under way again" with test_tabs {
  tab = open_tab("/?scene=14")
  sing(tab, "C5 D5")
  for key in ["r", "u"] { tab.press(key) }
  tab.reload()
  expect staff(tab) == "Sung so far: C5, D5"
}

test "each tab has its own bookmark, which it loses by going to another tower" with test_tabs {
  first = open_tab("/?scene=14")
  opening = position(first)
  sing(first, "F5")
  first.click("Sing B5")
  second = open_tab("/?scene=14")
  expect position(second) == opening
  sing(second, "C5")
  for tab in [first, second] { tab.reload() }
  expect tally(first).ends_with(" 7 on the floor") and tally(second).ends_with(" 1 on the floor")

  if each(true, false) { choose_scene(first, 6) } else { first.visit("/?scene=6") }

  first.back()
  expect position(first) == opening
  for tab in [first, second] { tab.reload() }
  expect position(first) == opening and first.is_disabled("Undo")
  expect staff(second) == "Sung so far: C5"
}

test "the bare address finds the attempt on the tower that it leads to" with test_tabs {
  tab = open_tab("/")
  sing(tab, "A5")
  tab.visit("/")
  expect tab.address() == "/?scene=1" and staff(tab) == "Sung so far: A5"
}

test "once the browser won't keep the bookmark, a reload opens the tower afresh" with test_tabs {
  tab = open_blank_tab()
  tab.set_storage_full(each(true, false))
  tab.visit("/?scene=18")
  opening = position(tab)
  sing(tab, "B5")
  tab.set_storage_full(true)
  if each(true, false) { sing(tab, "D5") } else { tab.click("Hint") }
  expect not tab.is_visible(role(:alert))
  tab.reload()
  expect position(tab) == opening and tab.is_disabled("Undo") and not tab.is_visible(role(:alert))
  sing(tab, "B5 D5 C5 G5 B5 D5")
  expect tab.is_visible("Bravissima!")
}

test "a bookmark that can't be used opens the tower afresh, with no error" with test_tabs {
  tab = open_tab("/?scene=18")
  opening = tab.screen()
  good = `{"title":"Bring Down the House","notes":["b5","d5"],"has_heard_hint":false}`
  for damaged in [
    "",
    "null",
    good.replace("}", ""),
    good.replace("d5", "h9"),
    good.replace("d5", "d6"),
    good.replace("House", "Roof"),
    good.replace(`,"has_heard_hint":false`, ""),
  ] {
    tab.store(:session, "bookmark", damaged)
    tab.reload()
    expect tab.screen() == opening
  }

  tab.store(:session, "bookmark", good)
  tab.reload()
  expect staff(tab) == "Sung so far: B5, D5"
}
