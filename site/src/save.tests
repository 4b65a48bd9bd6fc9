import random
import test_tabs { css, open_tab, role, wait }
import ./helpers { Silence, choose_scene, make_par, shown_roses, sing, tags, totals, unsaved }
import ./save_helpers {
  Win, breaths_in_save, play, return_with, roses_in_save, save_of, save_text, saved_at_par,
}
import ./speakers { Speakers }

with test_tabs, Speakers = Silence {}

test "roses outlast Undo, Start over and a later loss" {
  tab = open_tab("/")
  sing(tab, "E5")
  tab.click(each("Undo", "Start over"))
  sing(tab, "C6")
  expect save_text(tab) == save_of([("Warming Up", 1)])
}

test "a player who leaves as the last glass bursts keeps the roses" {
  tab = open_tab("/")
  tab.click("Sing E5")
  wait(2800ms)
  expect tags(tab) == "A5"
  tab.reload()
  expect save_text(tab) == save_of([("Warming Up", 1)])
}

// In The Chandelier, these notes leave his glass standing alone for a moment, and then break it.
test "roses are saved just when the stage shows a tower that stays cleared" {
  (number, earlier, last, is_win) =
    each((1, "", "E5", true), (2, "B5", "D5", true), (15, "B5 C5 E5 B5", "D5", false))
  tab = open_tab("/?scene={number}")
  sing(tab, earlier)
  tab.click("Sing {last}")
  var was_ever_alone = false
  for _ in 0..60 {
    is_alone = tab.count(css(".glass")) == 1 and tab.count(css(".glass .conductors")) == 1
    expect (save_text(tab) is not none) == (is_alone and is_win)
    was_ever_alone = was_ever_alone or is_alone
    wait(100ms)
  }

  expect was_ever_alone
}

test "a night that's left in the middle of its last breath earns nothing, there or elsewhere" {
  tab = open_tab("/?tour=1&night=1")
  sing(tab, "F5 G5")
  tab.click("Sing B5")
  tab.click("Program")
  tab.click("Encore: a new tower every time")
  wait(10s)
  expect save_text(tab) is none
}

test "two tabs that are singing at once both keep their roses" {
  first = open_tab("/?scene=1")
  second = open_tab("/?scene=2")
  sing(second, "B5")
  first.click("Sing E5")
  sing(second, "D5")
  for tab in [first, second, open_tab("/")] {
    tab.click("Program")
    expect tab.is_visible("You have 6 of 54 roses.")
  }
}

test "an old save keeps its roses while two tabs win nights at once" {
  first = return_with(saved_at_par)
  second = open_tab("/?tour=3&night=1")
  expect totals(first) == ["54 of 54 roses", "0 of 150 roses", "0 of 150 roses", "0 of 150 roses"]

  sing(first, "F5 G5")
  sing(second, "B5 D5 C5 F5")
  first.click("Sing B5")
  sing(second, "A5")
  for tab in [first, second] {
    tab.reload()
    expect totals(tab) == ["54 of 54 roses", "3 of 150 roses", "0 of 150 roses", "3 of 150 roses"]
  }
}

test "a win survives another tab's saving over it at the same moment" {
  tab = open_tab("/")
  sing(tab, "E5")
  tab.store(:local, "career", save_of([("Duet", 4)]))
  expect save_text(tab) == save_of([("Duet", 4), ("Warming Up", 1)])
}

test "a night's win survives another tab's saving over it at the same moment" {
  tab = open_tab("/?tour=2&night=9")
  make_par(tab, :capitals, 9)
  tab.store(:local, "career", save_of([("The World, Night 9", 6)]))
  expect save_text(tab) == save_of([("The World, Night 9", 6), ("The Capitals, Night 9", 4)])
}

test "whatever another tab saves, each scene keeps the better of the two results" {
  tab = open_tab("/")
  sing(tab, "A5 E5")
  tab.click("Sing it again")
  sing(tab, "F5 G5 E5")
  tab.click("Next scene")
  sing(tab, "B5 D5")
  ours: List<Int?> = [2, 2, none]

  // Each digit in base 5 is their result for one of three scenes, or 0 if they have none.
  for digits in 0..125 {
    var written = List<(Text, Int)>(), best = Map<Text, Int>()
    for i, (title, _) in saved_at_par[..3] {
      if ours[i] is some(breaths) { best[title] = breaths }
      theirs = digits / (5).pow(i) % 5
      if theirs > 0 {
        written.push((title, theirs))
        best[title] = min(theirs, ours[i] else theirs)
      }
    }

    tab.store(:local, "career", save_of(written))
    expect breaths_in_save(tab) == best
  }
}

test "an open tab doesn't bring back a deleted save, or replace one that it can't read" {
  tab = open_tab("/")
  sing(tab, "E5")
  replacement: Text? = if each(true, false) { "a later format" } else { none }
  tab.store(:local, "career", replacement)
  expect save_text(tab) == replacement
}

test "a win keeps what another tab saved while this one was frozen" {
  tab = open_tab("/?scene=1")
  tab.store(:local, "career", save_of([("Duet", 4)]), is_heard: false)
  sing(tab, "E5")
  expect save_text(tab) == save_of([("Duet", 4), ("Warming Up", 1)])
}

test "singing it again saves a win that there was no room for" {
  tab = open_tab("/?scene=1")
  for is_full in [true, false] {
    tab.set_storage_full(is_full)
    tab.press("r")
    sing(tab, "E5")
    expect tab.is_visible(unsaved) == is_full
      and roses_in_save(tab)[0] == if is_full { 0 } else { 3 }
  }
}

test "another tab's win saves one that there was no room for, with nothing done in its tab" {
  first = open_tab("/?scene=1")
  first.set_storage_full(true)
  sing(first, "E5")
  expect first.is_visible(unsaved)
  first.set_storage_full(false)
  second = open_tab("/?scene=2")
  sing(second, "B5 D5")
  expect first.is_visible("Bravissima!") and not first.is_visible(unsaved)
  expect totals(second)[0] == "6 of 54 roses"
  first.reload()
  expect totals(first)[0] == "6 of 54 roses"
}

test "a tab goes on saving after a failed save and another tab's win" {
  first = open_tab("/?scene=1")
  first.set_storage_full(true)
  sing(first, "E5")
  expect shown_roses(first) == "3 of 3 roses" and first.is_visible(unsaved)
  first.set_storage_full(false)
  second = open_tab("/?scene=2")
  sing(second, "B5 D5")
  second.close()

  for (number, aria) in [(3, "D5 C6 G5"), (4, "C5 F5 B5")] {
    choose_scene(first, number)
    sing(first, aria)
    expect first.is_visible("Bravissima!") and not first.is_visible(unsaved)
  }

  expect totals(first)[0] == "12 of 54 roses"
  first.reload()
  expect totals(first)[0] == "12 of 54 roses"
}

// At each turn, one of two tabs wins a tower, with or without room to save it, and may be reloaded.
// Sessions come from a few seeds, since 200 generated ones take a quarter of an hour.
test "wins are saved if there's room, or said not to be, and never lowered, in drawn sessions" {
  set_time_limit(5m)
  var dice = random.new(each(0..12))
  tabs = [open_tab("/?scene=4"), open_tab("/?scene=4")]
  var won_in_tab = [[0; 3]; 2], ever_won = [0; 3]
  for _ in 0..7 {
    (player, win, has_room) = (dice.below(2), Win.all[dice.below(Win.all.size)], dice.below(2) == 0)
    tab = tabs[player]
    before = roses_in_save(tab)
    for any_tab in tabs { any_tab.set_storage_full(not has_room) }
    play(tab, win)
    won_in_tab[player][win.tower] = max(won_in_tab[player][win.tower], win.earned)
    ever_won[win.tower] = max(ever_won[win.tower], win.earned)

    for tower, now in roses_in_save(tab) {
      expect before[tower] <= now <= ever_won[tower]
      if has_room { expect now >= won_in_tab[player][tower] }
    }

    // The roses that are shown are saved, or else the curtain call, and nothing else, says so.
    expect shown_roses(tab) == "{win.earned} of 3 roses"
    is_saved = roses_in_save(tab)[win.tower] >= win.earned
    expect tab.texts(css(".review p")).has(unsaved) == not is_saved
    expect tab.count(role(:alert)) == 0

    if dice.below(4) == 0 {
      tab.reload()
      won_in_tab[player] = [0; 3]
    }

    // Each tab shows all that's saved, and its own wins.
    in_save = roses_in_save(tab)
    for i, any_tab in tabs {
      total = List.filled_by(3, tower => max(in_save[tower], won_in_tab[i][tower])).sum()
      expect totals(any_tab)[0] == "{total} of 54 roses"
    }
  }
}
