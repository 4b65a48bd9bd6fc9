import random
import test_tabs { open_blank_tab, open_tab, wait }
import ./helpers { Silence, sing, totals }
import ./save_helpers {
  Win, kill_and_restart, play, return_with, roses_in_save, save_of, save_text, saved_at_par,
  tour_at_par,
}
import ./speakers { Speakers }

with test_tabs, Speakers = Silence {}

test "a kill takes no roses, however far back it puts the save, in drawn sessions" {
  set_time_limit(5m)
  var dice = random.new(each(0..8))
  tab = return_with(saved_at_par[..dice.below(3)])
  var best = roses_in_save(tab), earlier_saves: List<Text?> = [none]
  for _ in 0..6 {
    if dice.below(3) > 0 {
      win = Win.all[dice.below(Win.all.size)]
      play(tab, win)
      best[win.tower] = max(best[win.tower], win.earned)
    }

    wait(2s)
    earlier_saves.push(save_text(tab))
    kill_and_restart(tab, earlier_saves[dice.below(earlier_saves.size)], "/")
    expect roses_in_save(tab) == best and totals(tab)[0] == "{best.sum()} of 54 roses"
    expect tab.address() == "/?scene={(best.find(0) else 3) + 1}"
  }
}

test "after a kill, a tour's address goes past the nights that come back" {
  tab = return_with(tour_at_par(2)[..16])
  wait(2s)
  kill_and_restart(tab, save_of(tour_at_par(2)[..15]), "/?tour=2")
  expect tab.address() == "/?tour=2&night=17" and totals(tab)[2] == "48 of 150 roses"
}

test "after a kill, roses that there's no room for still show, and the next win saves them" {
  tab = return_with(saved_at_par[..2])
  wait(2s)
  tab.set_storage_full(true)
  kill_and_restart(tab, none, "/?scene=5")
  expect totals(tab)[0] == "6 of 54 roses" and roses_in_save(tab) == [0, 0, 0]
  tab.set_storage_full(false)
  play(tab, :third)
  expect roses_in_save(tab) == [3, 3, 3]
}

test "a damaged save counts as no roses, and a win sets it aside, even through a kill" {
  damaged = save_of([("Duet", 4), ("Brindisi", 70000)])
  tab = open_blank_tab()
  kill_and_restart(tab, damaged, "/")
  expect totals(tab)[0] == "0 of 54 roses" and save_text(tab) == damaged
  sing(tab, "E5")
  if each(false, true) {
    tab.store(:local, "career.unread", none)
    kill_and_restart(tab, damaged, "/")
  }

  expect roses_in_save(tab) == [3, 0, 0] and tab.stored(:local, "career.unread") == damaged
}

test "a backup that's written out by hand opens, and a win is added in the same form" {
  tab = open_tab("/?scene=5")
  tab.store_file("career", save_of([("Duet", 4), ("The World, Night 9", 6)]))
  kill_and_restart(tab, none, "/")
  expect totals(tab) == ["3 of 54 roses", "0 of 150 roses", "0 of 150 roses", "2 of 150 roses"]
  sing(tab, "E5")
  expect tab.stored_file("career")?.text()
    == save_of([("Duet", 4), ("The World, Night 9", 6), ("Warming Up", 1)])
}

test "a damaged backup takes no roses, and is made again" {
  tab = return_with(saved_at_par[..2])
  tab.store_file("career", "not JSON")
  tab.reload()
  wait(2s)
  kill_and_restart(tab, none, "/")
  expect roses_in_save(tab) == [3, 3, 0]
}

test "clearing the site's data clears the roses, even with a tab open" {
  tab = return_with(saved_at_par[..1])
  play(tab, :second)
  tab.store_file("career", none)
  tab.store(:local, "career", none)
  wait(2s)
  tab.reload()
  wait(2s)
  expect totals(tab)[0] == "0 of 54 roses"
}
