import test_tabs { css, open_tab }
import ./helpers { Silence, shown_roses, sing, totals }
import ./nights { night_puzzle }
import ./save_helpers { return_with, save_of, save_text, saved_at_par, tour_at_par }
import ./scenes { scenes }
import ./speakers { Speakers }
import ./tour { Tour }

with Speakers = Silence {}

test "no two scenes share a title, and so their roses" {
  expect Set.of(scenes.map(scene => scene.title)).size == scenes.size
}

test "each night has its own key in a save, which is no scene's" {
  nights = Tour.all.flat_map(tour => List.filled_by(50, i => night_puzzle(tour, i + 1)))
  expect nights.map(night => (night.title, night.par))
    == tour_at_par(1) + tour_at_par(2) + tour_at_par(3)
  expect Set.of((scenes + nights).map(scene => scene.title)).size == 168
}

test "a player who saved every rose still has them" with test_tabs {
  tab = return_with(saved_at_par)
  tab.click("Program")
  tab.click("The Scenes 54 of 54 roses")
  expect tab.is_visible("You have 54 of 54 roses.")
}

test "each saved result still belongs to its own scene" with test_tabs {
  tab = open_tab("/")
  tab.click("Program")
  for index, (title, par) in saved_at_par {
    tab.store(:local, "career", save_of([(title, par + 1)]))
    entry = ".acts > :nth-child({index / 6 + 1}) .entry:nth-of-type({index % 6 + 1})"
    expect tab.name_of(css("{entry} .roses")) == "2 of 3 roses"
    expect tab.is_visible("You have 2 of 54 roses.")
  }
}

test "a win improves its own result, and keeps the rest, even one for an unknown scene"
    with test_tabs {
  tab = return_with([("The Crown", 5), ("Warming Up", 3), ("From a Later Version", 4)])
  tab.visit("/?scene=1")
  sing(tab, "E5")
  expect save_text(tab)
    == save_of([("The Crown", 5), ("Warming Up", 1), ("From a Later Version", 4)])
}

test "a night's best result is saved beside the scenes', and its tour goes on from the next"
    with test_tabs {
  tab = return_with([("Duet", 4)])
  tab.visit("/?tour=1&night=1")
  for (aria, best) in [("F5 B5 G5 B5", 4), ("F5 G5 B5", 3), ("F5 B5 G5 B5", 3)] {
    sing(tab, aria)
    expect save_text(tab) == save_of([("Duet", 4), ("The Provinces, Night 1", best)])
    tab.click("Sing it again")
  }

  tab.visit("/?tour=1")
  expect tab.address() == "/?tour=1&night=2"
}

test "a player who saved every night's roses has them all, and none of the scenes'" with test_tabs {
  tab = return_with(tour_at_par(1) + tour_at_par(2) + tour_at_par(3))
  expect totals(tab)
    == ["0 of 54 roses", "150 of 150 roses", "150 of 150 roses", "150 of 150 roses"]
}

test "a better result replaces a worse one, but not the other way round" with test_tabs {
  tab = open_tab("/")
  sing(tab, "F5 G5 E5")
  expect tab.is_visible("Polite applause") and tab.is_visible("It can be done in 1 breath.")
  tab.click("Sing it again")
  sing(tab, "A5 E5")
  expect tab.is_visible("Brava!") and shown_roses(tab) == "2 of 3 roses"
  tab.click("Sing it again")
  sing(tab, "F5 G5 E5")

  next_visit = open_tab("/")
  expect next_visit.is_visible("Act I, Scene 2")
  next_visit.click("Program")
  expect next_visit.is_visible("You have 2 of 54 roses.")
}

test "a loss earns nothing" with test_tabs {
  tab = open_tab("/")
  sing(tab, "C6")
  tab.click("Program")
  expect tab.is_visible("You have 0 of 54 roses.")
}
