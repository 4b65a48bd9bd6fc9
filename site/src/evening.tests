import test_tabs { css, open_blank_tab, open_tab, wait }
import ./helpers { Silence, choose_scene, make_par, shown_roses, sing, tags, totals }
import ./save_helpers { return_with, save_text, saved_at_par, tour_at_par }
import ./solver { shortest_aria }
import ./speakers { Cue, Speakers }

with test_tabs, Speakers = Silence {}

test "all the scenes can be played through, for every rose" {
  set_time_limit(120s)
  tab = open_tab("/")
  for index, scene in scenes {
    if index > 0 { tab.click("Next scene") }
    expect tab.is_visible(scene.title)
    for note in shortest_aria(scene.tower) else [] { sing(tab, note.label()) }
    expect tab.is_visible("Bravissima!")
  }

  expect tab.is_visible("Act III, Scene 6") and not tab.is_visible("Next scene")
  tab.click("Program")
  expect tab.is_visible("You have 54 of 54 roses.")
}

test "leaving in the middle of a breath silences her, and leaves the new tower alone" {
  tab = open_tab("/")
  tab.click("Sing E5")
  wait(700ms)
  choose_scene(tab, 4)
  wait(10s)
  expect tab.address() == "/?scene=4" and tags(tab) == "B5 A5 C6 F5 C5 D6 E5"
  expect tab.is_disabled("Undo") and Speakers.play.calls.last()?.args.cue == Cue.rest
  tab.back()
  expect tags(tab) == "E5 F5 F5 F5 A5 C6"
}

test "a bad address or a damaged save opens the first scene" {
  tab = open_blank_tab()
  tab.store(:local, "career", "not JSON")
  tab.visit(each("/?scene=0", "/?scene=19", "/?scene=x", "/?encore=-1"))
  expect tab.is_visible("Act I, Scene 1")
}

test "an encore's address gives a friend the same tower, and the prompter gets them to par" {
  tab = open_tab("/")
  tab.click("Program")
  tab.click("Encore: a new tower every time")
  friend = open_tab(tab.address(), browser: "phone")
  expect friend.is_visible("Encore") and tags(friend) == tags(tab)

  while friend.is_enabled("Hint") {
    friend.click("Hint")
    friend.click(css(".hinted"))
    wait(10s)
  }

  expect friend.is_visible("Bravissima!") and save_text(friend) is none
  friend.click("Encore!")
  expect friend.address() != tab.address() and friend.is_enabled("Hint")
}

test "an encore's address that was shared long ago still opens the same tower" {
  tab = open_tab("/?encore=7")
  expect tab.is_visible("No. 7") and tab.is_visible("0 breaths · par 5")
  expect tags(tab) == "E5 C6 F5 E5 F5 F5 F5 A5 C6 C5 G5 B5"
}

test "the highest encore can be won, for roses that aren't kept, and there's none beyond it" {
  tab = open_tab("/?encore=4294967295")
  expect tab.is_visible("No. 4294967295")
  sing(tab, "D5 E5 A5 B5")
  expect shown_roses(tab) == "3 of 3 roses"
  expect totals(tab) == ["0 of 54 roses", "0 of 150 roses", "0 of 150 roses", "0 of 150 roses"]
  tab.visit("/?encore=4294967296")
  expect tab.address() == "/?scene=1"
}

test "a new encore is the one that's drawn, unless that one is already on" {
  // A page test's random numbers are the same on every run.
  drawn = "/?encore=2870"
  is_already_on = each(false, true)
  tab = open_tab(if is_already_on { drawn } else { "/?encore=3" })
  tab.click("Program")
  tab.click("Encore: a new tower every time")
  expect tab.is_visible("Encore") and (tab.address() != drawn) == is_already_on
}

test "a night's address opens its tower, under the tour's name and the night's number" {
  tab = open_tab(each("/?tour=2&night=1", "/?tour=2"))
  expect tab.address() == "/?tour=2&night=1"
  expect tab.is_visible("The Capitals, Night 1") and tab.is_visible("0 breaths · par 4")
  expect tags(tab) == "G5 E5 C5 G5 C6 G5 A5 B5 C5 G5 C6 E5"
  sing(tab, "C5 B5 E5 G5")
  expect tab.is_visible("Bravissima!")
}

test "each of the 150 addresses opens its own night" {
  set_time_limit(5m)
  (number, tour, title) = each(
    (1, Tour.provinces, "The Provinces"),
    (2, Tour.capitals, "The Capitals"),
    (3, Tour.world, "The World"),
  )
  tab = open_tab("/")
  for night in 1..=50 {
    tab.visit("/?tour={number}&night={night}")
    expect tab.is_visible("{title}, Night {night}")
    expect tags(tab)
      == night_puzzle(tour, night).tower.glasses.map(glass => glass.pitch().label()).join(" ")
  }
}

test "a bad tour or night is treated like any bad address" {
  query = each(
    "tour=0",
    "tour=4",
    "tour=1&night=0",
    "tour=1&night=51",
    "tour=1&night=x",
    "tour=2&night=",
    "tour=4&night=1",
    "tour=-9223372036854775808&night=1",
    "night=3",
    "scene=19&tour=2&night=1",
    "scene=19&tour=2",
    "encore=x&tour=2",
  )
  tab = open_tab("/?{query}")
  expect tab.address() == "/?scene=1" and tab.is_visible("Act I, Scene 1")
}

test "an address with a scene or an encore ignores its tour" {
  expect open_tab("/?scene=3&tour=2").is_visible("Act I, Scene 3")
  tab = open_tab("/?tour=2&night=1&encore=7")
  sing(tab, "C5 E5 F5 A5 C6")
  expect tab.is_visible("No. 7") and tab.is_visible("Bravissima!")
}

test "a night leads to the next, and night 50 to the next tour" {
  (tour, night, next) = each(
    (Tour.provinces, 1, "/?tour=1&night=2"),
    (Tour.provinces, 49, "/?tour=1&night=50"),
    (Tour.provinces, 50, "/?tour=2&night=1"),
    (Tour.capitals, 50, "/?tour=3&night=1"),
  )
  tab = open_tab("/?tour={tour.number()}&night={night}")
  make_par(tab, tour, night)
  expect tab.is_focused("Next night")
  tab.click("Next night")
  expect tab.address() == next and tab.is_disabled("Undo")
}

test "the last night of all leads to an encore" {
  tab = open_tab("/?tour=3&night=50")
  make_par(tab, :world, 50)
  tab.click("Encore!")
  expect tab.address().starts_with("/?encore=") and tab.is_visible("Encore")
}

test "a tour's address goes to its first night that isn't won, or to night 1" {
  nights = tour_at_par(2)
  (won, night) = each(
    (tour_at_par(1), 1),
    (nights[..16].list() + nights[17..].list(), 17),
    (nights[..49].list(), 50),
    (nights, 1),
  )
  tab = return_with(won)
  tab.visit("/?tour=2")
  expect tab.address() == "/?tour=2&night={night}" and tab.is_visible("The Capitals, Night {night}")
  tab.back()
  expect tab.address() == "/?scene=1"
}

test "once the scenes are won, the bare address or a bad one takes the tours in order" {
  all = saved_at_par + tour_at_par(1) + tour_at_par(2) + tour_at_par(3)
  (won, address) = each(
    (all[..17].list() + all[18..].list(), "/?scene=18"),
    (saved_at_par, "/?tour=1&night=1"),
    (all[..20].list() + all[21..100].list(), "/?tour=1&night=3"),
    (all[..68].list(), "/?tour=2&night=1"),
    (all[..167].list(), "/?tour=3&night=50"),
    (all, "/?scene=1"),
  )
  tab = return_with(won)
  expect tab.address() == address
  tab.visit("/?tour=3&night=51")
  expect tab.address() == address
}

test "scene 18 gives three roses for all its hints, and leads to the first tour" {
  (won, night) = each((0, 1), (2, 3), (50, 1))
  tab = return_with(tour_at_par(1)[..won])
  tab.visit("/?scene=18")
  for note in "B5 D5 C5 G5 B5 D5".words() {
    tab.click("Hint")
    sing(tab, note)
  }

  expect shown_roses(tab) == "3 of 3 roses"
  expect (save_text(tab) else "").contains(`"Bring Down the House":6`)
  tab.click("Go on tour")
  expect tab.address() == "/?tour=1&night={night}"
}

test "each scene and night, and an encore, is staged under its own billing" {
  var count = 0
  for first in [Billing.scene(0), :night(:provinces, 1), :encore(7)] {
    var upcoming: Billing? = first
    while upcoming is some(current) {
      expect staged(current).billing == current
      upcoming = current.next()
      count += 1
    }
  }

  expect count == scenes.size + 150 + 1
}
