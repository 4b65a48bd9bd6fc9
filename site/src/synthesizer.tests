import random
import test_tabs { css, open_blank_tab, open_tab }
import ./helpers

test "a real browser accepts every sound" with test_tabs {
  set_time_limit(120s)
  tab = open_tab("/")
  tab.click("A goblet with 2 of 5 measures rings E5")
  helpers.sing(tab, "C5 C6")
  tab.click("Undo")
  helpers.sing(tab, "E5")
  expect helpers.surtitle(tab) == "The tower is cleared in 1 breath!"
}

test "the sound stays off until it's turned on again" with test_tabs {
  tab = open_tab("/")
  tab.click("Turn sound off")
  tab.reload()
  tab.click("Turn sound on")
  expect tab.is_visible("Turn sound off")
}

test "a player who turned the sound off on an earlier visit still has it off" with test_tabs {
  tab = open_blank_tab()
  tab.store(:local, "sound", "false")
  tab.visit("/")
  expect tab.is_visible("Turn sound on")
}

test "a tab whose switch couldn't be saved still follows another tab's" with test_tabs {
  (first, second) = (open_tab("/"), open_tab("/"))
  first.set_storage_full(true)
  for label in ["Turn sound off", "Turn sound on"] { first.click(label) }
  first.set_storage_full(false)
  second.click("Turn sound off")
  expect first.is_visible("Turn sound on")
}

// A switch that isn't saved works in its own tab, until the saved one changes.
test "two tabs' switches agree with a plain model, with and without room, in drawn sessions"
    with test_tabs {
  set_time_limit(2m)
  var dice = random.new(each(0..6))
  tabs = [open_tab("/"), open_tab("/")]
  var switches = [true, true], saved = true
  tabs[0].store(:local, "sound", "true")
  for _ in 0..12 {
    (player, has_room) = (dice.below(2), dice.below(2) == 0)
    for tab in tabs { tab.set_storage_full(not has_room) }
    tabs[player].click(css("nav [data-tip]"))
    wanted = not switches[player]
    switches[player] = wanted
    if has_room and wanted != saved { (saved, switches) = (wanted, [wanted, wanted]) }
    expect tabs[0].stored(:local, "sound") == "{saved}"
    for i, tab in tabs { expect tab.is_visible("Turn sound off") == switches[i] }
  }
}
