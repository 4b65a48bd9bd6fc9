import test_tabs { open_blank_tab, open_tab }
import ./helpers

test "a real browser accepts every sound" with test_tabs {
  set_time_limit(120s)
  tab = open_tab("/")
  tab.click("A goblet with 2 of 5 measures rings E5")
  helpers.sing(tab, "C5 C6")
  tab.click("Undo")
  helpers.sing(tab, "E5")
  expect helpers.surtitle(tab) == "The tower is cleared in 1 breath!"
}

test "the sound stays off until it's turned on again" with test_tabs {
  tab = open_tab("/")
  tab.click("Turn sound off")
  tab.reload()
  tab.click("Turn sound on")
  expect tab.is_visible("Turn sound off")
}

test "a player who turned the sound off on an earlier visit still has it off" with test_tabs {
  tab = open_blank_tab()
  tab.store(:local, "sound", "false")
  tab.visit("/")
  expect tab.is_visible("Turn sound on")
}

test "a tab whose switch couldn't be saved still follows another tab's" with test_tabs {
  (first, second) = (open_tab("/"), open_tab("/"))
  first.set_storage_full(true)
  for label in ["Turn sound off", "Turn sound on"] { first.click(label) }
  first.set_storage_full(false)
  second.click("Turn sound off")
  expect first.is_visible("Turn sound on")
}
