import test_tabs { open_tab, role, wait }
import ./helpers { Silence, surtitle }
import ./speakers { Speakers }

with test_tabs, Speakers = Silence {}

test "a scene can be played from the keyboard alone" {
  tab = open_tab("/")
  tab.press("8")
  expect surtitle(tab) == "She sings C6…"
  tab.press(each("u", "r"))
  tab.press("h")
  expect surtitle(tab) == "The prompter whispers, “Sing E5.”"
  tab.press("3")
  wait(10s)
  tab.press("enter")
  expect tab.is_visible("Act I, Scene 2")
  tab.press("7")
  expect surtitle(tab) == "She sings B5…"
}

test "she doesn't sing behind the help" {
  tab = open_tab("/")
  tab.click("How to play")
  expect tab.is_visible(role(:dialog, "How to play"))
  tab.press("8")
  tab.press("escape")
  expect tab.is_visible("0 breaths · par 1") and not tab.is_visible(role(:dialog))
}
