// What the prompter whispers. The price of a hint is tested in curtain_call.tests.
import test_tabs { css, open_tab }
import ./helpers { Silence, sing, surtitle }
import ./speakers { Speakers }

with test_tabs, Speakers = Silence {}

test "the prompter gives the next note, and says when par has been missed" {
  tab = open_tab("/")
  tab.click("Hint")
  expect surtitle(tab) == "The prompter whispers, “Sing E5.”"
  expect tab.name_of(css(".hinted")) == "Sing E5"
  sing(tab, "F5")
  expect tab.count(css(".hinted")) == 0
  tab.click("Hint")
  expect surtitle(tab)
    == "The prompter whispers, “E5 leads to a finish in 3 breaths. For par, you’d have to undo.”"
}

test "the prompter knows a dead end" {
  // This leaves two flutes at B5, one of which is the conductor's, with nothing above them.
  tab = open_tab("/?scene=3")
  sing(tab, "D5 G5")
  tab.click("Hint")
  expect surtitle(tab) == "The prompter whispers, “There’s no way from here. Undo a breath.”"
}

test "the prompter counts the breaths that have to go" {
  tab = open_tab("/?scene=14")
  sing(tab, "C5 D5 E5")
  for (undos, whisper) in [
    (0, "There’s no way from here. Undo 3 breaths."),
    (2, "There’s no way from here. Undo a breath."),
    (1, "Sing F5."),
  ] {
    for _ in 0..undos { tab.click("Undo") }
    tab.click("Hint")
    expect surtitle(tab) == "The prompter whispers, “{whisper}”"
  }
}

test "the prompter leaves the breaths that can stay, also after Start over is taken back" {
  tab = open_tab("/?scene=12")
  sing(tab, "C5 A5 D5")
  for key in each([], ["r", "u"]) { tab.press(key) }
  tab.click("Hint")
  expect surtitle(tab) == "The prompter whispers, “There’s no way from here. Undo 2 breaths.”"
  expect tab.count(css(".hinted")) == 0
}

test "with nothing sung, R ends a hint and adds no step to undo" {
  tab = open_tab("/?scene=1")
  advice = surtitle(tab)
  tab.click("Hint")
  expect tab.name_of(css(".hinted")) == "Sing E5" and surtitle(tab) != advice
  tab.press("r")
  expect surtitle(tab) == advice and tab.count(css(".hinted")) == 0 and tab.is_disabled("Undo")
}
