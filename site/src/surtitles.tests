import test_tabs { css, open_tab, role, wait }
import ./helpers { Silence, choose_scene, glass_at, sing, surtitle, tags }
import ./note { vocal_range }
import ./scenes { scenes }
import ./speakers { Speakers }

with test_tabs, Speakers = Silence {}

test "a tap is shown with the reason for a drowning, and Undo clears both" {
  tab = open_tab("/?scene=6")
  sing(tab, "D5")
  tab.click("A cocktail glass with 3 of 4 measures rings F5")
  expect tab.is_visible("A cocktail glass with 3 of 4 measures rings F5.")
  expect tab.is_visible(
    "A goblet has filled to B4, below her range. Undo the breath, or start over."
  )
  tab.click("Undo")
  expect surtitle(tab) == "A full goblet sinks below her range for good. Break it before it fills."
}

test "a tap is shown with the reason for a disgrace" {
  tab = open_tab("/?scene=3")
  sing(tab, "C6")
  tab.click("A goblet with 3 of 5 measures rings D5")
  expect tab.is_visible("A goblet with 3 of 5 measures rings D5.")
  expect tab.is_visible("That was the conductor’s glass! Undo the breath, or start over.")
}

// These breaths go on, win, break his glass and drown a goblet.
test "whatever the news of a breath is, a tap on any glass leaves it showing" {
  set_time_limit(2m)
  (number, note) = each((1, "F5"), (1, "E5"), (9, "G5"), (6, "D5"))
  tab = open_tab("/?scene={number}")
  untouched = open_tab("/?scene={number}", browser: "another")
  for player in [tab, untouched] { player.click("Sing {note}") }
  for _ in 0..10 {
    wait(400ms)
    news = surtitle(untouched)
    for glass in scenes[number - 1].tower.glasses {
      target = css(glass_at(glass.place))
      if tab.count(target) == 0 { continue }
      tab.press_in(target, "enter")
      expect tab.is_visible(news) and surtitle(tab).contains(tab.name_of(target))
    }
  }
}

test "a loss is told as soon as the drink lands, while she still holds the note" {
  (number, note, reason) = each(
    (6, "D5", "A goblet has filled to B4, below her range."),
    (9, "G5", "That was the conductor’s glass!"),
  )
  tab = open_tab("/?scene={number}")
  tab.click("Sing {note}")
  wait(1100ms)
  expect surtitle(tab) == "She holds {note}… {reason}"
}

test "a tap replaces the advice, a hint or a warm-up, but not the last breath's news" {
  tab = open_tab("/")
  (sung, news) = each(("", ""), ("A5", "A5 shattered 1 glass. 4 to go. "))
  sing(tab, sung)
  for button in each([], ["Hint"], ["Sing C5"]) { tab.click(button) }
  tab.click("A goblet with 2 of 5 measures rings E5")
  expect surtitle(tab) == "{news}A goblet with 2 of 5 measures rings E5."
}

// A screen reader may miss a status that arrives with its words already in it.
test "the news and a tap each have a status, which is there before it has anything to say" {
  tab = open_tab("/?scene=3")
  expect tab.count(role(:status)) == 2
  sing(tab, "C6")
  tab.click("A goblet with 3 of 5 measures rings D5")
  expect tab.texts(role(:status)) == [
    "That was the conductor’s glass! Undo the breath, or start over.",
    "A goblet with 3 of 5 measures rings D5.",
  ]
}

test "a tap's sentence outlasts a spill elsewhere, and goes when its own glass is retuned" {
  tab = open_tab("/")
  tab.click("Sing E5")
  tab.click("The conductor’s flute with 1 of 3 measures rings C6")
  sentence = "The conductor’s flute with 1 of 3 measures rings C6."
  expect surtitle(tab) == "She sings E5… {sentence}"
  wait(1100ms)
  expect surtitle(tab) == "She holds E5… 1 glass, and counting… {sentence}"
  wait(1050ms)
  expect surtitle(tab) == "She holds E5… 3 glasses, and counting…" and tags(tab).ends_with("A5")
}

test "a tap's sentence outlasts the end of the breath" {
  tab = open_tab("/?scene=17")
  tab.click("Sing B5")
  wait(900ms)
  tab.click(css(".glass[transform='translate(506 600)']"))
  wait(10s)
  expect surtitle(tab)
    == "B5 shattered 7 glasses. 13 to go. A cocktail glass with 3 of 4 measures rings F5."
}

test "a tap's sentence goes as its glass bursts, before the drink lands" {
  tab = open_tab("/")
  tab.click("Sing E5")
  tab.click("A goblet with 2 of 5 measures rings E5")
  wait(500ms)
  expect surtitle(tab) == "She sings E5…"
}

// These scenes are small, and their breaths last up to about three seconds.
type EarlyScene = Int where 1 <= it <= 6
type Delay = Int where 0 <= it <= 3000

test "a tap's sentence stays for just as long as its glass stands unchanged" (
  number: EarlyScene,
  sung: u8,
  tapped: u8,
  delay_ms: Delay,
) {
  set_time_limit(5m)
  tab = open_tab("/?scene={number}")
  glasses = scenes[number - 1].tower.glasses
  note = glasses[sung % glasses.size].pitch()
  if vocal_range.has(note) { tab.click("Sing {note.label()}") }
  wait(Duration.from_ms(delay_ms))

  glass = css(glass_at(glasses[tapped % glasses.size].place))
  if tab.count(glass) == 0 { return }
  tab.press_in(glass, "enter")
  name = tab.name_of(glass)
  for _ in 0..8 {
    is_unchanged = tab.count(glass) == 1 and tab.name_of(glass) == name
    expect surtitle(tab).contains(name) == is_unchanged
    wait(400ms)
  }
}

test "a tap's sentence goes at a move, but not at a key that's dead" {
  (sung, key, stays) = each(
    ("A5", "4", false),
    ("A5", "1", false),
    ("A5", "h", false),
    ("A5", "u", false),
    ("A5", "r", false),
    ("C6", "4", true),
    ("C6", "h", true),
    ("", "u", true),
  )
  tab = open_tab("/")
  sing(tab, sung)
  tab.click("A goblet with 2 of 5 measures rings E5")
  tab.press(key)
  expect tab.is_visible("A goblet with 2 of 5 measures rings E5.") == stays
}

test "a tap's sentence goes at another tap, and at another tower that has the same glass" {
  tab = open_tab("/?scene=3")
  tab.click("The conductor’s flute with 1 of 3 measures rings C6")
  expect surtitle(tab) == "The conductor’s flute with 1 of 3 measures rings C6."
  tab.click("A goblet with 3 of 5 measures rings D5")
  expect surtitle(tab) == "A goblet with 3 of 5 measures rings D5."
  tab.click("The conductor’s flute with 1 of 3 measures rings C6")
  choose_scene(tab, 1)
  expect surtitle(tab) == scenes[0].advice
}

test "a glass above her range says so" {
  tab = open_tab("/?scene=4")
  tab.click("A flute with 0 of 3 measures rings D6")
  expect surtitle(tab) == "A flute with 0 of 3 measures rings D6, above her range."
  expect tab.count(css(".doomed")) == 0
}

test "filling a goblet to the brim stops the show" {
  tab = open_tab("/?scene=6")
  sing(tab, "E5")
  expect surtitle(tab)
    == "A goblet has filled to B4, below her range. Undo the breath, or start over."
}
