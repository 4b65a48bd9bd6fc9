import test_tabs { css, open_tab, wait }
import ./helpers { Silence, glass_at, sing, surtitle }
import ./note { Note }
import ./scenes { scenes }

with test_tabs, Speakers = Silence {}

fn heard() -> List<Cue> { Speakers.play.calls.map(call => call.args.cue) }

test "a tap plays and names the note that then breaks the glass" {
  tab = open_tab("/")
  tab.click("A cocktail glass with 1 of 4 measures rings A5")
  expect heard() == [Cue.chime(880.0)]
  expect surtitle(tab) == "A cocktail glass with 1 of 4 measures rings A5."
  sing(tab, "A5")
  expect heard()[1..] == [Cue.voice(880.0), :crash(880.0, 1), :rest]
}

test "a tap follows a glass as it's retuned, even in the middle of a breath" {
  tab = open_tab("/")
  tab.click("Sing F5")
  wait(700ms)
  tab.press_in("The conductor’s flute with 1 of 3 measures rings C6", "enter")
  expect heard().last() == Cue.chime(1046.5)
  expect surtitle(tab) == "She sings F5… The conductor’s flute with 1 of 3 measures rings C6."

  // The drink lands, so the name that was given would now be wrong.
  wait(400ms)
  expect surtitle(tab) == "F5 shattered 3 glasses. 2 to go."
  tab.press("space")
  expect heard().last() == Cue.chime(987.77)
  expect surtitle(tab)
    == "F5 shattered 3 glasses. 2 to go. The conductor’s flute with 2 of 3 measures rings B5."
}

test "she holds one note through a whole chain, and then the house applauds" {
  sing(open_tab("/"), "E5")
  e5 = 659.26
  expect heard() == [Cue.voice(e5), :crash(e5, 1), :crash(e5, 2), :crash(e5, 2), :rest, :applause]
}

test "the brass groans for the conductor's glass" {
  sing(open_tab("/"), "C6")
  expect heard().last() == Cue.groan
}

test "her voice stops when a breath is taken back" {
  tab = open_tab("/")
  tab.click("Sing E5")
  tab.click(each("Undo", "Start over"))
  wait(10s)
  expect heard() == [Cue.voice(659.26), :rest]
}

test "a warm-up ends by itself, but doesn't cut off the note after it" {
  tab = open_tab("/")
  sing(tab, "C5")
  expect heard() == [Cue.voice(523.25), :rest]
  tab.click("Sing D5")
  tab.click("Sing E5")
  wait(1s)
  expect heard().last() == Cue.crash(659.26, 1)
}

test "every glass in the help plays the note on its tag" {
  tab = open_tab("/")
  tab.click("How to play")
  tags = tab.texts(css(".scale text"))
  expect tags.join(" ") == "D6 C6 B5 A5 B5 A5 G5 F5 E5 G5 F5 E5 D5 C5 B4"
  for tag in tags {
    tab.press("tab")
    tab.press("enter")
    note = Note.from_name(tag.lower_ascii()) else panic("that isn't a note")
    expect heard().last() == Cue.chime(note.hertz)
  }
}

table Key    | letter: Str {
  e5         | "3"
  f5         | "4"
  g5         | "5"
  a5         | "6"
  undo       | "u"
  start_over | "r"
}

type GlassIndex = Int where 0 <= it < 6

// These pauses end before a burst, during its pour, and after it has landed.
table Pause | time: Duration {
  brief     | 100ms
  middling  | 500ms
  long      | 1100ms
}

type Turns = List<(Key?, Pause, GlassIndex)> where it.size <= 8

test "however a player hurries, a tap plays the note on the tag and in the surtitle" (
  turns: Turns,
) {
  set_time_limit(5m)
  tab = open_tab("/")
  for (key, pause, index) in turns {
    if key is some(pressed) { tab.press(pressed.letter) }
    wait(pause.time)
    glass = glass_at(scenes[0].tower.glasses[index].place)
    if tab.count(css(glass)) == 0 { continue }
    tab.press_in(css(glass), "enter")
    tag = tab.texts(css("{glass} text")).join("")
    note = Note.from_name(tag.lower_ascii()) else panic("that isn't a note")
    expect heard().last() == Cue.chime(note.hertz) and surtitle(tab).ends_with("rings {tag}.")
  }
}

test "each key, and each digit, sings the note that's written on it" {
  tab = open_tab("/")
  names = tab.texts(css(".key .name"))
  expect names.join(" ") == "C5 D5 E5 F5 G5 A5 B5 C6"
  for i, name in names {
    note = Note.from_name(name.lower_ascii()) else panic("that isn't a note")
    tab.click(css(".key:nth-child({i + 1})"))
    expect heard().last() == Cue.voice(note.hertz)
    tab.press("r")
    tab.press("{i + 1}")
    expect heard().last() == Cue.voice(note.hertz)
    tab.press("r")
  }
}
