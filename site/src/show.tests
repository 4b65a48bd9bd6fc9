import test_tabs { css, open_tab, role, wait }
import ./helpers { Silence, choose_scene, position, shown_roses, staff, surtitle, tags, tally }
import ./save_helpers { save_text }
import ./speakers { Cue, Speakers }

with test_tabs, Speakers = Silence {}

test "Undo brings back four good breaths after R is pressed twice" {
  tab = open_tab("/?scene=18")
  helpers.sing(tab, "B5 D5 C5 G5")
  before = position(tab)
  for key in ["r", "r", "u"] { tab.press(key) }
  expect position(tab) == before and surtitle(tab).ends_with(" 5 to go.")
  expect tab.is_visible(role(:img, "Sung so far: B5, D5, C5, G5"))
  helpers.sing(tab, "B5 D5")
  expect surtitle(tab) == "The tower is cleared in 6 breaths!"
  expect shown_roses(tab) == "3 of 3 roses"
}

test "Undo goes back through Start over, and on through the attempt before it" {
  tab = open_tab("/?scene=3")
  fresh = position(tab)
  helpers.sing(tab, "D5")
  after_d5 = position(tab)
  tab.click("Start over")
  helpers.sing(tab, "G5")

  tab.click("Undo")
  expect position(tab) == fresh and tab.is_disabled("Start over")
  tab.click("Undo")
  expect position(tab) == after_d5 and tab.is_enabled("Start over")
  expect tab.is_visible("1 breath · par 3") and tally(tab).ends_with(" 1 on the floor")
  tab.click("Undo")
  expect position(tab) == fresh and tab.is_disabled("Undo")
}

test "Start over drops the breath that she's holding, so Undo returns to just before it" {
  tab = open_tab("/?scene=3")
  helpers.sing(tab, "D5")
  after_d5 = position(tab)
  tab.click("Sing C6")
  wait(each(100ms, 700ms))
  tab.press("r")
  tab.click("Undo")
  wait(10s)
  expect position(tab) == after_d5 and tab.is_visible("1 breath · par 3")
  expect tab.is_visible("A flute with 1 of 3 measures rings C6")
  expect tab.is_visible(role(:img, "The soprano"))
  expect Speakers.play.calls.last()?.args.cue == Cue.rest
}

test "Undo takes back Sing it again, with the curtain call and the roses" {
  tab = open_tab("/")
  helpers.sing(tab, "E5")
  tab.click("Sing it again")
  expect not tab.is_visible("Bravissima!")
  tab.click("Undo")
  expect tab.is_visible("Bravissima!") and tags(tab) == "A5"
  expect tally(tab) == "11 measures: 3 in glasses, 8 on the floor"
  tab.click("Program")
  expect tab.name_of(css(".entry[aria-current='true'] .roses")) == "3 of 3 roses"
}

test "a curtain call that Undo brings back leaves the focus on Undo, for the next press" {
  tab = open_tab("/")
  helpers.sing(tab, "A5 E5")
  expect tab.is_focused("Next scene")
  tab.click("Sing it again")
  tab.press_in("Undo", "enter")
  tab.press("enter")
  expect surtitle(tab) == "A5 shattered 1 glass. 4 to go."
}

test "Undo brings back a lost attempt, and the reason for it" {
  tab = open_tab("/?scene=6")
  helpers.sing(tab, "D5")
  lost = position(tab)
  tab.click("Start over")
  tab.press("u")
  expect position(tab) == lost and tab.is_disabled("Sing F5")
}

test "Undo never goes back to another tower" {
  tab = open_tab("/?scene=3")
  helpers.sing(tab, "D5")
  tab.click("Start over")
  choose_scene(tab, 4)
  expect tab.is_disabled("Undo")
  opening = position(tab)
  tab.press("u")
  expect position(tab) == opening and tags(tab) == "B5 A5 C6 F5 C5 D6 E5"
}

type Move = undo | start_over | change_tower | reload

// Times at which a breath is sure to be going on: before its first burst, and during that pour.
table Cut | time: Duration {
  early   | 100ms
  pouring | 700ms
}

// She sings the note of one of the standing glasses, if she can. Then comes a move, which may cut
// that breath short.
data Turn { glass: u8?, cut: Cut?, move: Move? }
type Turns = List<Turn> where it.size <= 10

fn replay(index: Int, notes: [Note]) -> Performance {
  var replayed = Performance(scenes[index].tower)
  for note in notes { _ = replayed.sing(note) }
  replayed
}

// In the model, a position is the notes that led to it.
test "Undo, Start over and reloads agree with a plain list of earlier positions" (turns: Turns) {
  set_time_limit(5m)
  tab = open_tab("/")
  var index = 0, notes = List<Note>(), earlier = List<List<Note>>()
  for turn in turns {
    start = replay(index, notes)
    var is_cut_short = false
    if turn.glass is some(choice) and start.can_sing() {
      note = start.tower.glasses[choice % start.tower.glasses.size].pitch()
      tab.press("{Int(note)}")
      if turn.cut is some(cut) and turn.move is not none {
        wait(cut.time)
        is_cut_short = true
      } else {
        wait(10s)
        earlier.push(notes)
        notes.push(note)
      }
    }

    saved = save_text(tab)
    match turn.move {
      some(:undo) => {
        tab.press("u")
        if not is_cut_short { notes = earlier.pop() else notes }
      }
      some(:start_over) => {
        tab.press("r")
        if not notes.is_empty() { earlier.push(notes) }
        notes = []
      }
      some(:change_tower) => {
        index = 1 - index
        choose_scene(tab, index + 1)
        notes = []
        earlier = []
      }
      some(:reload) => {
        tab.reload()
        if replay(index, notes).is_won() { notes = [] }
        earlier = List.filled_by(notes.size, sung => notes[..sung].list())
      }
      none => {}
    }

    wait(2s)
    now = replay(index, notes)
    expect tags(tab) == now.tower.glasses.map(glass => glass.pitch().label()).join(" ")
    expect tally(tab)
      .ends_with(" {now.tower.in_glasses()} in glasses, {now.tower.floor} on the floor")
    expect staff(tab) == "Sung so far: {notes.map(note => note.label()).join(", ")}".trim()
    expect tab.is_visible("Sing it again") == now.is_won()
    expect tab.is_disabled("Undo") == earlier.is_empty()
    expect tab.is_disabled("Start over") == notes.is_empty()
    expect save_text(tab) == saved
  }
}
