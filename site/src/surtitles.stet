// The line above the stage, which says what's happening.
import ./glassware { describe }
import ./note { Note }
import ./performance { Performance }
import ./show

pub view Surtitle() {
  <p class="surtitle" role="status">{@line}</p>
}

live line = match show.remark {
  some(:tapped(glass)) => "{describe(glass)}{reach(glass.pitch())}."
  some(:warm_up(note)) =>
    "No glass rings {note.label()}, so that was only a warm-up. It cost no breath."
  some(:hint(aria)) => "The prompter whispers, “{whisper(aria)}”"
  none => story(show.performance) else show.scene.advice
}

// While an attempt is lost, the page says why.
tested claim match show.performance.outcome() {
  :disgraced => @line.contains("That was the conductor’s glass!")
  :drowned => @line.contains("A goblet has filled to B4")
  :unfinished | :cleared => true
}

fn whisper(aria: List<Note>?) -> Text {
  notes = aria else return "There’s no way from here. Undo a breath."
  next = notes.first() else return "Take a bow."
  total = show.performance.aria.size + notes.size
  if total <= show.scene.par { return "Sing {next.label()}." }
  "{next.label()} leads to a finish in {total} breaths. For par, you’d have to undo."
}

fn reach(note: Note) -> Str {
  if note.is_too_high() {
    ", above her range"
  } else if note.is_too_low() {
    ", below her range"
  } else {
    ""
  }
}

// Returns none until she has sung.
fn story(performance: Performance) -> Text? {
  if performance.held is some(breath) {
    note = breath.note.label()
    if breath.shattered == 0 { return "She sings {note}…" }
    return "She holds {note}… {glasses(breath.shattered)}, and counting…"
  }

  breath = try performance.aria.last()
  match performance.outcome() {
    :unfinished => {
      left = performance.tower.glasses.count(glass => not glass.is_conductors)
      "{breath.note.label()} shattered {glasses(breath.shattered)}. {left} to go."
    }
    :cleared => "The tower is cleared in {performance.aria.size.with_noun("breath", "breaths")}!"
    :disgraced => "That was the conductor’s glass! Undo the breath, or start over."
    :drowned => "A goblet has filled to B4, below her range. Undo the breath, or start over."
  }
}

fn glasses(count: Int) -> Text { count.with_noun("glass", "glasses") }
