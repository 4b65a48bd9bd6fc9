// The lines above or beside the stage, which say what's happening, and what a tapped glass rings.
import ./glassware { describe }
import ./note { Note }
import ./performance { Outcome, Performance }
import ./show
import ./solver { Hint }

// Each line is its own status, so that a screen reader doesn't repeat one when the other changes.
pub view Surtitle() {
  <div class="surtitle" class.both={@line != "" and @tap_line != ""}>
    <p role="status">{@line}</p>
    <p role="status" class="tap">{@tap_line}</p>
  </div>
}

live line: Text = match show.remark {
  // A tap replaces the advice, but never the news of a breath.
  some(:tapped(_)) => story(show.performance) else ""
  some(:warm_up(note)) =>
    "No glass rings {note.label()}, so that was only a warm-up. It cost no breath."
  some(:hint(hint)) => "The prompter whispers, “{whisper(hint)}”"
  none => story(show.performance) else show.puzzle.advice
}

live tap_line = show.tapped.map(glass => "{describe(glass)}{reach(glass.pitch())}.") else ""

// While an attempt is lost, the page says why.
tested claim match show.performance.outcome() {
  :disgraced => @line.contains("That was the conductor’s glass!")
  :drowned => @line.contains("A goblet has filled to B4")
  :unfinished | :cleared => true
}

fn whisper(hint: Hint) -> Text {
  match hint {
    :sing(aria) => next_note(aria)
    :undo(1) => "There’s no way from here. Undo a breath."
    :undo(breaths) => "There’s no way from here. Undo {breaths} breaths."
  }
}

fn next_note(notes: [Note]) -> Text {
  next = notes.first() else return "Take a bow."
  total = show.performance.aria.size + notes.size
  if total <= show.puzzle.par { return "Sing {next.label()}." }
  "{next.label()} leads to a finish in {total} breaths. For par, you’d have to undo."
}

fn reach(note: Note) -> Str {
  if note.is_too_high() {
    ", above her range"
  } else if note.is_too_low() {
    ", below her range"
  } else {
    ""
  }
}

// Returns none until she has sung.
fn story(performance: Performance) -> Text? {
  loss = reason_for_loss(performance.outcome())
  if performance.held is some(breath) {
    note = breath.note.label()
    if loss is some(reason) { return "She holds {note}… {reason}" }
    if breath.shattered == 0 { return "She sings {note}…" }
    return "She holds {note}… {glasses(breath.shattered)}, and counting…"
  }

  breath = try performance.aria.last()
  if loss is some(reason) { return "{reason} Undo the breath, or start over." }
  if performance.is_won() {
    return "The tower is cleared in {performance.aria.size.with_noun("breath", "breaths")}!"
  }

  left = performance.tower.glasses.count(glass => not glass.is_conductors)
  "{breath.note.label()} shattered {glasses(breath.shattered)}. {left} to go."
}

table reason_for_loss(outcome: Outcome) -> Str? {
  :disgraced              => "That was the conductor’s glass!"
  :drowned                => "A goblet has filled to B4, below her range."
  :unfinished or :cleared => none
}

fn glasses(count: Int) -> Text { count.with_noun("glass", "glasses") }
