// The line above the stage, which says what's happening.
import ./performance { Performance }
import ./show

pub view Surtitle() {
  <p class="surtitle" role="status">{@line}</p>
}

live line = if show.idle_note is some(note) {
  "No glass rings {note.label()}, so that was only a warm-up. It cost no breath."
} else {
  story(show.performance) else show.scene.advice
}

// Returns none until she has sung.
fn story(performance: Performance) -> Text? {
  if performance.held is some(breath) {
    note = breath.note.label()
    if breath.shattered == 0 { return "She sings {note}…" }
    return "She holds {note}… {glasses(breath.shattered)}, and counting…"
  }

  breath = try performance.aria.last()
  match performance.outcome() {
    :unfinished => {
      left = performance.tower.glasses.count(glass => not glass.is_conductors)
      "{breath.note.label()} shattered {glasses(breath.shattered)}. {left} to go."
    }
    :cleared => "The tower is cleared in {performance.aria.size.with_noun("breath", "breaths")}!"
    :disgraced => "That was the conductor’s glass! Undo the breath, or start over."
    :drowned => "A goblet has filled to B4, below her range. Undo the breath, or start over."
  }
}

fn glasses(count: Int) -> Text { count.with_noun("glass", "glasses") }
