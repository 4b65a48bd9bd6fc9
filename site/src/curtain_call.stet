// What the audience makes of a cleared tower.
import ./billing { Billing }
import ./evening
import ./roses { Rose, Roses }
import ./save
import ./show

table acclaim(roses: Int) -> Str {
  3    => "Bravissima!"
  2    => "Brava!"
  else => "Polite applause"
}

table onward_label(billing: Billing, has_next: Bool) -> Str {
  :scene(_)    | true  => "Next scene"
  :scene(_)    | false => "Go on tour"
  :night(_, _) | true  => "Next night"
  _            | _     => "Encore!"
}

pub view CurtainCall() {
  live breaths = show.performance.aria.size
  live earned = show.puzzle.roses_for(show.puzzle.breaths_counted(show.performance))
  live is_unsaved = save.is_unsaved(show.puzzle, @earned)

  // A win that Undo brings back has no wave. It mustn't take the focus, or the next press that's
  // meant for Undo would leave the tower.
  live is_just_won = show.wave is not none

  <div class="curtain-call">
    for i in 0..@earned * @earned * 2 {
      <span
        class="thrown"
        style.left="{8 + i * 37 % 84}%"
        style.bottom="{26 + i * 13 % 22}px"
        style.--turn="{70 + i * 187 % 220}deg"
        style.animation-delay="{i * 90}ms"
      >
        <Rose/>
      </span>
    }
    <div class="review">
      <Roses count={@earned}/>
      <h2>{acclaim(@earned)}</h2>
      <p>
        if @earned < show.puzzle.roses_for(@breaths) {
          "The hint cost you the third rose. Reload to try for it."
        } else if @breaths == show.puzzle.par {
          "Nobody could do it in fewer breaths."
        } else {
          "It can be done in {show.puzzle.par.with_noun("breath", "breaths")}."
        }
      </p>
      if @is_unsaved {
        <p id="unsaved">"These roses couldn't be saved on this device."</p>
      }
      <div class="row">
        <button on.click={show.start_over()}>"Sing it again"</button>
        <button
          class="primary"
          autofocus={@is_just_won}
          aria-describedby={if @is_unsaved { "unsaved" } else { none }}
          on.click={evening.go_on()}
        >
          {onward_label(evening.now_playing, evening.now_playing.next() is not none)}
        </button>
      </div>
    </div>
  </div>
}
