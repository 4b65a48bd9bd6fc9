// The state of the game, and the moves that change it.
import extra/undo
import ./note { Note }
import ./performance { Performance }
import ./scenes { scenes }
import ./tower { Wave }

const ring_time = 450ms
const pour_time = 600ms

pub var scene = scenes[0]
pub var performance = Performance(scenes[0].tower)
var history = undo.History<Performance>.new()

// The latest wave, for drawing its shards and streams. It takes effect only when the drink lands,
// so the tags and the puzzle change at the same moment.
pub var wave: Wave? = none

// A note that she's trying, which no glass is tuned to.
pub var idle_note: Note? = none

pub live held_note = @performance.held?.note
pub live can_undo = @history.can_undo()

pub live standing = @performance.tower.glasses.filter(glass => {
  not (@wave is some(wave) and wave.broken.has(glass))
})

pub fn sing(note: Note) {
  if not @performance.can_sing() { return }
  hush()
  before = @performance
  if @performance.begin(note) {
    @history.record(before)
    hold(note)
  } else {
    @idle_note = note
  }
}

action hold(note: Note) {
  restart if running

  while @performance.held is not none {
    await sleep(ring_time)
    @wave = @performance.tower.wave(note)
    await sleep(pour_time)
    @performance.sustain()
  }
}

// Stops whatever is playing out, and clears away what it left.
fn hush() {
  hold.stop()
  @wave = none
  @idle_note = none
}

pub fn take_back() {
  hush()
  @history.undo(edit @performance)
}

pub fn start_over() {
  hush()
  @performance = Performance(@scene.tower)
  @history.clear()
}
