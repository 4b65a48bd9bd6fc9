// The state of the game, and the moves that change it.
import extra/undo
import ./bookmark { Bookmark }
import ./glass { Glass, Place }
import ./note { Note, vocal_range }
import ./performance { Performance }
import ./puzzle { Puzzle }
import ./save
import ./scenes { scenes }
import ./solver { Hint }
import ./speakers { Speakers }
import ./tower { Wave }

const ring_time = 450ms
const pour_time = 600ms

// Something that the player did which changed nothing, but which deserves an answer.
pub type Remark = tapped(Glass) | warm_up(Note) | hint(Hint)

pub var puzzle = scenes[0]
pub var performance = Performance(scenes[0].tower)

// The positions before each breath and each Start over on this tower, however many there have been.
var history = undo.History<Performance>.new(max_steps: Size.largest())

// Whether Hint has answered since this tower was opened afresh. Undo and Start over leave this
// alone. Each breath copies it into the performance, so a win that Undo brings back is judged as it
// was then.
pub var has_heard_hint = false

// The latest wave, for drawing its shards and streams. It takes effect only when the drink lands,
// so the tags and the puzzle change at the same moment.
pub var wave: Wave? = none

// The note that she's singing, which may be only a warm-up.
pub var sounding: Note? = none
pub var remark: Remark? = none

// The note whose key has the pointer or the focus.
var considered: Note? = none

pub live held_note = @performance.held?.note
pub live is_won = @performance.is_won()

// The note that the prompter has just told her to sing, whose key is marked.
pub live suggested_note: Note? = if @remark is some(:hint(:sing(aria))) {
  aria.first()
} else {
  none
}

pub live can_undo = @history.can_undo()
pub live has_sung = not @performance.notes().is_empty()

live own_bookmark = Bookmark(@puzzle, @performance, @has_heard_hint)

pub live standing = @performance.tower.glasses.filter(glass => {
  not (@wave is some(wave) and wave.broken.has(glass))
})

// The glass that was tapped, until it bursts or is retuned.
pub live tapped: Glass? = match @remark {
  some(:tapped(glass)) if @standing.has(glass) => glass
  else => none
}

// The first wave of the note that the player is thinking about. The rest of the chain is theirs to
// work out.
pub live preview: Wave? = match (@considered, @tapped) {
  _ if not @performance.can_sing() => none
  (some(note), _) => @performance.tower.wave(note)
  (_, some(glass)) if vocal_range.has(glass.pitch()) => @performance.tower.wave(glass.pitch())
  else => none
}

// Glasses break only at the note that she's singing.
tested claim @held_note is none or @sounding == @held_note

// The surtitle never goes on naming a pitch that the glass no longer has.
tested claim if @tapped is some(glass) { @performance.tower.glasses.has(glass) }

// A glass that's still in the puzzle is off the stage only if it's bursting at the held note.
tested claim every glass in @performance.tower.glasses {
  @standing.has(glass) or glass.pitch() == @held_note
}

// The drink that's accounted for is this puzzle's, through Undo and changes of tower too.
tested claim @performance.served == @puzzle.tower.in_glasses()

// Whatever she sings after a hint is marked, and nothing is marked without one.
tested claim if @held_note is not none { @performance.is_after_hint == @has_heard_hint }
tested claim @has_heard_hint or not @performance.is_after_hint

// Neither Undo nor Start over leaves her stranded in the middle of a breath.
tested claim hold.running == (@held_note is not none)

pub fn is_doomed(glass: Glass) -> Bool { @preview is some(wave) and wave.broken.has(glass) }

pub fn consider(note: Note?) { @considered = note }

pub fn tap(place: Place) {
  glass = @standing.first_where(other => other.place == place) else return
  @remark = :tapped(glass)
  @considered = none
  chime(glass)
}

pub fn chime(glass: Glass) { Speakers.play(:chime(glass.pitch().hertz)) }

pub fn ask_for_hint() {
  if not @performance.can_sing() { return }
  @remark = :hint(solver.hint(@puzzle.tower, @performance))
  @has_heard_hint = true
  save_bookmark()
}

pub fn sing(note: Note) {
  if not @performance.can_sing() { return }
  hush()
  @sounding = note
  Speakers.play(:voice(note.hertz))

  before = @performance
  if @performance.begin(note) {
    @history.record(before)
    if @has_heard_hint { @performance.mark_after_hint() }
    hold(note)
  } else {
    warm_up(note)
  }
}

action hold(note: Note) {
  restart if running

  while @performance.held is not none {
    await sleep(ring_time)
    burst = @performance.tower.wave(note)
    Speakers.play(:crash(note.hertz, burst.broken.size))
    @wave = burst

    // A win is saved as its last glass bursts, since the player may leave before the drink lands.
    var landed = @performance
    landed.sustain()
    save.record(@puzzle, landed)

    await sleep(pour_time)
    @performance = landed
  }

  save_bookmark()
  rest()
  match @performance.outcome() {
    :unfinished => {}
    :cleared => Speakers.play(:applause)
    :disgraced | :drowned => Speakers.play(:groan)
  }
}

action warm_up(note: Note) {
  restart if running

  @remark = :warm_up(note)
  await sleep(700ms)
  rest()
}

fn rest() {
  if @sounding.take() is not none { Speakers.play(:rest) }
}

// Stops whatever is playing out, and clears away what it left.
fn hush() {
  hold.stop()
  warm_up.stop()
  rest()
  @wave = none
  @remark = none
}

pub fn take_back() {
  if not @can_undo { return }
  hush()
  @history.undo(edit @performance)
  save_bookmark()
}

pub fn start_over() {
  // A breath that she's in the middle of is dropped, so Undo returns to just before it.
  if @held_note is not none { take_back() }
  hush()
  if @has_sung { @history.record(@performance) }
  @performance = Performance(@puzzle.tower)
  save_bookmark()
}

// Brings back the attempt that this tab has under way there, if any, and drops one on another
// tower.
pub fn open(take next: Puzzle) {
  hush()
  @puzzle = next
  @performance = Performance(@puzzle.tower)
  @history.clear()
  @has_heard_hint = false
  if bookmark.load()?.resume(@puzzle) is some(attempt) {
    for before in attempt.earlier { @history.record(before) }
    @performance = attempt.now
    @has_heard_hint = attempt.has_heard_hint
  }

  save_bookmark()
}

// A phone may give no warning before it discards the page, so this follows every change.
fn save_bookmark() { bookmark.save(@own_bookmark) }

// Back can wake this page just as it was left, though the tab has been to another tower since.
task catch_up {
  loop {
    await Window.wait_for(["pagehide"])
    await Window.wait_for(["pageshow"])
    if bookmark.load() != @own_bookmark { open(@puzzle) }
  }
}
