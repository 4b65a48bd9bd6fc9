// One attempt at a tower. The page can change a tower only through the methods here.
import ./note { Note, vocal_range }
import ./tower { Tower }

// `drowned` means that a glass has sunk below her range, from where nothing can bring it back.
pub type Outcome = unfinished | cleared | disgraced | drowned

// A note that she sang, and how many glasses it broke.
pub data Breath { note: Note, shattered: Int = 0 }

// `held` is the breath that she's singing now, and `aria` has those that are over. `served` is how
// much drink there was to begin with. `is_after_hint` says that she sang some of it after a hint.
pub type Performance {
  pub readonly tower: Tower,
  pub readonly served: Int,
  pub readonly aria: List<Breath> = [],
  pub readonly held: Breath? = none,
  pub readonly is_after_hint: Bool = false,
}
  // Every measure is in a glass or on the floor.
  claim @tower.all_drink() == @served
  // She holds a note only while there's a glass for it to break.
  claim if @held is some(breath) { @tower.rings_at(breath.note) }
  // No method can make up for lost drink by changing what was served.
  claim every method { @served == old @served }
  // Nor can one forget a hint.
  claim every method { @is_after_hint or not old @is_after_hint }

pub fn Performance.new(tower: Tower) -> Performance {
  claim result.tower == tower and result.aria.is_empty() and result.held is none
  claim not result.is_after_hint

  Performance { tower, served: tower.in_glasses() + tower.floor }
}

pub fn Performance.mark_after_hint(edit self) {
  claim @is_after_hint
    and identical(@tower, old @tower)
    and @aria == old @aria
    and @held == old @held

  @is_after_hint = true
}

pub fn Performance.outcome(self) -> Outcome {
  // Nobody wins by breaking the conductor's glass, or with another left standing.
  claim (result == :cleared)
    == (@tower.glasses.size > 0 and every glass in @tower.glasses { glass.is_conductors })

  // An attempt is lost only if his glass is gone, or another has sunk to B4.
  spec is_spared = any glass in @tower.glasses { glass.is_conductors }
  claim (result == :disgraced) == not is_spared
  claim (result == :drowned)
    == (is_spared
      and any glass in @tower.glasses { not glass.is_conductors and glass.pitch() == :b4 })

  glasses = @tower.glasses
  if not glasses.any(glass => glass.is_conductors) { return :disgraced }
  if glasses.all(glass => glass.is_conductors) { return :cleared }
  if glasses.any(glass => glass.is_drowned()) { return :drowned }
  :unfinished
}

// A cleared tower isn't won until the breath ends, since the last spill can still break his glass.
pub fn Performance.is_won(self) -> Bool {
  claim result
    == (@held is none
      and @tower.glasses.size > 0
      and every glass in @tower.glasses { glass.is_conductors })

  @held is none and @outcome() == :cleared
}

// Every note that has cost a breath, including the one that she's holding.
pub fn Performance.notes(self) -> List<Note> {
  claim result.size == @aria.size + if @held is none { 0 } else { 1 }
  claim every i, breath in @aria { result[i] == breath.note }
  claim if @held is some(breath) { result.last() == breath.note }

  var notes = @aria.map(breath => breath.note)
  if @held is some(breath) { notes.push(breath.note) }
  notes
}

pub fn Performance.can_sing(self) -> Bool { @held is none and @outcome() == :unfinished }

// Starts a breath, or returns false. A note that would break nothing doesn't cost one.
pub fn Performance.begin(edit self, note: Note) -> Bool {
  spec was_ready = old (@held is none and @outcome() == :unfinished)
  claim result == (was_ready and vocal_range.has(note) and old @tower.rings_at(note))
  claim if result { @held == Breath { note } } else { @held == old @held }
  claim identical(@tower, old @tower) and @aria == old @aria

  if not (@can_sing() and vocal_range.has(note) and @tower.rings_at(note)) { return false }
  @held = Breath { note }
  true
}

// Holds the note for one more wave, and ends the breath if no glass has fallen onto it.
pub fn Performance.sustain(edit self) {
  // Exactly the glasses that are at the held note break, and none does while she's silent.
  claim match old @held {
    some(breath) => @tower.is_left_by(old @tower, breath.note)
    none => identical(self, old self)
  }

  // The drink goes where one wave sends it.
  claim if old @held is some(breath) { @tower == (old @tower).wave(breath.note).after }

  // She keeps to the same note, for just as long as some glass rings at it.
  claim if old @held is some(breath) {
    if @held is some(still) { still.note == breath.note } else { not @tower.rings_at(breath.note) }
  }

  // However long its chain, a breath is counted once, when it ends.
  claim if old @held is some(breath) {
    ended: List<Note> = if @held is none { [breath.note] } else { [] }
    @aria.map(sung => sung.note) == (old @aria).map(sung => sung.note) + ended
  }

  var breath = @held else return
  wave = @tower.wave(breath.note)
  breath.shattered += wave.broken.size
  @tower = wave.after
  if @tower.rings_at(breath.note) {
    @held = breath
  } else {
    @held = none
    @aria.push(breath)
  }
}

// Sings a whole breath at once.
pub fn Performance.sing(edit self, note: Note) -> Bool {
  claim terminates
  spec was_ready = old (@held is none and @outcome() == :unfinished)
  claim result == (was_ready and vocal_range.has(note) and old @tower.rings_at(note))
  claim if result {
    @held is none and not @tower.rings_at(note) and @aria.size == old @aria.size + 1
  } else {
    identical(self, old self)
  }

  if not @begin(note) { return false }
  while @held is not none {
    invariant match @held {
      some(breath) => breath.note == note and @aria.size == old @aria.size
      none => not @tower.rings_at(note) and @aria.size == old @aria.size + 1
    }

    decreases @tower.glasses.size

    @sustain()
  }

  true
}
