// What a tab keeps so that a reload can bring back the attempt that's under way.
import json { Json }
import ./note { Note, vocal_range }
import ./performance { Performance }
import ./puzzle { Puzzle }

// `title` is that of the scene, the night or the encore, and `notes` are the breaths that are over.
pub data Bookmark { title: Text, notes: List<Note>, has_heard_hint: Bool }
pub Bookmark is Json

pub fn Bookmark.new(puzzle: Puzzle, performance: Performance, has_heard_hint: Bool) -> Bookmark {
  // Every breath that's over is kept, and one that she's in the middle of isn't.
  claim result.notes == performance.aria.map(breath => breath.note)
  claim result.title == puzzle.title and result.has_heard_hint == has_heard_hint

  notes = performance.aria.map(breath => breath.note)
  Bookmark { title: puzzle.title, notes, has_heard_hint }
}

// An attempt that's under way. `earlier` has the position before each of its breaths.
pub data Attempt { earlier: List<Performance>, now: Performance, has_heard_hint: Bool }

fn after_breath(take before: Performance, note: Note) -> Performance? {
  // It's none just when this note couldn't have been a breath there.
  claim (result is not none)
    == old (before.can_sing() and vocal_range.has(note) and before.tower.rings_at(note))

  var after = before
  if after.sing(note) { after } else { none }
}

spec fn position_after(opening: Performance, notes: [Note]) -> Performance? {
  note = notes.last() else return opening
  after_breath(try position_after(opening, notes[..notes.size - 1]), note)
}

// Returns none if the tower should open afresh. Positions are sung again rather than kept, so that
// no bookmark can give one that the rules don't lead to.
pub fn Bookmark.resume(self, puzzle: Puzzle) -> Attempt? {
  spec opening = Performance(puzzle.tower)

  // An attempt comes back just when it's this tower's, and is begun, possible and not yet won.
  claim (result is not none)
    == (@title == puzzle.title
      and @notes.size > 0
      and position_after(opening, @notes) is some(position)
      and not position.is_won())

  // It stands where its notes led, and has each position on the way there.
  claim if result is some(attempt) {
    position_after(opening, @notes) == attempt.now
      and attempt.earlier.size == @notes.size
      and every i, before in attempt.earlier { position_after(opening, @notes[..i]) == before }
  }

  // A reload never gives a breath for free, leaves her in the middle of one, or forgets a hint.
  claim if result is some(attempt) {
    attempt.now.aria.size == @notes.size
      and attempt.now.held is none
      and attempt.has_heard_hint == @has_heard_hint
  }

  if @title != puzzle.title or @notes.is_empty() { return none }
  var earlier = List<Performance>(), now = Performance(puzzle.tower)
  for note in @notes {
    earlier.push(now)
    now = try after_breath(now, note)
  }

  if now.is_won() { return none }
  Attempt { earlier, now, has_heard_hint: @has_heard_hint }
}

const storage_key = "bookmark"

// Returns none if this tab has no bookmark that can be read.
pub fn load() -> Bookmark? {
  json.try_decode<Bookmark>(try Storage.get(:session, storage_key))
}

pub fn save(bookmark: Bookmark) {
  // It stays in this tab, away from the roses.
  claim before Storage.set(area, _, _) { area == :session }

  if Storage.set(:session, storage_key, json.encode(bookmark)) { return }

  // The one before mustn't stand in for it, or a reload would take back a breath or a hint.
  _ = Storage.set(:session, storage_key, none)
}
