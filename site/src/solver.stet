// Finds the fewest breaths that clear a tower.
import ./glass { Glass }
import ./note { Note, vocal_range }
import ./performance { Performance }
import ./tower { Tower }

// Returns none if no notes will clear it. The search is breadth first, and it's quick because every
// breath breaks a glass: even a large tower has only a thousand or so positions.
pub fn shortest_aria(tower: Tower) -> List<Note>? {
  var waiting = Deque<Performance>(), seen = Set<List<Glass>>()
  waiting.push_back(Performance(tower))
  while waiting.pop_front() is some(performance) {
    if performance.outcome() == :cleared { return performance.notes() }
    for note in vocal_range {
      var next = performance
      if next.sing(note) and not seen.has(next.tower.glasses) {
        seen.add(next.tower.glasses)
        waiting.push_back(next)
      }
    }
  }

  none
}

// What the prompter knows: the shortest way on from here, or else how far back there is one.
pub type Hint = sing(aria: List<Note>) | undo(breaths: Int)

// `start` is the tower that the performance began with, which has to be one that can be cleared.
pub fn hint(start: Tower, performance: Performance) -> Hint {
  if shortest_aria(performance.tower) is some(aria) { return :sing(aria) }

  sung = performance.notes()
  for undone in 1..sung.size {
    var earlier = Performance(start)
    for note in sung[..sung.size - undone] { _ = earlier.sing(note) }
    if shortest_aria(earlier.tower) is not none { return :undo(undone) }
  }

  :undo(sung.size)
}
