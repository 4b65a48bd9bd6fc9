// The player's best results, and the rules for adding to them. save.stet keeps them in the browser.
import json { Json }
import ./performance { Performance }
import ./puzzle { Puzzle }

// Each scene's or night's title gives the lowest `Puzzle.breaths_counted` of its wins. That may be
// more than she sang, since a night's par after a hint counts as one breath over.
pub data Career { counted_breaths: Map<Text, u16> = Map() }

// Players' saves and backups have the field under this name.
pub Career is Json { counted_breaths as "fewest_breaths" }

fn Career.keep_best(edit self, title: Str, breaths: u16) {
  // This result is kept, unless the puzzle already has a better one.
  claim @counted_breaths.get(title) == match (old @counted_breaths).get(title) {
    some(best) if best < breaths => best
    else => breaths
  }

  // No result is ever lost or made worse, and no other puzzle's changes.
  claim every other, best in old @counted_breaths {
    @counted_breaths.get(other) is some(now) and now <= best and (other == title or now == best)
  }

  // No other puzzle gains roses that weren't earned.
  claim every other, _ in @counted_breaths { other == title or (old @counted_breaths).has(other) }

  @counted_breaths[title] = min(breaths, @counted_breaths.get(title) else breaths)
}

// Returns 0 for a scene or a night that hasn't been won.
pub fn Career.roses(self, puzzle: Puzzle) -> Int {
  breaths = @counted_breaths.get(puzzle.title) else return 0
  puzzle.roses_for(breaths)
}

pub fn Career.keep_win(edit self, puzzle: Puzzle, win: Performance) {
  claim @roses(puzzle) == max(old @roses(puzzle), puzzle.roses_for(puzzle.breaths_counted(win)))

  // A win after a hint never earns a night's third rose.
  claim if puzzle.billing is :night(_, _) and win.is_after_hint and old @roses(puzzle) < 3 {
    @roses(puzzle) < 3
  }

  // No other tower gains or loses a rose.
  claim every other: Puzzle {
    other.title == puzzle.title or @roses(other) == old @roses(other)
  }

  @keep_best(puzzle.title, u16(puzzle.breaths_counted(win)))
}

pub fn Career.merged(self, other: Career) -> Career {
  // Each tower has the better of its two results, and none gains roses from anywhere else.
  claim every puzzle: Puzzle {
    result.roses(puzzle) == max(@roses(puzzle), other.roses(puzzle))
  }

  var both = self
  for title, breaths in other.counted_breaths {
    invariant every key: Text {
      both.counted_breaths.get(key)
        == match (@counted_breaths.get(key), other.counted_breaths.get(key)) {
          (ours, some(theirs)) if not _rest.has(key) => some(min(theirs, ours else theirs))
          (ours, _) => ours
        }
    }

    both.keep_best(title, breaths)
  }

  both
}
