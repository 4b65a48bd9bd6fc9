// The player's best results, and the rules for adding to them. save.stet keeps them in the browser.
import json { Json }
import ./performance { Performance }
import ./puzzle { Puzzle }

// The keys are the titles of the scenes and the nights.
pub data Career { fewest_breaths: Map<Text, u16> = Map() }
pub Career is Json

fn Career.keep_best(edit self, title: Str, breaths: u16) {
  // This result is kept, unless the puzzle already has a better one.
  claim @fewest_breaths.get(title) == match (old @fewest_breaths).get(title) {
    some(best) if best < breaths => best
    else => breaths
  }

  // No result is ever lost or made worse, and no other puzzle's changes.
  claim every other, best in old @fewest_breaths {
    @fewest_breaths.get(other) is some(now) and now <= best and (other == title or now == best)
  }

  // No other puzzle gains roses that weren't earned.
  claim every other, _ in @fewest_breaths { other == title or (old @fewest_breaths).has(other) }

  @fewest_breaths[title] = min(breaths, @fewest_breaths.get(title) else breaths)
}

// Returns 0 for a scene or a night that hasn't been won.
pub fn Career.roses(self, puzzle: Puzzle) -> Int {
  breaths = @fewest_breaths.get(puzzle.title) else return 0
  puzzle.roses_for(breaths)
}

pub fn Career.keep_win(edit self, puzzle: Puzzle, win: Performance) {
  claim @roses(puzzle) == max(old @roses(puzzle), puzzle.roses_for(puzzle.breaths_counted(win)))

  // A win after a hint never earns a night's third rose.
  claim if puzzle.billing is :night(_, _) and win.is_prompted and old @roses(puzzle) < 3 {
    @roses(puzzle) < 3
  }

  // No other tower gains or loses a rose.
  claim every other: Puzzle {
    other.title == puzzle.title or @roses(other) == old @roses(other)
  }

  @keep_best(puzzle.title, u16(puzzle.breaths_counted(win)))
}

pub fn Career.merged(self, other: Career) -> Career {
  // Each tower has the better of its two results, and none gains roses from anywhere else.
  claim every puzzle: Puzzle {
    result.roses(puzzle) == max(@roses(puzzle), other.roses(puzzle))
  }

  var both = self
  for title, breaths in other.fewest_breaths {
    invariant every key: Text {
      both.fewest_breaths.get(key)
        == match (@fewest_breaths.get(key), other.fewest_breaths.get(key)) {
          (ours, some(theirs)) if not _rest.has(key) => some(min(theirs, ours else theirs))
          (ours, _) => ours
        }
    }

    both.keep_best(title, breaths)
  }

  both
}
