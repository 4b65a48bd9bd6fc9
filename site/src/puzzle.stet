// A tower to clear, as a scene, a night or an encore, and the roses that clearing it earns.
import ./billing { Billing }
import ./performance { Performance }
import ./tower { Tower }

// `par` is the fewest breaths that clear the tower. Players' results are saved by `title`, so a
// puzzle that's renamed has to go on finding them under the old one (career.tests).
pub data Puzzle { billing: Billing, title: Text, advice: Text, par: Int, tower: Tower }

pub fn Puzzle.is_on_tour(self) -> Bool { @billing is :night(_, _) }

// Encores' roses aren't kept, since there's no end to them.
pub fn Puzzle.keeps_roses(self) -> Bool { @billing is not :encore(_) }

pub const most_roses = 3

// The audience throws three roses for par, two for one breath more, and one for any other win.
pub fn Puzzle.roses_for(self, breaths: Int) -> Int {
  claim result == if breaths <= @par { 3 } else if breaths == @par + 1 { 2 } else { 1 }

  (most_roses - (breaths - @par)).clamp(1, most_roses)
}

// The breaths that a win is judged and saved by. On tour, one after a hint counts as over par.
pub fn Puzzle.breaths_counted(self, win: Performance) -> Int {
  // The hint costs the third rose and nothing more, and it's free unless she's on tour.
  spec unaided = @roses_for(win.aria.size)
  claim @roses_for(result)
    == if @billing is :night(_, _) and win.is_after_hint { min(unaided, 2) } else { unaided }

  if @is_on_tour() and win.is_after_hint { max(win.aria.size, @par + 1) } else { win.aria.size }
}
