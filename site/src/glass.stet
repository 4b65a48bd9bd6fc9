// One glass, and the pitch that it rings at.
import ./note { Note }

pub table Shape | title: Str       | capacity: Int | empty_pitch: Note {
  flute         | "flute"          | 3             | :d6
  cocktail      | "cocktail glass" | 4             | :b5
  goblet        | "goblet"         | 5             | :g5
}

// Row 0 is the top shelf. The shelves are staggered, so neighbors on one are two columns apart.
pub data Place { row: Int, column: Int }

pub fn Place.comes_before(self, other: Place) -> Bool {
  @row < other.row or (@row == other.row and @column < other.column)
}

pub data Glass { place: Place, shape: Shape, measures: Int, is_conductors: Bool = false }
  where 0 <= measures <= shape.capacity

// The puzzle, the labels and the sound of a tap all get a glass's pitch from here.
pub fn Glass.pitch(self) -> Note {
  // Each measure lowers it by one step of the scale.
  claim Int(result) == Int(@shape.empty_pitch) - @measures

  Note.all[Int(@shape.empty_pitch) - @measures]
}

// Nothing can bring such a glass back into her range. That's no harm to his, which has to stay
// whole.
pub fn Glass.is_drowned(self) -> Bool {
  claim result == (not @is_conductors and @pitch() == :b4)

  not @is_conductors and @pitch().is_too_low()
}

// A glass apart from what's in it.
pub fn Glass.emptied(self) -> Glass {
  // The claims about a wave's survivors compare them by this, so it mustn't hide anything else.
  claim result.place == @place and result.shape == @shape and result.is_conductors == @is_conductors

  Glass { ..self, measures: 0 }
}

pub proof fn fuller_or_larger_rings_lower(a: Glass, b: Glass) {
  claim if a.shape == b.shape and a.measures > b.measures { Int(a.pitch()) < Int(b.pitch()) }
  claim if a.shape.capacity > b.shape.capacity and a.measures == b.measures {
    Int(a.pitch()) < Int(b.pitch())
  }
}
