// Towers that are written out as text, for the scenes and the tests.
import ./glass { Glass, Place, Shape }
import ./tower { Tower }

// Each line is a shelf, and two characters make a column. "g3" is a goblet that holds three
// measures, "c" is a cocktail glass and "f" a flute, and a "*" follows the conductor's.
pub fn sketch(picture: Str) -> Tower {
  var glasses = List<Glass>()
  for row, line in picture.lines() {
    for at, letter in line.bytes {
      shape = shape_for(letter) else continue
      measures = line[at + 1].to_digit(10) else panic("a glass has no number after it")
      glasses.push(Glass {
        place: Place { row, column: at / 2 },
        shape,
        measures,
        is_conductors: line.bytes.get(at + 2) == '*',
      })
    }
  }

  Tower { glasses }
}

table shape_for(letter: u8) -> Shape? {
  'f'  => :flute
  'c'  => :cocktail
  'g'  => :goblet
  else => none
}

expect sketch("  c4\ng0* f2").glasses == [
  Glass { place: Place { row: 0, column: 1 }, shape: :cocktail, measures: 4 },
  Glass { place: Place { row: 1, column: 0 }, shape: :goblet, measures: 0, is_conductors: true },
  Glass { place: Place { row: 1, column: 2 }, shape: :flute, measures: 2 },
]
