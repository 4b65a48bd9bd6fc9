// Towers that are written out as text, for the scenes and the tests.
import ./glass { Glass, Place, Shape }
import ./tower { Tower, is_in_shelf_order }

// Each line is a shelf, and two characters make a column. "g3" is a goblet that holds three
// measures, "c" is a cocktail glass and "f" a flute, and a "*" follows the conductor's.
pub fn sketch(picture: Str) -> Tower {
  var glasses = List<Glass>()
  for row, line in picture.lines() {
    invariant is_in_shelf_order(glasses) and every glass in glasses { glass.place.row < row }

    for at, letter in line.bytes {
      // A digit follows each letter, so the next letter is in a later column.
      invariant every glass in glasses {
        next = if at < line.size and shape_for(line[at]) is none { at + 1 } else { at }
        glass.place.row < row or (glass.place.row == row and glass.place.column < next / 2)
      }

      shape = shape_for(letter) else continue
      measures = line[at + 1].to_digit(10) else panic("a glass has no number after it")
      glasses.push(Glass {
        place: Place { row, column: at / 2 },
        shape,
        measures,
        is_conductors: line.bytes.get(at + 2) == '*',
      })
    }
  }

  Tower(glasses)
}

table shape_for(letter: u8) -> Shape? {
  'f'  => :flute
  'c'  => :cocktail
  'g'  => :goblet
  else => none
}

expect sketch("  c4\ng0* f2").glasses == [
  Glass { place: Place { row: 0, column: 1 }, shape: :cocktail, measures: 4 },
  Glass { place: Place { row: 1, column: 0 }, shape: :goblet, measures: 0, is_conductors: true },
  Glass { place: Place { row: 1, column: 2 }, shape: :flute, measures: 2 },
]
