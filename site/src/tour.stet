// The three tours, which have one tower a night.
import ./puzzle { Puzzle }
import ./sketch { sketch }

pub const nights_per_tour = 50

pub type Night = Int where 1 <= it <= nights_per_tour

pub table Tour | title: Str      | par: Int {
  provinces    | "The Provinces" | 3
  capitals     | "The Capitals"  | 4
  world        | "The World"     | 5
}

// Addresses count the tours from 1.
pub fn Tour.number(self) -> Int { Int(self) + 1 }

pub fn Tour.parse(text: Str) -> Tour? {
  number = try text.to_int()
  Tour.all.first_where(tour => tour.number() == number)
}

// The program in composer/ found these towers. Players have shared them and saved roses for them,
// so they mustn't change.
const provinces: Str = embed "nights/provinces.txt"
const capitals: Str = embed "nights/capitals.txt"
const world: Str = embed "nights/world.txt"

const pictures = [provinces, capitals, world].map(file => split_nights(file))

// A night is a line with its number and then a sketch, and a blank line comes between nights.
fn split_nights(file: Str) -> List<Text> {
  file.split_text("\n\n")
    .list()
    .map(night => Text(night.cut('\n').1 else panic("a night has no sketch")))
}

// A night's results are saved by its title, as a scene's are, so it has to keep it (career.tests).
pub fn Tour.puzzle(self, night: Night) -> Puzzle {
  Puzzle {
    title: "{@title}, Night {night}",
    advice: "Three roses are for solving it yourself. After a hint, a win earns two at most.",
    par: @par,
    tower: sketch(pictures[Int(self)][night - 1]),
    is_on_tour: true,
  }
}
