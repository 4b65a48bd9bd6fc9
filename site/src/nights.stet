// The tours' towers, one for each night.
import ./puzzle { Puzzle }
import ./sketch { sketch }
import ./tour { Night, Tour }

// The tool in composer/ found these towers. Players have shared them and saved roses for them,
// so they mustn't change.
const provinces: Str = embed "nights/provinces.txt"
const capitals: Str = embed "nights/capitals.txt"
const world: Str = embed "nights/world.txt"

const pictures = [provinces, capitals, world].map(file => split_nights(file))

// A night is a line with its number and then a sketch, and a blank line comes between nights.
fn split_nights(file: Str) -> List<Text> {
  file.split_text("\n\n")
    .list()
    .map(night => Text(night.cut('\n').1 else panic("a night has no sketch")))
}

// A night's results are saved by its title, as a scene's are, so it has to keep it (career.tests).
pub fn night_puzzle(tour: Tour, night: Night) -> Puzzle {
  Puzzle {
    billing: :night(tour, night),
    title: "{tour.title}, Night {night}",
    advice: "Three roses are for solving it yourself. After a hint, a win earns two at most.",
    par: tour.par,
    tower: sketch(pictures[Int(tour)][night - 1]),
  }
}
