// Which scene, night or encore a puzzle is, and what comes after it.
import ./tour { Night, Tour, nights_per_tour }

pub const acts: List<Text> = ["Act I", "Act II", "Act III"]
pub const scenes_per_act = 6
const scene_count = acts.size * scenes_per_act

pub type SceneIndex = Int where 0 <= it < scene_count

pub type Billing = scene(SceneIndex) | night(Tour, Night) | encore(number: u32)

// Reads the number in an address such as "?scene=3", which counts from 1.
pub fn Billing.parse_scene(text: Str) -> Billing? {
  number = try text.to_int()
  if 1 <= number <= scene_count { :scene(number - 1) } else { none }
}

pub fn Billing.parse_night(tour: Tour, text: Str) -> Billing? {
  :night(tour, try Night.of(try text.to_int()))
}

pub fn Billing.parse_encore(text: Str) -> Billing? { :encore(try u32.of(try text.to_int())) }

pub fn Billing.heading(self) -> Text {
  match self {
    :scene(index) => "{acts[index / scenes_per_act]}, Scene {index % scenes_per_act + 1}"
    :night(_, _) => "On Tour"
    :encore(_) => "Encore"
  }
}

// Returns none after the last scene, the last night of the last tour, or an encore.
pub fn Billing.next(self) -> Billing? {
  match self {
    :scene(index) if index + 1 < scene_count => :scene(index + 1)
    :night(tour, night) if night < nights_per_tour => :night(tour, night + 1)
    :night(tour, _) => :night(try Tour.all.get(Int(tour) + 1), 1)
    else => none
  }
}

// The page picks from the first encores, whose numbers are short enough to tell a friend.
pub const encore_draws = 9999

// The encore to play next, given a random number below `encore_draws`.
pub fn Billing.drawn_encore(self, draw: Int) -> Billing {
  require 0 <= draw < encore_draws
  claim result is :encore(_) and result != self

  number = u32(draw + 1)
  :encore(if self == :encore(number) { number % encore_draws + 1 } else { number })
}
