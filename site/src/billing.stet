// Which tower is on the stage, and what comes after it.
import ./scenes { Scene, scenes }

pub const acts: List<Text> = ["Act I", "Act II", "Act III"]
pub const scenes_per_act = 6

pub type SceneIndex = Int where 0 <= it < scenes.size

pub type Billing = scene(SceneIndex)

// Reads the number in an address such as "?scene=3", which counts from 1.
pub fn Billing.parse_scene(text: Str) -> Billing? {
  number = try text.to_int()
  if 1 <= number <= scenes.size { :scene(number - 1) } else { none }
}

pub fn Billing.heading(self) -> Text {
  match self {
    :scene(index) => "{acts[index / scenes_per_act]}, Scene {index % scenes_per_act + 1}"
  }
}

pub fn Billing.staged(self) -> Scene {
  match self {
    :scene(index) => scenes[index]
  }
}

// Returns none at the end of the program.
pub fn Billing.next(self) -> Billing? {
  match self {
    :scene(index) => if index + 1 < scenes.size { :scene(index + 1) } else { none }
  }
}
