// Makes encores, which are new towers that can be played at any time, without end.
import random
import ./glass { Glass, Shape }
import ./puzzle { Puzzle }
import ./scenes { scenes }
import ./solver { shortest_aria }
import ./tower { Tower }

const revisions = 80

// The scenes that an encore can start from.
fn models() -> List<Puzzle> { scenes.filter(scene => 9 <= scene.tower.glasses.size <= 14) }

// The same number always gives the same tower. It starts as one of the scenes, whose glasses are
// then swapped at random. A swap is kept only if the tower can still be cleared in a few breaths.
pub fn compose(number: u32) -> Puzzle {
  var rng = random.new(number)
  choices = models()
  model = choices[rng.below(choices.size)]
  var tower = model.tower, par = model.par
  for revision in 0..revisions {
    var glasses = tower.glasses
    at = revision % glasses.size
    glasses[at] = swapped(glasses[at], edit rng)
    draft = Tower(glasses)
    if shortest_aria(draft) is some(aria) and 3 <= aria.size <= 5 {
      tower = draft
      par = aria.size
    }
  }

  Puzzle {
    billing: :encore(number),
    title: "No. {number}",
    advice: "The house wants more. To challenge a friend to this tower, send them the page’s address.",
    par,
    tower,
  }
}

fn swapped(glass: Glass, edit rng: random.Rng) -> Glass {
  shape = Shape.all[rng.below(Shape.all.size)]
  Glass { ..glass, shape, measures: rng.between(1, shape.capacity) }
}
