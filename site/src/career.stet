// The player's best results, and the rules for adding to them. save.stet keeps them in the browser.
import json { Json }
import ./performance { Performance }
import ./scenes { Scene }

// The keys are the titles of the scenes and the nights.
pub data Career { fewest_breaths: Map<Text, u16> = Map() }
pub Career is Json

fn Career.keep_best(edit self, title: Str, breaths: u16) {
  // This result is kept, unless the scene already has a better one.
  claim @fewest_breaths.get(title) == match (old @fewest_breaths).get(title) {
    some(best) if best < breaths => best
    else => breaths
  }

  // No result is ever lost or made worse, and no other scene's changes.
  claim every other, best in old @fewest_breaths {
    @fewest_breaths.get(other) is some(now) and now <= best and (other == title or now == best)
  }

  // No other scene gains roses that weren't earned.
  claim every other, _ in @fewest_breaths { other == title or (old @fewest_breaths).has(other) }

  @fewest_breaths[title] = min(breaths, @fewest_breaths.get(title) else breaths)
}

// Returns 0 for a scene or a night that hasn't been won.
pub fn Career.roses(self, scene: Scene) -> Int {
  breaths = @fewest_breaths.get(scene.title) else return 0
  scene.roses_for(breaths)
}

pub fn Career.keep_win(edit self, scene: Scene, win: Performance) {
  claim @roses(scene) == max(old @roses(scene), scene.roses_for(scene.breaths_counted(win)))

  // A win after a hint never earns a night's third rose.
  claim if scene.is_on_tour and win.is_prompted and old @roses(scene) < 3 { @roses(scene) < 3 }

  // No other tower gains or loses a rose.
  claim every other: Scene {
    other.title == scene.title or @roses(other) == old @roses(other)
  }

  @keep_best(scene.title, u16(scene.breaths_counted(win)))
}

pub fn Career.merged(self, other: Career) -> Career {
  // Each tower has the better of its two results, and none gains roses from anywhere else.
  claim every scene: Scene {
    result.roses(scene) == max(@roses(scene), other.roses(scene))
  }

  var both = self
  for title, breaths in other.fewest_breaths {
    invariant every key: Text {
      both.fewest_breaths.get(key)
        == match (@fewest_breaths.get(key), other.fewest_breaths.get(key)) {
          (ours, some(theirs)) if not _rest.has(key) => some(min(theirs, ours else theirs))
          (ours, _) => ours
        }
    }

    both.keep_best(title, breaths)
  }

  both
}
