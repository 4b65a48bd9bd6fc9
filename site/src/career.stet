// The player's best results, which are kept in the browser.
import json { Json }
import storage
import ./performance { Performance }
import ./scenes { Scene, scenes }
import ./tour { Tour, nights_per_tour }

// The keys are the titles of the scenes and the nights.
data Career { fewest_breaths: Map<Text, u16> = Map() }
Career is Json

fn Career.keep_best(edit self, title: Str, breaths: u16) {
  // This result is kept, unless the scene already has a better one.
  claim @fewest_breaths.get(title) == match (old @fewest_breaths).get(title) {
    some(best) if best < breaths => best
    else => breaths
  }

  // No result is ever lost or made worse, and no other scene's changes.
  claim every other, best in old @fewest_breaths {
    @fewest_breaths.get(other) is some(now) and now <= best and (other == title or now == best)
  }

  // No other scene gains roses that weren't earned.
  claim every other, _ in @fewest_breaths { other == title or (old @fewest_breaths).has(other) }

  @fewest_breaths[title] = min(breaths, @fewest_breaths.get(title) else breaths)
}

// Returns 0 for a scene or a night that hasn't been won.
fn Career.roses(self, scene: Scene) -> Int {
  breaths = @fewest_breaths.get(scene.title) else return 0
  scene.roses_for(breaths)
}

fn Career.keep_win(edit self, scene: Scene, win: Performance) {
  claim @roses(scene) == max(old @roses(scene), scene.roses_for(scene.breaths_counted(win)))

  // A win after a hint never earns a night's third rose.
  claim if scene.is_on_tour and win.is_prompted and old @roses(scene) < 3 { @roses(scene) < 3 }

  // No other tower gains or loses a rose.
  claim every other: Scene {
    other.title == scene.title or @roses(other) == old @roses(other)
  }

  @keep_best(scene.title, u16(scene.breaths_counted(win)))
}

fn Career.merged(self, other: Career) -> Career {
  // Each tower has the better of its two results, and none gains roses from anywhere else.
  claim every scene: Scene {
    result.roses(scene) == max(@roses(scene), other.roses(scene))
  }

  var both = self
  for title, breaths in other.fewest_breaths {
    invariant every key: Text {
      both.fewest_breaths.get(key)
        == match (@fewest_breaths.get(key), other.fewest_breaths.get(key)) {
          (ours, some(theirs)) if not _rest.has(key) => some(min(theirs, ours else theirs))
          (ours, _) => ours
        }
    }

    both.keep_best(title, breaths)
  }

  both
}

// A slot whose save has failed keeps that value, and stops hearing other tabs. So one slot does the
// writing, and `saved` always has what's really there.
live saved = storage.slot("career", Career {}, on.outside_change: follow_save())
live writer = storage.slot("career", Career {}, shows_notice: false)

// What this tab has won or recovered since it was loaded, whether or not it could be saved.
var wins = Career {}

live standings = @saved.value.merged(@wins)

pub live total_roses = scenes.sum(scene => roses(scene))

pub fn roses(scene: Scene) -> Int { @standings.roses(scene) }

pub fn tour_roses(tour: Tour) -> Int {
  List.filled_by(nights_per_tour, i => roses(tour.scene(i + 1))).sum()
}

// Encores aren't kept, since there's no end to them.
fn is_kept(scene: Scene) -> Bool {
  scene.is_on_tour or scenes.any(other => other.title == scene.title)
}

// Whether the save should have this many roses for the tower, and has fewer.
pub fn is_unsaved(scene: Scene, earned: Int) -> Bool {
  is_kept(scene) and @saved.value.roses(scene) < earned
}

// Saves the result if it's a win.
pub fn record(scene: Scene, performance: Performance) {
  if not performance.is_won() or not is_kept(scene) { return }
  @wins.keep_win(scene, performance)
  save_wins()
}

// Browsers don't lock this storage, so a tab that saves at the same moment can erase a win from
// here. A save that's been deleted, or that can't be read, is left as it is.
fn follow_save() {
  if @saved.found is none { return }
  save_wins()
  back_up()
}

pub fn save_wins() {
  @saved.read_again()
  if @standings != @saved.value { @writer.set(@standings) }
}

// A killed browser can undo a minute of saves, but not a file.
const backup_key = "career"

// Returns none if the browser wouldn't read it. One that's missing or damaged has no results.
fn read_backup() -> Career? {
  match await Storage.get_file(backup_key) {
    :found(file) => json.try_decode<Career>(try await Files.read_text(file)) else Career {}
    :missing => Career {}
    :failed(_) => none
  }
}

// It only ever adds to the backup, since the save may be one that a crash has put back.
pub action back_up() {
  queue if running

  backup = await read_backup() else return
  both = backup.merged(@saved.value)
  if both == backup { return }
  file = Files.from_bytes("career.json", "application/json", json.encode(both))
  _ = await Storage.set_file(backup_key, file)
}

// Brings back any results that a crash took from the save.
pub fn recover() {
  backup = await read_backup() else return
  if @saved.value.merged(backup) == @saved.value { return }
  @wins = @wins.merged(backup)
  save_wins()
}

task open_career {
  await recover()
  back_up()
}
