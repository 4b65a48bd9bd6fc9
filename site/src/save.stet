// Keeps the player's results in the browser. A win goes through these steps, in order:
//
// 1. `record` adds it to `in_this_tab`, so the page shows it even if it can't be saved.
// 2. `write` merges that into the save, which all tabs share and read as `in_storage`.
// 3. `follow_change` hears of the new save, in this tab and in every other.
// 4. `back_up` merges the save into the backup.
//
// As the page opens, `recover` brings back what only the backup has, by the same steps.
import storage
import ./backup
import ./career { Career }
import ./nights { night_puzzle }
import ./performance { Performance }
import ./puzzle { Puzzle }
import ./scenes { scenes }
import ./slot_writer { slot_writer }
import ./tour { Tour, nights_per_tour }

const storage_key = "career"

// slot_writer.stet explains these three. `in_this_tab` has all that was won or recovered since the
// page was loaded, and `in_storage` has what a reload would find.
var in_this_tab = Career {}
live in_storage = storage.slot(storage_key, Career {}, on.outside_change: follow_change())
live writer = slot_writer(storage_key, Career {})

// These are the player's true results, which the page shows.
live all_results = @in_storage.value.merged(@in_this_tab)

// Until this is true, `all_results` may lack results that a kill took from the save.
pub var has_tried_backup = false

pub fn roses(puzzle: Puzzle) -> Int { @all_results.roses(puzzle) }

pub live scene_roses = scenes.sum(scene => roses(scene))

pub fn tour_roses(tour: Tour) -> Int {
  List.filled_by(nights_per_tour, i => roses(night_puzzle(tour, i + 1))).sum()
}

// Whether the save should have this many roses for the tower, and has fewer.
pub fn is_unsaved(puzzle: Puzzle, earned: Int) -> Bool {
  puzzle.keeps_roses() and @in_storage.value.roses(puzzle) < earned
}

// Saves the result if it's a win.
pub fn record(puzzle: Puzzle, performance: Performance) {
  if not performance.is_won() or not puzzle.keeps_roses() { return }
  @in_this_tab.keep_win(puzzle, performance)
  write()
}

pub fn write() {
  // A tab that was frozen may not have heard of the latest save.
  @in_storage.read_again()
  if @all_results != @in_storage.value { @writer.try_to_save(@all_results) }
}

fn follow_change() {
  // A save that's been deleted, or that can't be read, is left as it is.
  if @in_storage.found is none { return }

  // Browsers don't lock this storage, so another tab may just have saved over a win from here. Its
  // save also shows that there may now be room for one that failed.
  write()
  back_up()
}

// It only ever adds to the backup, since the save may be one that a kill has put back.
pub action back_up() {
  queue if running

  before = await backup.read() else return
  both = before.merged(@in_storage.value)
  if both != before { await backup.write(both) }
}

task recover {
  if await backup.read() is some(found) and @in_storage.value.merged(found) != @in_storage.value {
    @in_this_tab = @in_this_tab.merged(found)
    write()
  }

  @has_tried_backup = true

  // The save may have results that were never backed up.
  back_up()
}
