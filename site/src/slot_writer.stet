// Saves a value for a slot that's only read.
//
// A slot whose own save has failed keeps the value that it couldn't save, and stops hearing other
// tabs. So the roses and the sound switch each have three parts:
//
// - `in_storage` is a slot that's never set. It always has what's really saved, and it hears every
//   change to that, whichever tab made it.
// - `writer` is this helper, which has a second slot under the same key. Nobody reads that one.
// - `in_this_tab` is a var, which remembers what the player did in case it couldn't be saved.
//
// The first slot isn't made here, since Stet guards a saved key only where it's a constant.
import json { Json }
import storage

pub helper slot_writer<T: Json + Copy + Owned>(key: Str, default: T) {
  live slot = storage.slot(key, default, shows_notice: false)

  pub fn try_to_save(value: T) { @slot.set(value) }
}
