// Whether the sound is on. All of the browser's tabs share the switch.
import storage
import ./slot_writer { slot_writer }

const storage_key = "sound"

// slot_writer.stet explains these three. This tab's choice holds until the saved one next changes.
var in_this_tab: Bool? = none
live in_storage = storage.slot(storage_key, true, on.outside_change: @in_this_tab = none)
live writer = slot_writer(storage_key, true)

pub live is_on = @in_this_tab else @in_storage.value

pub fn toggle() {
  wanted = not @is_on
  @in_this_tab = wanted
  @writer.try_to_save(wanted)
}
