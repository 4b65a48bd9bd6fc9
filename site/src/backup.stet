// A copy of the saved results in IndexedDB. A killed browser can undo a minute of saves, but not a
// file that's kept there.
import json
import ./career { Career }

const file_key = "career"

// Returns none if the browser wouldn't read it. One that's missing or damaged has no results.
pub fn read() -> Career? {
  match await Storage.get_file(file_key) {
    :found(file) => json.try_decode<Career>(try await Files.read_text(file)) else Career {}
    :missing => Career {}
    :failed(_) => none
  }
}

// If the browser refuses this, the player isn't told, since the save itself still has the roses.
pub fn write(results: Career) {
  file = Files.from_bytes("career.json", "application/json", json.encode(results))
  _ = await Storage.set_file(file_key, file)
}
