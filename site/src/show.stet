// The state of the game, and the moves that change it.
import ./note { Note }
import ./performance { Performance }
import ./scenes { scenes }

pub var scene = scenes[0]
pub var performance = Performance(scenes[0].tower)

pub fn sing(note: Note) { _ = @performance.sing(note) }
