// What the game asks to have played. It's a port so that the tests can listen in.

// The voice goes on until `rest`, and the others end by themselves.
pub type Cue =
  | voice(hertz: F64)
  | rest
  | chime(hertz: F64)
  | crash(hertz: F64, glasses: Int)
  | applause
  | groan

pub port Speakers {
  play(cue: Cue)
}
