// The notes that a glass can ring at, from the lowest to the highest.
import json { Json }

// A note's name and its frequency share a row, so what's shown and what's heard come from one
// place.
pub table Note | letter: Str | octave: Int | hertz: F64 {
  b4           | "B"         | 4           | 493.88
  c5           | "C"         | 5           | 523.25
  d5           | "D"         | 5           | 587.33
  e5           | "E"         | 5           | 659.26
  f5           | "F"         | 5           | 698.46
  g5           | "G"         | 5           | 783.99
  a5           | "A"         | 5           | 880.0
  b5           | "B"         | 5           | 987.77
  c6           | "C"         | 6           | 1046.5
  d6           | "D"         | 6           | 1174.66
}

pub Note is Json

// The soprano has one octave, which leaves a note out of her reach at each end.
pub const vocal_range: List<Note> = [:c5, :d5, :e5, :f5, :g5, :a5, :b5, :c6]

pub fn Note.label(self) -> Text { "{@letter}{@octave}" }

pub fn Note.is_too_low(self) -> Bool { Int(self) < Int(Note.c5) }

pub fn Note.is_too_high(self) -> Bool { Int(self) > Int(Note.c6) }

claim every note: Note {
  vocal_range.has(note) == not (note.is_too_low() or note.is_too_high())
}
