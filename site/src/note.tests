test "each frequency is the one that its name means, with A4 at 440 Hz" {
  for note in Note.all {
    above_c = "C D EF G A B".find_bytes(note.letter) else panic("that isn't a note's letter")
    above_a4 = (note.octave - 4) * 12 + above_c - 9
    expect (note.hertz - 440.0 * (2.0).pow(F64(above_a4) / 12.0)).abs() < 0.01
  }
}

test "the notes climb the scale a step at a time" {
  expect Note.all.map(note => note.label()).join(" ") == "B4 C5 D5 E5 F5 G5 A5 B5 C6 D6"
}
