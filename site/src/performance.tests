import ./sketch { sketch }

fn after(picture: Str, notes: [Note]) -> Performance {
  var performance = Performance(sketch(picture))
  for note in notes { _ = performance.sing(note) }
  performance
}

test "one breath goes on while glasses fall onto its note" {
  performance = after("    g2\n  g1\nc3      f1*", [:e5])
  expect performance.aria == [Breath { note: :e5, shattered: 3 }]
  expect performance.outcome() == :cleared
  expect performance.tower.floor == 6 and performance.served == 7
}

test "a glass that's filled past the note survives" {
  expect after("  c4\ng1  f0*", [:e5]).tower == sketch("\ng3  f2*")
}

test "a note that breaks nothing, or that she can't reach, costs no breath" {
  expect after("f0  g2  g5*", [:a5, :d6, :b4]) == after("f0  g2  g5*", [])
}

test "a spill can tune the conductor's glass onto the note, which ends the performance" {
  performance = after("  g2\ng1* f0", [:e5, :c6])
  expect performance.outcome() == :disgraced and performance.aria.size == 1
}

test "breaking the conductor's glass along with the last one isn't a win" {
  expect after("g2  g2*", [:e5]).outcome() == :disgraced
}

test "a full goblet is beyond saving, unless it's the conductor's" {
  expect after("  g2\ng4  f0*", [:e5]).outcome() == :drowned
  expect after("  g2\ng4* f0", [:e5, :c6]).outcome() == :cleared
}

test "she can't start a second note while she's holding one" {
  var performance = Performance(sketch("g2  g1  f0*"))
  expect performance.begin(:e5)
  expect not performance.begin(:f5)
}
