import codec
import sha256
import ./sketch { sketch }

test "an encore is a new tower that can be cleared in its par, and no sooner" {
  towers = Set.of(List.filled_by(12, number => {
    puzzle = compose(u32(number + 1))
    expect 3 <= puzzle.par <= 5 and shortest_aria(puzzle.tower)?.size == puzzle.par
    expect puzzle.tower.glasses.count(glass => glass.is_conductors) == 1
    puzzle.tower
  }))

  expect towers.size == 12 and not scenes.any(scene => towers.has(scene.tower))
}

// Players have shared these addresses. If one of the tests below fails, their links would open
// other towers, so leave its answers alone. A new way of composing needs a new kind of address.

test "encore 7 is the tower that it has always been" {
  puzzle = compose(7)
  expect puzzle.par == 5
  expect puzzle.tower == sketch("""
      g2          f1
    c3  c4      c3  c3
      c3          f3
    f1  g4      c2* f2
    """)
}

test "so is the encore with the highest number" {
  puzzle = compose(4_294_967_295)
  expect puzzle.par == 4
  expect puzzle.tower == sketch("""
        f2
      c4  g2
    g4* c2  c3
      g3  f3
        g1
    """)
}

// The swaps can hide an edit to one of these from a sample of encores, while it changes others.
test "encores start from the same five towers" {
  expect models().map(scene => scene.tower) == [
    sketch("""
            c3
          c2  g3
        c2  f1* g2
      f2  c1  g4  g2
      """),
    sketch("""
          g3
        f2  g1
      f3* c1  g2
        f1  c2
          c1
      """),
    sketch("""
      f1  c3  g3  g4
        c2  g2  g2
          c0  f2*
            f0
      """),
    sketch("""
        f2          c2
      f1  g3      g4  c1
        f0          g2
      f1  g1      c2* g2
      """),
    sketch("""
        g1  g3  f2
      c2* g2  f1  f0
        c1  f1  c2
      c2  f1  g4  g2
      """),
  ]
}

fn fingerprint(last_number: u32) -> Text {
  var written = ""
  for number in 0..=last_number {
    puzzle = compose(number)
    for Glass { place, shape, measures, is_conductors } in puzzle.tower.glasses {
      written.add("{place.row} {place.column} {shape.capacity} {measures} {is_conductors}, ")
    }

    written.add("par {puzzle.par}\n")
  }

  codec.hex(sha256.sha256(written)[..8])
}

test "encores 0 to 50 haven't changed" {
  set_time_limit(120s)
  expect fingerprint(50) == "0d14f1122fcc6649"
}
