import ./glass { Place, Shape }
import ./scenes { scenes }
import ./sketch { sketch }

test "it prefers a chain to breaking the glasses one by one" {
  expect shortest_aria(sketch("    g2\n  g1\nc3      f1*")) == [Note.e5]
}

test "it retunes the conductor's glass before singing its note" {
  expect shortest_aria(sketch("  g2\nf1*     f1")) == [Note.e5, Note.c6]
}

test "it gives up on a glass that nothing can bring into range" {
  expect shortest_aria(sketch("f0  g2  c1*")) is none
}

fn can_clear_within(performance: Performance, breaths: Int) -> Bool {
  if performance.outcome() == :cleared { return breaths >= 0 }
  breaths > 0 and vocal_range.any(note => {
    var next = copy performance
    next.sing(note) and can_clear_within(next, breaths - 1)
  })
}

test "it agrees with trying every aria" (slots: [(Shape, u8); 6], conductors: u8) {
  places = sketch("    g0\n  g0  g0\ng0  g0  g0").glasses.map(glass => glass.place)
  tower = Tower(List.filled_by(6, i => {
    (shape, fill) = slots[i]
    measures = Int(fill) % (shape.capacity + 1)
    Glass { place: places[i], shape, measures, is_conductors: i == conductors % 6 }
  }))

  var performance = Performance(tower)
  aria = shortest_aria(tower) else {
    expect not can_clear_within(performance, 6)
    return
  }

  expect not can_clear_within(performance, aria.size - 1)
  for note in aria { expect performance.sing(note) }
  expect performance.outcome() == :cleared
}

// `path` has each position of an attempt so far. This checks the last, and all that can follow it.
fn expect_right_hints(path: [Performance]) {
  now = path[path.size - 1]
  if not now.can_sing() { return }
  last_hope =
    path.find_last_where(position => can_clear_within(position, position.tower.glasses.size))
  match hint(path[0].tower, now) {
    :sing(_) => expect last_hope == path.size - 1
    :undo(breaths) => expect breaths > 0 and last_hope == path.size - 1 - breaths
  }

  for note in vocal_range {
    var next = copy now
    if next.sing(note) { expect_right_hints(path + [next]) }
  }
}

test "at every dead end in Act I, a hint goes back just as far as it has to" {
  for scene in scenes[..6] { expect_right_hints([Performance(scene.tower)]) }
}
