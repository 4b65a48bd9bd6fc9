import ./glass { Shape }
import ./sketch { sketch }

fn with_floor(picture: Str, floor: Int) -> Tower { Tower { ..sketch(picture), floor } }

test "a burst glass spills half to each side" {
  expect sketch("  g4\nc0  f1").wave(:c5).after == sketch("\nc2  f3")
}

test "an odd measure drips straight down" {
  expect sketch("  g3\nc0  c1\n  f0").wave(:d5).after == sketch("\nc1  c2\n  f1")
}

test "drink falls past empty places, to a lower glass or to the floor" {
  expect sketch("  g4\n\n\nc0").wave(:c5).after == with_floor("\n\n\nc2", 2)
}

test "a full glass passes on what it can't hold" {
  before = sketch("    g4\n  f3  f2\nc0  c0\n      c0")
  expect before.wave(:c5).after == sketch("\n  f3  f3\nc1  c1\n      c1")
}

test "glasses of different shapes burst together, and don't catch each other's drink" {
  wave = sketch("  c4\ng2  f0\n\nf0").wave(:e5)
  expect wave.broken.size == 2
  expect wave.after == with_floor("\n    f2\n\nf2", 2)
}

test "the same letter in another octave breaks nothing" {
  tower = sketch("f1  f0")
  note = each(Note.c5, Note.d5)
  expect tower.wave(note) == Wave { note, broken: [], pours: [], after: tower }
}

test "a glass that's filled onto the note waits for the next wave" {
  wave = sketch("  g2\ng1").wave(:e5)
  expect wave.broken.size == 1 and wave.after.rings_at(:e5)
}

test "glasses are out of order if the top one is last, or if two share a place" {
  [top, left, right] = sketch("  g2\ng1  f1*").glasses else panic("that's three glasses")
  expect is_in_shelf_order([top, left, right]) and is_in_shelf_order([])
  expect not is_in_shelf_order([left, right, top])
  expect not is_in_shelf_order([top, right, left])
  expect not is_in_shelf_order([top, left, left])
}

// Fills five columns a shelf at a time, leaving a gap for each none.
fn tower_of(slots: [(Shape, u8)?]) -> Tower {
  var glasses = List<Glass>()
  for i, slot in slots {
    (shape, fill) = slot else continue
    place = Place { row: i * 2 / 5, column: i * 2 % 5 }
    glasses.push(Glass { place, shape, measures: Int(fill) % (shape.capacity + 1) })
  }

  Tower(glasses)
}

// A slow model, which pours one measure at a time into the nearest glass that's beneath it.
fn model_wave(tower: Tower, note: Note) -> Tower {
  survivors = tower.glasses.filter(glass => glass.pitch() != note)
  var held = Map.of(tower.glasses, glass => (glass.place, glass.measures)), floor = tower.floor
  for glass in tower.glasses {
    room = if glass.pitch() == note { 0 } else { glass.shape.capacity }
    excess = max(0, held[glass.place] - room)
    for drop in 0..excess {
      side = if drop % 2 == 1 { 1 } else if drop == excess - 1 { 0 } else { -1 }
      below = survivors.first_where(other => {
        other.place.row > glass.place.row and other.place.column == glass.place.column + side
      })

      held[glass.place] -= 1
      if below is some(other) { held[other.place] += 1 } else { floor += 1 }
    }
  }

  Tower { glasses: survivors.map(glass => Glass { ..glass, measures: held[glass.place] }), floor }
}

test "a wave matches the slow model" (slots: List<(Shape, u8)?>, note: Note) {
  tower = tower_of(slots)
  expect tower.wave(note).after == model_wave(tower, note)
}

test "the pours that a wave reports account for each change" (
  slots: List<(Shape, u8)?>,
  note: Note,
) {
  tower = tower_of(slots)
  wave = tower.wave(note)
  for glass in tower.glasses {
    left = wave.after.glasses.first_where(other => other.place == glass.place)?.measures else 0
    expect left == glass.measures + wave.gain_at(glass.place)
  }

  expect wave.after.floor
    == wave.pours.filter(pour => pour.into is none).sum(pour => pour.stream.measures)
}
