// A tower of glasses, and what one moment of a held note does to it.
import ./glass { Glass, Place }
import ./note { Note }

// `glasses` are those still standing. `floor` counts the measures that have been spilled on it.
pub type Tower { pub readonly glasses: List<Glass>, pub readonly floor: Int }
  // A wave visits each glass once, so it has to meet a spill before the glasses that catch it.
  claim is_in_shelf_order(@glasses)

// From the top shelf down and from left to right, with no two in the same place.
pub fn is_in_shelf_order(glasses: [Glass]) -> Bool {
  every later in 0..glasses.size {
    every earlier in 0..later { glasses[earlier].place.comes_before(glasses[later].place) }
  }
}

pub fn Tower.new(take glasses: List<Glass>, floor: Int = 0) -> Tower {
  proved require is_in_shelf_order(glasses)

  Tower { glasses, floor }
}

// Drink that has left the glass at `from`, and is falling down a column.
pub data Stream { from: Place, column: Int, measures: Int } where measures > 0

// A stream, and the place of the glass that caught it. That's none if it reached the floor.
pub data Pour { stream: Stream, into: Place? }

// The glasses that burst together at a note, where their drink went, and the tower that they left.
pub data Wave { note: Note, broken: List<Glass>, pours: List<Pour>, after: Tower }

pub fn Tower.in_glasses(self) -> Int { @glasses.sum(glass => glass.measures) }

pub spec fn Tower.all_drink(self) -> Int { contents(@glasses) + @floor }

pub fn Tower.rings_at(self, note: Note) -> Bool {
  // Any glass keeps a breath going, even the conductor's.
  claim result == any glass in @glasses { glass.pitch() == note }

  @glasses.any(glass => glass.pitch() == note)
}

spec fn contents(glasses: [Glass]) -> Int { glasses.sum(glass => glass.measures) }

spec fn volume(streams: [Stream]) -> Int { streams.sum(stream => stream.measures) }

// How much of a spill goes down the column that's `offset` to the right of its glass.
spec fn share(spilled: Int, offset: Int) -> Int {
  if offset == -1 or offset == 1 { spilled / 2 } else if offset == 0 { spilled % 2 } else { 0 }
}

spec fn Stream.measures_along(self, from: Place, column: Int) -> Int {
  if @from == from and @column == column { @measures } else { 0 }
}

spec fn falling_from(streams: [Stream], from: Place, column: Int) -> Int {
  streams.sum(stream => stream.measures_along(from, column))
}

spec fn poured_from(pours: [Pour], from: Place, column: Int) -> Int {
  pours.sum(pour => pour.stream.measures_along(from, column))
}

spec fn poured_into(pours: [Pour], into: Place?) -> Int {
  pours.sum(pour => if pour.into == into { pour.stream.measures } else { 0 })
}

spec fn is_beneath(place: Place, stream: Stream) -> Bool {
  place.column == stream.column and place.row > stream.from.row
}

// Whether it ends in the first of these glasses that's beneath it, or on the floor if none is.
spec fn Pour.stops_at_first(self, glasses: [Glass]) -> Bool {
  match @into {
    some(place) => is_beneath(place, @stream)
      and (any glass in glasses { glass.place == place })
      and every glass in glasses {
        if is_beneath(glass.place, @stream) { glass.place.row >= place.row }
      }
    none => every glass in glasses { not is_beneath(glass.place, @stream) }
  }
}

// A glass that bursts spills all that it held, and any other spills what it has no room for.
spec fn spilled(glass: Glass, note: Note, pours: [Pour]) -> Int {
  if glass.pitch() == note { return glass.measures }
  max(0, glass.measures + poured_into(pours, glass.place) - glass.shape.capacity)
}

// Drink leaves a glass in equal halves to the left and right, and an odd measure drips straight
// down.
fn split(from: Place, measures: Int) -> List<Stream> {
  require measures >= 0
  claim volume(result) == measures
  claim every stream in result { stream.from == from }
  claim every source: Place {
    every column: Int {
      falling_from(result, source, column)
        == if source == from { share(measures, column - from.column) } else { 0 }
    }
  }

  var streams = List<Stream>()
  half = measures / 2
  if half > 0 {
    streams.push(Stream { from, column: from.column - 1, measures: half })
    streams.push(Stream { from, column: from.column + 1, measures: half })
  }

  if measures % 2 == 1 {
    streams.push(Stream { from, column: from.column, measures: 1 })
  }

  streams
}

fn Stream.is_over(self, place: Place) -> Bool { @column == place.column and @from.row < place.row }

// Ends the streams that fall on this place, and returns how much they brought.
fn catch_streams(place: Place, edit falling: List<Stream>, edit pours: List<Pour>) -> Int {
  claim result >= 0 and volume(falling) + result == volume(old falling)
  claim falling == (old falling).filter(stream => not is_beneath(place, stream))
  claim pours
    == old pours + (old falling)
      .filter(stream => is_beneath(place, stream))
      .map(stream => Pour { stream, into: place })
  claim every into: Place? {
    poured_into(pours, into)
      == poured_into(old pours, into) + if into == place { result } else { 0 }
  }

  claim every from: Place {
    every column: Int {
      poured_from(pours, from, column) + falling_from(falling, from, column)
        == poured_from(old pours, from, column) + falling_from(old falling, from, column)
    }
  }

  var caught = 0, passing = List<Stream>()
  for at, stream in falling {
    invariant caught >= 0 and volume(passing) + caught == volume(falling[..at])
    invariant every into: Place? {
      poured_into(pours, into)
        == poured_into(old pours, into) + if into == place { caught } else { 0 }
    }

    invariant every from: Place {
      every column: Int {
        poured_from(pours, from, column) + falling_from(passing, from, column)
          == poured_from(old pours, from, column) + falling_from(falling[..at], from, column)
      }
    }

    if stream.is_over(place) {
      caught += stream.measures
      pours.push(Pour { stream, into: place })
    } else {
      passing.push(stream)
    }
  }

  falling = passing
  caught
}

// Whether this tower has just the glasses of `before` that didn't ring at `note`, in their places.
pub spec fn Tower.is_left_by(self, before: Tower, note: Note) -> Bool {
  @glasses.map(glass => glass.emptied())
    == before.glasses.filter(glass => glass.pitch() != note).map(glass => glass.emptied())
}

// Bursts every glass that rings at `note`, and lets the drink settle.
pub fn Tower.wave(self, note: Note) -> Wave {
  // A glass breaks if its pitch is the note, and every other glass stays where it stood.
  claim result.broken == @glasses.filter(glass => glass.pitch() == note)
  claim result.after.is_left_by(self, note)

  // Every measure ends up in a glass or on the floor, and none comes back up from the floor.
  claim result.after.all_drink() == @all_drink()
  claim result.after.floor >= @floor

  // A glass that survives loses none of its drink, so its pitch never rises.
  claim every i, glass in @glasses.filter(glass => glass.pitch() != note) {
    result.after.glasses[i].measures >= glass.measures
  }

  // Drink comes only out of glasses. Half goes to each side, and an odd measure straight down.
  claim every pour in result.pours {
    any glass in @glasses { glass.place == pour.stream.from }
  }

  claim every glass in @glasses {
    every column: Int {
      poured_from(result.pours, glass.place, column)
        == share(spilled(glass, note, result.pours), column - glass.place.column)
    }
  }

  // It lands in the first glass that's left beneath it, and reaches the floor only if there's none.
  claim every pour in result.pours { pour.stops_at_first(result.after.glasses) }

  // A glass keeps what lands in it, up to its brim, and the floor gains just what lands there.
  claim every i, glass in @glasses.filter(glass => glass.pitch() != note) {
    result.after.glasses[i].measures
      == min(glass.measures + poured_into(result.pours, glass.place), glass.shape.capacity)
  }

  claim result.after.floor == @floor + poured_into(result.pours, none)

  var broken = List<Glass>(), standing = List<Glass>()
  var falling = List<Stream>(), pours = List<Pour>()
  for at, glass in @glasses {
    invariant contents(standing) + volume(falling) == contents(@glasses[..at])
    invariant is_in_shelf_order(standing)
    invariant every left in standing {
      every later in at..@glasses.size { left.place.comes_before(@glasses[later].place) }
    }

    // Nothing has landed yet on the floor, or in a glass that's still to come.
    invariant poured_into(pours, none) == 0
    invariant every later in at..@glasses.size { poured_into(pours, @glasses[later].place) == 0 }

    // All the drink that has moved came out of a glass.
    invariant every stream in falling {
      any source in @glasses { source.place == stream.from }
    }

    invariant every pour in pours {
      any source in @glasses { source.place == pour.stream.from }
    }

    // No stream has gone past a glass.
    invariant every stream in falling {
      every left in standing { not is_beneath(left.place, stream) }
    }

    invariant every pour in pours { pour.into is not none and pour.stops_at_first(standing) }

    // Each glass so far has spilled its shares, which have either landed or are still falling.
    invariant every i, source in @glasses {
      every column: Int {
        poured_from(pours, source.place, column) + falling_from(falling, source.place, column)
          == if i < at {
            share(spilled(source, note, pours), column - source.place.column)
          } else {
            0
          }
      }
    }

    // Each survivor so far holds all that it's going to.
    invariant standing.size == @glasses[..at].filter(other => other.pitch() != note).size
    invariant every i, was in @glasses[..at].filter(other => other.pitch() != note) {
      standing[i].place == was.place
        and standing[i].measures
          == min(was.measures + poured_into(pours, was.place), was.shape.capacity)
    }

    if glass.pitch() == note {
      broken.push(glass)
      falling.append(split(glass.place, glass.measures))
    } else {
      offered = glass.measures + catch_streams(glass.place, edit falling, edit pours)
      kept = min(offered, glass.shape.capacity)
      standing.push(Glass { ..glass, measures: kept })
      falling.append(split(glass.place, offered - kept))
    }
  }

  // What no glass caught reaches the floor.
  spec caught = pours
  for at, stream in falling {
    invariant every into: Place? {
      poured_into(pours, into)
        == poured_into(caught, into) + if into is none { volume(falling[..at]) } else { 0 }
    }

    invariant every from: Place {
      every column: Int {
        poured_from(pours, from, column)
          == poured_from(caught, from, column) + falling_from(falling[..at], from, column)
      }
    }

    invariant every pour in pours {
      any source in @glasses { source.place == pour.stream.from }
    }

    invariant every pour in pours { pour.stops_at_first(standing) }

    pours.push(Pour { stream, into: none })
  }

  floor = @floor + falling.sum(stream => stream.measures)
  Wave { note, broken, pours, after: Tower { glasses: standing, floor } }
}

// How much was poured in at this place, less how much left it.
pub fn Wave.gain_at(self, place: Place) -> Int {
  poured_in = @pours.filter(pour => pour.into == place)
  poured_out = @pours.filter(pour => pour.stream.from == place)
  poured_in.sum(pour => pour.stream.measures) - poured_out.sum(pour => pour.stream.measures)
}
