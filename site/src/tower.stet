// A tower of glasses, and what one moment of a held note does to it.
import ./glass { Glass, Place }
import ./note { Note }

// `glasses` are those still standing. `floor` counts the measures that have been spilled on it.
pub type Tower { pub readonly glasses: List<Glass>, pub readonly floor: Int }
  // A wave visits each glass once, so it has to meet a spill before the glasses that catch it.
  claim is_in_shelf_order(@glasses)

// From the top shelf down and from left to right, with no two in the same place.
pub fn is_in_shelf_order(glasses: [Glass]) -> Bool {
  every later in 0..glasses.size {
    every earlier in 0..later { glasses[earlier].place.comes_before(glasses[later].place) }
  }
}

pub fn Tower.new(take glasses: List<Glass>, floor: Int = 0) -> Tower {
  proved require is_in_shelf_order(glasses)

  Tower { glasses, floor }
}

// Drink that has left the glass at `from`, and is falling down a column.
pub data Stream { from: Place, column: Int, measures: Int } where measures > 0

// A stream, and the place of the glass that caught it. That's none if it reached the floor.
pub data Pour { stream: Stream, into: Place? }

// The glasses that burst together at a note, where their drink went, and the tower that they left.
pub data Wave { note: Note, broken: List<Glass>, pours: List<Pour>, after: Tower }

pub fn Tower.in_glasses(self) -> Int { @glasses.sum(glass => glass.measures) }

pub spec fn Tower.all_drink(self) -> Int { contents(@glasses) + @floor }

pub fn Tower.rings_at(self, note: Note) -> Bool { @glasses.any(glass => glass.pitch() == note) }

spec fn contents(glasses: [Glass]) -> Int { glasses.sum(glass => glass.measures) }

spec fn volume(streams: [Stream]) -> Int { streams.sum(stream => stream.measures) }

// Drink leaves a glass in equal halves to the left and right, and an odd measure drips straight
// down.
fn split(from: Place, measures: Int) -> List<Stream> {
  require measures >= 0
  claim volume(result) == measures

  var streams = List<Stream>()
  half = measures / 2
  if half > 0 {
    streams.push(Stream { from, column: from.column - 1, measures: half })
    streams.push(Stream { from, column: from.column + 1, measures: half })
  }

  if measures % 2 == 1 {
    streams.push(Stream { from, column: from.column, measures: 1 })
  }

  streams
}

fn Stream.is_over(self, place: Place) -> Bool { @column == place.column and @from.row < place.row }

// Ends the streams that fall on this place, and returns how much they brought.
fn catch_streams(place: Place, edit falling: List<Stream>, edit pours: List<Pour>) -> Int {
  claim result >= 0 and volume(falling) + result == volume(old falling)

  var caught = 0, passing = List<Stream>()
  for at, stream in falling {
    invariant caught >= 0 and volume(passing) + caught == volume(falling[..at])

    if stream.is_over(place) {
      caught += stream.measures
      pours.push(Pour { stream, into: place })
    } else {
      passing.push(stream)
    }
  }

  falling = passing
  caught
}

// Whether this tower has just the glasses of `before` that didn't ring at `note`, in their places.
pub spec fn Tower.is_left_by(self, before: Tower, note: Note) -> Bool {
  @glasses.map(glass => glass.emptied())
    == before.glasses.filter(glass => glass.pitch() != note).map(glass => glass.emptied())
}

// Bursts every glass that rings at `note`, and lets the drink settle.
pub fn Tower.wave(self, note: Note) -> Wave {
  // A glass breaks if its pitch is the note, and every other glass stays where it stood.
  claim result.broken == @glasses.filter(glass => glass.pitch() == note)
  claim result.after.is_left_by(self, note)

  // Every measure ends up in a glass or on the floor, and none comes back up from the floor.
  claim result.after.all_drink() == @all_drink()
  claim result.after.floor >= @floor

  // A glass that survives loses none of its drink, so its pitch never rises.
  claim every i, glass in @glasses.filter(glass => glass.pitch() != note) {
    result.after.glasses[i].measures >= glass.measures
  }

  var broken = List<Glass>(), standing = List<Glass>()
  var falling = List<Stream>(), pours = List<Pour>()
  for at, glass in @glasses {
    invariant contents(standing) + volume(falling) == contents(@glasses[..at])

    if glass.pitch() == note {
      broken.push(glass)
      falling.append(split(glass.place, glass.measures))
    } else {
      offered = glass.measures + catch_streams(glass.place, edit falling, edit pours)
      kept = min(offered, glass.shape.capacity)
      standing.push(Glass { ..glass, measures: kept })
      falling.append(split(glass.place, offered - kept))
    }
  }

  for stream in falling { pours.push(Pour { stream, into: none }) }
  floor = @floor + falling.sum(stream => stream.measures)
  Wave { note, broken, pours, after: Tower { glasses: standing, floor } }
}

// How much was poured in at this place, less how much left it.
pub fn Wave.gain_at(self, place: Place) -> Int {
  poured_in = @pours.filter(pour => pour.into == place)
  poured_out = @pours.filter(pour => pour.stream.from == place)
  poured_in.sum(pour => pour.stream.measures) - poured_out.sum(pour => pour.stream.measures)
}
