import codec
import sha256
import ./glass { Glass }
import ./note { vocal_range }
import ./performance { Performance }
import ./scenes { scenes }
import ./tower { Tower }

// What README.md promises of each tour's nights. `waves` is the least that the longest breath has.
table Promise | tour: Tour | fewest_glasses: Int | most_glasses: Int | par: Int | waves: Int {
  provinces   | :provinces | 8                   | 11                | 3        | 3
  capitals    | :capitals  | 12                  | 16                | 4        | 4
  world       | :world     | 17                  | 21                | 5        | 5
}

fn towers(tour: Tour) -> List<Tower> { List.filled_by(50, i => night_puzzle(tour, i + 1).tower) }

// Tries every sequence of up to this many breaths. For each that wins, it gives each breath's
// waves.
fn wins_within(performance: Performance, breaths: Int) -> List<List<Int>> {
  if performance.is_won() { return [[]] }
  var wins = List<List<Int>>()
  if breaths == 0 { return wins }
  for note in vocal_range {
    var next = copy performance, waves = 0
    if not next.begin(note) { continue }
    while next.held is not none {
      next.sustain()
      waves += 1
    }

    for rest in wins_within(next, breaths - 1) { wins.push([waves] + rest) }
  }

  wins
}

test "just one sequence makes a night's par, none is shorter, and it has the promised chains" {
  set_time_limit(2m)
  promised = each(Promise.provinces, :capitals, :world)
  par = promised.par
  for night in 1..=50 {
    puzzle = night_puzzle(promised.tour, night)
    wins = wins_within(Performance(puzzle.tower), par)
    expect puzzle.par == par and wins.size == 1 and wins[0].size == par
    expect wins[0].any(waves => waves >= promised.waves) and wins[0].sum() >= 2 * par
  }
}

test "a night has its tour's number of glasses, and is no taller or wider than scene 18" {
  promised = each(Promise.provinces, :capitals, :world)
  expect pictures[Int(promised.tour)].size == 50
  for tower in towers(promised.tour) {
    glasses = tower.glasses
    expect promised.fewest_glasses <= glasses.size <= promised.most_glasses
    expect glasses.count(glass => glass.is_conductors) == 1
    expect glasses.all(glass => 0 <= glass.place.row <= 5 and 0 <= glass.place.column <= 10)
    expect Set.of(glasses.map(glass => (glass.place.row + glass.place.column) % 2)).size == 1
  }
}

// This is the same for two towers if one is the other moved or mirrored, as far as `mark` can tell.
fn likeness(tower: Tower, mark: fn(Glass) -> Int) -> List<(Int, Int, Int)> {
  columns = tower.glasses.map(glass => glass.place.column)
  (top, left, right) = (tower.glasses[0].place.row, columns.min() else 0, columns.max() else 0)
  plain =
    tower.glasses.map(glass => (glass.place.row - top, glass.place.column - left, mark(glass)))
  mirrored = plain.map(((row, column, marked)) => (row, right - left - column, marked)).sorted()
  if plain < mirrored { plain } else { mirrored }
}

test "no tower repeats or mirrors another night's or a scene's, whichever glass is his" {
  all = scenes.map(scene => scene.tower) + Tour.all.flat_map(tour => towers(tour))
  likenesses = all.map(tower => likeness(tower, glass => Int(glass.shape) * 10 + glass.measures))
  expect Set.of(likenesses).size == 168
}

test "a mirrored tower is seen to be alike" {
  expect likeness(sketch("  g1\nc2  f3"), glass => glass.measures)
    == likeness(sketch("    g1\n  f3  c2"), glass => glass.measures)
}

test "a tour has at least five outlines, and never the same on two nights running" {
  for tour in Tour.all {
    expect Set.of(towers(tour).map(tower => likeness(tower, _ => 0))).size >= 5
  }

  outlines = Tour.all.flat_map(tour => towers(tour)).map(tower => likeness(tower, _ => 0))
  for i in 1..outlines.size { expect outlines[i] != outlines[i - 1] }
}

// If this fails, players' links and roses would belong to other towers, so leave its answers alone.
test "every night is the tower that it has always been" {
  fingerprints = Tour.all.map(tour => {
    var written = ""
    for tower in towers(tour) {
      for Glass { place, shape, measures, is_conductors } in tower.glasses {
        written.add("{place.row} {place.column} {shape.capacity} {measures} {is_conductors}, ")
      }

      written.add("\n")
    }

    codec.hex(sha256.sha256(written)[..8])
  })

  expect fingerprints == ["de191965d79cdbff", "dc73a6468cce0ebb", "42aa0f75c66d2c25"]
}
