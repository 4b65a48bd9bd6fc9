// Searches for the towers of a tour, and prints them as they're kept in site/src/nights. The page
// doesn't use this, since a search takes too long to wait for, and a night must never change.
import parallel
import random
import /site/src/glass { Glass, Place, Shape }
import /site/src/note { Note, vocal_range }
import /site/src/performance { Performance }
import /site/src/sketch { sketch }
import /site/src/tower { Tower, is_in_shelf_order }

const night_count = 50
const revisions = 20_000

// An outline has a digit for the number of glasses on each shelf, from the top down. The first half
// of a tour takes turns among its five smaller ones, and the second half among the five larger.
// Each wave of a breath starts on a lower shelf than the last, so it takes `par` shelves or more.
table Plan  | par: Int | outlines: Str {
  provinces | 3        | "2321 323 12321 234 432 1234 343 2323 434 12323"
  capitals  | 4        | "2343 23232 32323 12343 3434 2345 23432 12345 123432 43234"
  world     | 5        | "34343 234323 43434 45432 34543 123454 23456 432345 234543 123456"
}

// A tower, and the notes that are meant to clear it.
type Draft { glasses: List<Glass>, aria: List<Note> }
  claim is_in_shelf_order(@glasses)

fn any_glass(place: Place, is_conductors: Bool, edit rng: random.Rng) -> Glass {
  shape = Shape.all[rng.below(Shape.all.size)]
  most = if shape == :goblet { shape.capacity - 1 } else { shape.capacity }
  Glass { place, shape, measures: rng.between(0, most), is_conductors }
}

fn any_note(edit rng: random.Rng) -> Note { vocal_range[rng.below(vocal_range.size)] }

fn first_draft(outline: Str, par: Int, edit rng: random.Rng) -> Draft {
  widths = outline.bytes.map(digit => Int(digit - '0'))
  widest = widths.max() else 0
  shelves = widths.map(width => "  ".repeat(widest - width) + "g0  ".repeat(width))
  var glasses = sketch(shelves.join("\n")).glasses
  for at in 0..glasses.size { glasses[at] = any_glass(glasses[at].place, false, edit rng) }

  // His glass is never on the top shelf, where no drink could reach it.
  glasses[rng.between(widths[0], glasses.size - 1)].is_conductors = true
  Draft { glasses, aria: List.filled_by(par, _ => any_note(edit rng)) }
}

fn Draft.revised(self, edit rng: random.Rng) -> Draft {
  var next = copy self
  if rng.chance(0.1) {
    next.aria[rng.below(@aria.size)] = any_note(edit rng)
  } else {
    at = rng.below(@glasses.size)
    next.glasses[at] = any_glass(@glasses[at].place, @glasses[at].is_conductors, edit rng)
  }

  next
}

// How far the aria is from clearing the tower with long enough chains. It's 0 once it does.
fn Draft.flaws(self) -> Int {
  var performance = Performance(Tower(@glasses)), waves = List<Int>()
  for note in @aria {
    var count = 0
    if performance.begin(note) {
      while performance.held is not none {
        performance.sustain()
        count += 1
      }
    }

    waves.push(count)
  }

  par = @aria.size
  left = performance.tower.glasses.count(glass => not glass.is_conductors)
  is_lost = performance.outcome() is :disgraced | :drowned

  // Two waves a breath is the least. A larger tower gets more, to be as lively as the scenes.
  wanted = max(2 * par, @glasses.size * 2 / 3)
  short_by = max(0, par - (waves.max() else 0)) + max(0, wanted - waves.sum())
  left + short_by + 2 * waves.count(count => count == 0) + @dullness() + if is_lost { 3 } else { 0 }
}

// A tower should open with a real choice of notes, and with few empty glasses, which spill nothing.
fn Draft.dullness(self) -> Int {
  notes = vocal_range.count(note => @glasses.any(glass => glass.pitch() == note))
  empty = @glasses.count(glass => glass.measures == 0)
  max(0, @aria.size + 2 - notes) + max(0, empty - @glasses.size / 5)
}

fn ways_to_clear(performance: Performance, breaths: Int) -> Int {
  if performance.is_won() { return 1 }
  if breaths == 0 { return 0 }
  vocal_range.sum(note => {
    var next = copy performance
    if next.sing(note) { ways_to_clear(next, breaths - 1) } else { 0 }
  })
}

// Anneals a random draft until its aria works, and starts again if any other does as well.
fn compose(outline: Str, par: Int, seed: Int) -> Tower {
  var rng = random.new(seed)
  loop {
    var draft = first_draft(outline, par, edit rng)
    var flaws = draft.flaws()
    for _ in 0..revisions {
      next = draft.revised(edit rng)
      next_flaws = next.flaws()
      if rng.float() < (F64(flaws - next_flaws) * 3.0).exp() {
        draft = next
        flaws = next_flaws
      }

      if flaws == 0 { break }
    }

    tower = Tower(draft.glasses)
    if flaws == 0 and ways_to_clear(Performance(tower), par) == 1 { return tower }
  }
}

// The picture that `sketch` reads.
fn draw(tower: Tower) -> Text {
  var shelves = List<Text>()
  for glass in tower.glasses {
    if glass.place.row == shelves.size { shelves.push("") }
    edit shelf = shelves[glass.place.row]
    shelf = shelf.pad_end(glass.place.column * 2)
    shelf.add("{glass.shape.name.first_bytes(1)}{glass.measures}")
    if glass.is_conductors { shelf.add("*") }
  }

  shelves.join("\n")
}

fn main() -> u8 {
  plan = Plan.from_name(Env.args().first() else "") else {
    Log.line("Name a tour: provinces, capitals or world.")
    return 2
  }

  outlines = plan.outlines.words().list()
  nights = parallel.filled_by(night_count, i => {
    outline = outlines[i % 5 + if i < night_count / 2 { 0 } else { 5 }]
    "Night {i + 1}\n{draw(compose(outline, plan.par, plan.par * 100 + i))}"
  })

  Console.print(nights.join("\n\n"))
  0
}
