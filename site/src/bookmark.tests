import ./scenes { scenes }

fn resumed(index: Int, notes: [Note]) -> Attempt? {
  Bookmark { title: scenes[index].title, notes, has_heard_hint: false }.resume(scenes[index])
}

test "a bookmark leads back through each position of its attempt" {
  attempt = resumed(17, [:b5, :d5, :c5]) else panic("it wasn't resumed")
  expect attempt.earlier.map(position => position.tower.floor) == [0, 2, 8]
  expect attempt.now.tower.floor == 14 and attempt.now.notes() == [Note.b5, Note.d5, Note.c5]
}

test "a lost attempt is resumed, but one that's won or has nothing sung isn't" {
  expect resumed(5, [:d5]).map(attempt => attempt.now.outcome()) == some(:drowned)
  expect resumed(0, [:c6]).map(attempt => attempt.now.outcome()) == some(:disgraced)
  expect resumed(0, [:e5]) is none and resumed(0, []) is none
}

test "one note that couldn't have been a breath spoils the whole bookmark" {
  expect resumed(0, [:a5]) is not none

  // These break nothing, come after a loss, and are above her range.
  expect resumed(0, [:a5, :c5]) is none and resumed(0, [:c6, :a5]) is none
  expect resumed(3, [:d6]) is none
}

test "a bookmark is no use on another tower, even where its notes could be sung" {
  expect resumed(0, [:f5]) is not none and resumed(3, [:f5]) is not none
  expect Bookmark { title: scenes[0].title, notes: [:f5], has_heard_hint: false }.resume(scenes[3])
    is none
}

test "a bookmark leaves out the breath that she's in the middle of" {
  var performance = Performance(scenes[0].tower)
  expect performance.sing(:a5) and performance.begin(:e5)
  performance.sustain()
  expect performance.held is not none
  expect Bookmark(scenes[0], performance, true)
    == Bookmark { title: "Warming Up", notes: [:a5], has_heard_hint: true }
}
