fn pitches_as_it_fills(shape: Shape) -> Text {
  place = Place { row: 0, column: 0 }
  List
    .filled_by(shape.capacity + 1, measures => Glass { place, shape, measures }.pitch().label())
    .join(" ")
}

test "each shape runs down the scale as it fills" {
  expect pitches_as_it_fills(:flute) == "D6 C6 B5 A5"
  expect pitches_as_it_fills(:cocktail) == "B5 A5 G5 F5 E5"
  expect pitches_as_it_fills(:goblet) == "G5 F5 E5 D5 C5 B4"
}
