import /site/src/solver { shortest_aria }

test "a composed tower has its outline and its par, and reads back from its picture" {
  tower = compose("1234", 3, each(1, 2, 3))
  expect tower.glasses.map(glass => glass.place.column) == [3, 2, 4, 1, 3, 5, 0, 2, 4, 6]
  expect shortest_aria(tower)?.size == 3 and sketch(draw(tower)) == tower
}
