import ./solver { shortest_aria }

test "every scene can be cleared in its par, and no sooner" {
  for scene in scenes { expect shortest_aria(scene.tower)?.size == scene.par }
}

test "every scene has one conductor's glass, on staggered shelves" {
  for scene in scenes {
    glasses = scene.tower.glasses
    expect glasses.count(glass => glass.is_conductors) == 1
    expect Set.of(glasses.map(glass => (glass.place.row + glass.place.column) % 2)).size == 1
  }
}
