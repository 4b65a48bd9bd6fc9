test "an encore is a new tower that can be cleared in its par, and no sooner" {
  towers = Set.of(List.filled_by(12, number => {
    scene = compose(number + 1)
    expect 3 <= scene.par <= 5 and shortest_aria(scene.tower)?.size == scene.par
    expect scene.tower.glasses.count(glass => glass.is_conductors) == 1
    scene.tower
  }))

  expect towers.size == 12 and not scenes.any(scene => towers.has(scene.tower))
}
