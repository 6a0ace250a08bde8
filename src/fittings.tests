import ./sample { placed }

test "the chimney is two squares by two, on one slope, with roof on every side" (seed: u32) {
  chimney = placed(seed).1.chimney
  inside = grid.all_squares().filter(square => chimney.holds(square))
  Square { x, y } = inside[0]
  expect inside.map(square => (square.x - x, square.y - y)) == [(0, 0), (1, 0), (0, 1), (1, 1)]
  expect 1 <= y and y + 2 <= 12
  expect (1 <= x and x + 2 <= 11) or (13 <= x and x + 2 <= 23)
}

test "the flashing is the two vents and the eight squares beside the chimney, and not the hatch" (
  seed: u32,
) {
  (plan, fitted) = placed(seed)
  inside = grid.all_squares().filter(square => fitted.chimney.holds(square))
  beside = grid.all_squares().filter(square => inside.map(it => it.steps_to(square)).min() == 1)
  flashing = grid.all_squares().filter(square => fitted.is_flashing(square))
  expect Set.of(flashing) == Set.of(beside + fitted.vents)
  expect beside.size == 8 and fitted.vents.size == 2 and flashing.size == 10
  expect not (flashing + inside).has(plan.ladder) and not inside.any(it => flashing.has(it))
}

test "the vents are across the ridge from the chimney" (seed: u32) {
  fitted = placed(seed).1
  expect fitted.vents.all(vent => (vent.x < 12) != (fitted.chimney.northwest.x < 12))
}

test "the chimney and the vents vary by house, and are on either slope" {
  all = List.filled_by(100, seed => placed(u32(seed)).1)
  chimneys = Set.of(all.map(fitted => fitted.chimney.northwest))
  vents = Set.of(all.flat_map(fitted => fitted.vents))
  expect chimneys.size >= 10 and vents.size >= 40
  for places in [chimneys, vents] {
    expect places.any(square => square.x < 12) and places.any(square => square.x >= 12)
  }
}
