fn generated(seed: u32) -> Floorplan {
  var rng = random.new(seed)
  generate(edit rng)
}

test "every room and doorway can be reached from the ladder" (seed: u32) {
  plan = generated(seed)
  expect plan.room_at(plan.ladder) is not none

  var reached = Set.of([plan.ladder]), edge: List<Square> = [plan.ladder]
  while edge.pop() is some(square) {
    for next in grid.Direction.all.filter_map(direction => square.step(direction)) {
      if not plan.is_wall(next) and reached.add(next) { edge.push(next) }
    }
  }

  expect reached == Set.of(grid.all_squares().filter(square => not plan.is_wall(square)))
}

test "rooms don't overlap or share a name" (seed: u32) {
  rooms = generated(seed).rooms
  expect Set.of(rooms.map(room => room.name)).size == 6
  expect grid.all_squares().all(square => rooms.count(room => room.holds(square)) <= 1)
}
