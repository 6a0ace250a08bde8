// These make the houses that other modules' tests need, and that the generator wouldn't.
pub fn rebuilt(home: House, take built: Structure, holes: [Square]) -> House {
  leaks = holes.map(hole => leak_at(built, hole))
  House { ..home, structure: built, leaks }
}

pub fn with_holes(home: House, holes: [Square]) -> House { rebuilt(home, home.structure, holes) }

test "each leak stains a room's ceiling, well away from its hole" (number: u32, count: LeakCount) {
  house = generate(number, count)
  expect Set.of(house.leaks.map(leak => leak.entry)).size == count
  for leak in house.leaks {
    expect leak.route.last()?.spot == Spot { square: leak.stain, layer: :floor }
    expect house.plan.room_at(leak.stain) is not none
    expect leak.entry.steps_to(leak.stain) >= 4
    expect house.worn_shingles.has(leak.entry)
  }
}

test "no leak's water runs under another's hole" (number: u32) {
  leaks = generate(number, max_leaks).leaks
  for leak in leaks {
    under_hole = Spot { square: leak.entry, layer: :framing }
    expect leaks.count(other => other.route.any(stop => stop.spot == under_hole)) == 1
  }
}

test "of four leaks, two share a stain" {
  leaks = generate(u32(each(1..20)), 4).leaks
  expect Set.of(leaks.map(leak => leak.stain)).size < 4
}

test "a number always gives the same house, and another number a different one" {
  expect generate(7, 2) == generate(7, 2)
  expect generate(7, 2).leaks != generate(8, 2).leaks
}
