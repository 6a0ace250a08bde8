import codec
import sha256
import ./roof
import ./sample

// These make the houses that other modules' tests need, and that the generator wouldn't.
pub fn rebuilt(home: House, take built: Structure, holes: [Square]) -> House {
  leaks = holes.map(hole => leak_at(built, hole))
  House { ..home, structure: built, leaks }
}

pub fn with_holes(home: House, holes: [Square]) -> House { rebuilt(home, home.structure, holes) }

// The same house with just one hole, which needs this long a soak.
pub fn with_one_hole(home: House, hole: Square, soak_minutes: Size) -> House {
  House { ..home, leaks: [leak_at(home.structure, hole, soak_minutes)] }
}

// This one needn't keep a House's claims, so it's no use for a storm.
pub fn made_up(
  home: House,
  take built: Structure,
  take leaks: List<Leak>,
  take worn: Set<Square>,
) -> House {
  House { ..home, structure: built, leaks, worn_shingles: worn }
}

test "each leak stains a room's ceiling, well away from its hole" (number: u32, count: LeakCount) {
  home = generate(number, count, each(false, true))
  expect Set.of(home.leaks.map(leak => leak.entry)).size == count
  for leak in home.leaks {
    expect leak.route.last()?.spot == Spot { square: leak.stain, layer: :floor }
    expect home.plan.room_at(leak.stain) is not none
    expect leak.entry.steps_to(leak.stain) >= 4
    expect home.worn_shingles.has(leak.entry) != home.is_flashing(leak.entry)
  }
}

test "a look at the roof doesn't find a hole, since sound shingles are worn near it and far off" (
  number: u32,
  count: LeakCount,
) {
  home = generate(number, count, each(false, true))
  holes = home.leaks.map(leak => leak.entry)
  sound = home.worn_shingles.keys().filter(square => not holes.has(square))
  expect sound.size >= 10 and not sound.has(home.plan.ladder)
  expect not home.worn_shingles.any(at => home.is_chimney(at) or home.is_flashing(at))
  for hole in holes.filter(at => not home.is_flashing(at)) {
    // A worn shingle near one hole can happen to be another hole.
    expect home.worn_shingles.count(square => 1 <= square.steps_to(hole) <= 4) >= 4
    expect sound.any(square => square.steps_to(hole) <= 4)
  }
}

// A decoy is no use if it stands out, so this tries some guesses that need no hose.
test "in most houses, the hole doesn't stand out from the other worn shingles" {
  var guessed_right = [0; 4], elsewhere = 0
  for number in 0..40 {
    home = generate(u32(number), 1)
    leak = home.leaks[0]
    worn = grid.all_squares().filter(square => home.worn_shingles.has(square))
    guesses = [
      worn.min_by(square => square.steps_to(leak.stain)),
      worn.max_by(square => roof.rise(square.x)),
      worn.max_by(square => worn.count(other => other.steps_to(square) <= 1)),
      worn.max_by(square => worn.count(other => other.steps_to(square) <= 4)),
    ]
    for i, guess in guesses {
      if guess == leak.entry { guessed_right[i] += 1 }
    }

    elsewhere += worn.count(square => square.steps_to(leak.entry) > 4)
  }

  expect guessed_right.all(times => times < 20) and elsewhere >= 10 * 40
}

// The chance of finding the hole by picking the worn shingle with the most others within `reach`
// steps. A tie is an even chance among those tied.
fn chance_by_crowding(home: House, reach: Int) -> F64 {
  worn = home.worn_shingles.keys()
  crowds = worn.map(square => worn.count(other => other.steps_to(square) <= reach))
  hole = worn.find(home.leaks[0].entry) else panic("a hole is at a worn shingle")
  if crowds[hole] == crowds.max() { 1.0 / F64(crowds.count(it => it == crowds[hole])) } else { 0.0 }
}

test "the most crowded worn shingle is the hole at most one time in five" {
  set_time_limit(120s)
  var found = Map<Int, F64>()
  for number in 0..1000 {
    home = generate(u32(number), 1)
    for reach in 1..=6 {
      found.get_or_insert(reach, 0.0) += chance_by_crowding(home, reach)
    }
  }

  expect found.entry_list().filter(it => it.value > 1000.0 / 5.0) == []
}

test "no leak's water runs under another's hole" (number: u32) {
  leaks = generate(number, max_leaks, each(false, true)).leaks
  for leak in leaks {
    expect leaks.count(other => other.route.any(stop => stop.spot.square == leak.entry)) == 1
  }
}

// Left to chance, house 93 would have a hole over the other leak's pipe, and 252 one over its
// stain.
test "a hole isn't put over another leak's pipe or stain" {
  leaks = generate(each(93, 252), 2).leaks
  for (leak, other) in [(leaks[0], leaks[1]), (leaks[1], leaks[0])] {
    expect not other.route.any(stop => stop.spot.square == leak.entry)
  }
}

test "of four leaks, two share a stain" {
  leaks = generate(u32(each(1..20)), 4, each(false, true)).leaks
  expect Set.of(leaks.map(leak => leak.stain)).size < 4
}

test "a number always gives the same house, and another number a different one" {
  has_flashing = each(false, true)
  expect generate(7, 2, has_flashing) == generate(7, 2, has_flashing)
  expect generate(7, 2, has_flashing).leaks != generate(8, 2, has_flashing).leaks
}

test "a numbered house keeps its hole and its stain" {
  (number, entry, stain) = each(
    (7, Square { x: 12, y: 7 }, Square { x: 13, y: 4 }),
    (12, Square { x: 10, y: 0 }, Square { x: 3, y: 3 }),
    (300, Square { x: 7, y: 5 }, Square { x: 0, y: 0 }),
  )

  expect generate(u32(number), 1).leaks.map(leak => (leak.entry, leak.stain)) == [(entry, stain)]
}

// People pass house numbers on.
test "numbered houses keep their rooms, timbers, pipes, holes, stains and worn shingles" {
  var hash = sha256.Sha256.new()
  for number in 0..100 {
    home = generate(u32(number), 1 + number % max_leaks)
    leaks = home.leaks.map(leak => (leak.entry, leak.stain, leak.route))
    hash.add("{home.plan} {home.structure} {leaks} {home.worn_shingles.keys()}")
  }

  expect codec.hex(hash.digest()[..8]) == "7fb10207165ec95b"
}

test "a numbered flashing house keeps its chimney, vents, hole, soak and stain" {
  (number, chimney, vents, leak) = each(
    (0, [(19, 1), (20, 1), (19, 2), (20, 2)], [(4, 8), (8, 11)], ((19, 0), 8, (23, 5))),
    (36, [(19, 10), (20, 10), (19, 11), (20, 11)], [(3, 5), (7, 4)], ((3, 5), 8, (0, 4))),
  )

  home = generate(u32(number), 1, has_flashing: true)
  expect sample.chimney_squares(home) == sample.squares(chimney)
  expect Set.of(sample.vent_squares(home)) == Set.of(sample.squares(vents))
  expect home.leaks.map(it => ((it.entry.x, it.entry.y), it.soak_minutes, (it.stain.x, it.stain.y)))
    == [leak]
}

test "numbered flashing houses keep all that plain ones do, and their chimneys, vents and soaks" {
  var hash = sha256.Sha256.new()
  for number in 0..100 {
    home = generate(u32(number), 1 + number % max_leaks, has_flashing: true)
    fitted = home.fittings else panic("it's a flashing house")
    leaks = home.leaks.map(leak => (leak.entry, leak.stain, leak.route, leak.soak_minutes))
    hash.add("{home.plan} {home.structure} {leaks} {home.worn_shingles.keys()} {fitted}")
  }

  expect codec.hex(hash.digest()[..8]) == "b8c4a36557dc33eb"
}

test "with two or more leaks one is at flashing, and just those need a soak" (number: u32) {
  home = generate(number, each(2..=4), has_flashing: true)
  expect home.leaks.any(leak => home.is_flashing(leak.entry))
  for leak in home.leaks {
    expect if home.is_flashing(leak.entry) {
      3 <= leak.soak_minutes <= 8
    } else {
      leak.soak_minutes == 0
    }
  }
}

// Which of the ten it is: 0 to 7 beside the chimney, from the northwest, and then the vents.
fn flashing_number(home: House, square: Square) -> Int? {
  fitted = try home.fittings
  beside = sample.flashing_squares(home).filter(at => not fitted.vents.has(at))
  (beside + fitted.vents).find(square)
}

test "a lone leak is at flashing in 50 to 75% of houses, and nothing hints at which flashing" {
  set_time_limit(120s)
  var places = Map<Int, Int>(), soaks = Set<Int>(), worn_near = Map<Bool, List<Int>>()
  for number in 0..1000 {
    home = generate(u32(number), 1, has_flashing: true)
    leak = home.leaks[0]
    places.increment(flashing_number(home, leak.entry) else continue)
    soaks.add(leak.soak_minutes)
    expect home.worn_shingles.size == decoys_anywhere
    for at in sample.flashing_squares(home) {
      crowd = home.worn_shingles.count(worn => worn.steps_to(at) <= 4)
      worn_near.get_or_insert(at == leak.entry, []).push(crowd)
    }
  }

  total = places.values().sum()
  expect 500 <= total <= 750 and soaks == Set.of([3, 4, 5, 6, 7, 8])
  expect places.size == 10 and places.values().all(times => 5 * times <= total)

  // On average, flashing with a hole has as many worn shingles near it as sound flashing has.
  means = [true, false].map(is_hole => F64(worn_near[is_hole].sum()) / F64(worn_near[is_hole].size))
  expect (means[0] - means[1]).abs() < 0.2
}
