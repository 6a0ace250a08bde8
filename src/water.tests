import random
import ./house { LeakCount }
import ./roof
import ./sample { leaky_lean_to, spot, square }
import ./timing { minute }

// Water that has left no dampness behind, for the tests of what the screen may know.
pub fn made_up(now: Size, take drops: List<Drop>, take landings: List<Spot>) -> Water {
  Water { now, drops, landings }
}

fn Water.run(edit self, home: House, hose: Patch?, ticks: Int) {
  for _ in 0..ticks { @tick(home, hose, []) }
}

fn Water.wet_indoors(self) -> Set<Spot> {
  Set.of(@last_wet.keys().filter(at => at.layer is not :roof))
}

test "water hosed below a hole never gets in" {
  var water = Water.new()
  water.run(leaky_lean_to(), Patch { center: square(3) }, 30 * minute)
  expect water.wet_indoors().is_empty()
  expect water.last_wet.has(spot(5, :roof)) and not water.last_wet.has(spot(1, :roof))
}

test "water hosed above a hole runs down the roof and gets in" {
  home = house.generate(3, 1)
  leak = home.secret_leaks()[0]
  var water = Water.new()
  ridge = Square { x: if leak.entry.x < 12 { 11 } else { 12 }, y: leak.entry.y }
  water.run(home, Patch { center: ridge }, 40 * minute)
  expect ridge.steps_to(leak.entry) > 1
  expect water.wet_indoors() == Set.of(leak.route[1..].map(stop => stop.spot))
}

test "water keeps coming after the hose is off, and then drains" {
  home = leaky_lean_to()
  var water = Water.new()
  water.tick(home, Patch { center: square(1) }, [])
  water.run(home, none, 21)
  expect not water.last_wet.has(spot(2, :floor))
  water.tick(home, none, [])
  expect water.last_wet.has(spot(2, :floor))
  water.run(home, none, 2)
  expect water.drops.is_empty()
}

test "a rafter feels wet for 20 minutes and is dry after an hour, whatever is hosed meanwhile" {
  home = leaky_lean_to()
  var water = Water.new()
  water.tick(home, Patch { center: square(2) }, [])
  water.run(home, none, 3)  // This is the water's last tick on the rafter under the hole.

  elsewhere: Patch? = each(none, Patch { center: square(20) })
  for (ticks, feel) in [(79, Dampness.wet), (1, :damp), (159, :damp), (1, :dry)] {
    water.run(home, elsewhere, ticks)
    expect water.dampness(spot(1, :framing), :rafter) == feel
  }
}

test "each material feels wet, and then damp, for as long as the notes say" {
  home = leaky_lean_to()
  var water = Water.new(), feels = List<Dampness>()
  (material, wet_ticks, minutes) = each(
    (Material.boards, 80, 60),
    (Material.board_seam, 80, 60),
    (Material.rafter, 80, 60),
    (Material.ceiling_seam, 120, 90),
    (Material.plaster, 120, 90),
    (Material.floor, 40, 30),
    (Material.pipe, 13, 10),
    (Material.shingles, 13, 10),
    (Material.flashing, 13, 10),
  )

  water.tick(home, Patch { center: square(0) }, [])
  for _ in 0..400 {
    feels.push(water.dampness(spot(0, :roof), material))
    water.tick(home, none, [])
  }

  expect feels.chunks_by(feel => feel).map(spell => (spell[0], spell.size))
    == [(:wet, wet_ticks), (:damp, 4 * minutes - wet_ticks), (:dry, 400 - 4 * minutes)]
}

test "the hose's water follows a leak's route, and keeps its times" (
  number: u32,
  count: LeakCount,
) {
  set_time_limit(120s)
  whole = house.generate(number, count, each(false, true))
  leak = whole.secret_leaks()[count - 1]
  home = house.with_one_hole(whole, leak.entry, leak.soak_minutes)
  var water = Water.new()
  for tick in 0..leak.route[leak.route.size - 1].ticks + minute {
    water.tick(home, Patch { center: leak.entry }, [])
    reached = leak.route[1..].filter(stop => stop.ticks <= tick)
    expect water.wet_indoors() == Set.of(reached.map(stop => stop.spot))
  }
}

test "water that runs along a surface passes under a pan" {
  home = leaky_lean_to()
  var water = Water.new()
  for _ in 0..10 * minute {
    water.tick(home, Patch { center: square(1) }, [spot(2, :plumbing)])
  }

  expect water.last_wet.has(spot(2, :floor))
}

test "the hose wets its patch but not the chimney, wherever it's aimed" (number: u32) {
  set_time_limit(120s)
  home = house.generate(number, 4, has_flashing: true)
  chimney = sample.chimney_squares(home)
  var water = Water.new()
  for center in chimney + sample.flashing_squares(home) {
    water.run(home, Patch { center }, minute)
    for at in grid.all_squares().filter(at => Patch { center }.covers(at)) {
      expect (water.last_wet.get(Spot { square: at, layer: :roof }) == water.now) != chimney.has(at)
    }
  }

  expect not water.drained(home, []).last_wet.any((at, _) => chimney.has(at.square))
}

// House 12 with one hole, at the flashing of this number.
fn with_flashing_hole(flashing: Int, soak_minutes: Size) -> (House, Square) {
  home = house.generate(12, 1, has_flashing: true)
  hole = sample.flashing_squares(home)[flashing]
  (house.with_one_hole(home, hole, soak_minutes), hole)
}

fn Water.last_wet_under(self, hole: Square) -> Size? {
  @last_wet.get(Spot { square: hole, layer: :framing })
}

test "the timber gets wet just the soak time after the flashing, and a break starts that again" {
  minutes = each(3, 8)
  (home, hole) = with_flashing_hole(each(0..10), minutes)
  var water = Water.new()
  for _ in 0..2 {
    before = water.last_wet_under(hole)
    water.run(home, Patch { center: hole }, 4 * minutes)
    expect water.last_wet_under(hole) == before
    water.run(home, Patch { center: hole }, 1)
    expect water.last_wet_under(hole) == water.now
    water.run(home, none, 2 * minute)
  }
}

test "runoff soaks a hole, and goes on soaking it as the roof drains" {
  whole = house.generate(12, 1, has_flashing: true)
  chimney = (whole.fittings else panic("it's a flashing house")).chimney
  hole = Square { ..chimney.northwest, y: chimney.northwest.y - 1 }
  home = house.with_one_hole(whole, hole, 3)

  // Some of this patch's water goes round the chimney, so it takes three extra ticks to pass.
  above = Patch {
    center: Square { x: chimney.uphill_column() + roof.uphill(hole.x).dx, y: hole.y },
  }

  (hosed, leaks) = each((8, false), (9, true))
  var water = Water.new()
  water.run(home, above, hosed)
  expect water.wet_indoors().is_empty()
  expect (water.drained(home, []).spilled_ticks > 0) == leaks
}

// The model only looks at when the hole's square has had water on it.
test "however the hose is moved, a hole lets water in just when it has had its soak" (seed: u32) {
  set_time_limit(120s)
  var rng = random.new(seed), water = Water.new(), was_wet = List<Bool>()
  minutes = rng.between(3, 8)
  (home, hole) = with_flashing_hole(rng.below(10), minutes)
  near = grid.all_squares().filter(at => (at.y - hole.y).abs() <= 2 and (at.x - hole.x).abs() <= 3)
  for _ in 0..12 {
    hose = if rng.chance(0.8) { rng.choice(near).map(center => Patch { center }) } else { none }
    for _ in 0..rng.between(1, if hose is none { 5 } else { 30 }) {
      water.tick(home, hose, [])
      has_got_in = water.landings.has(Spot { square: hole, layer: :framing })
      expect has_got_in == (was_wet.last_items(4 * minutes).count(wet => wet) == 4 * minutes)
      was_wet.push(water.last_wet.get(on_roof(hole)) == water.now)
    }
  }

  spells = was_wet.split_where(wet => not wet).map(spell => spell.size)
  expect water.longest_soak(hole) == spells.max()
}
