// A whole house, with the leaks that there are to find. A number always gives the same house.
import random { Rng }
import ./builder
import ./fittings { Fittings }
import ./floorplan { Floorplan, Room }
import ./grid { Square }
import ./structure { Material, Spot, Stop, Structure }
import ./timing { minute }

pub const max_leaks = 4

// In steps across the plan.
const least_distance_to_stain = 4
const decoys_near_each_leak = 4
const cluster_radius = 2
const decoys_anywhere = 14

const least_soak_minutes = 3
const most_soak_minutes = 8

// How often a flashing house's only leak is put at flashing.
const lone_flashing_chance = 0.62

pub type LeakCount = Int where 1 <= it <= max_leaks

// `route` is the water's way from `entry`, the hole in the roof, to the floor under `stain`. A hole
// at flashing lets nothing in until it has soaked, and one at a worn shingle needs no soak.
pub data Leak { entry: Square, stain: Square, route: List<Stop>, soak_minutes: Size = 0 }

pub type House {
  pub readonly number: u32,
  pub readonly structure: Structure,
  pub readonly plan: Floorplan,
  // Only a flashing house has these.
  pub readonly fittings: Fittings?,
  leaks: List<Leak>,
  // The shingles that look worn. Most are sound, but every hole that isn't at flashing is at one.
  pub readonly worn_shingles: Set<Square>,
}
  claim @structure.is_shingled() and @structure.has_roof_on_top()
  claim builder.keeps_clear(@structure, @fittings)
  claim not fittings.is_chimney(@fittings, @plan.ladder)
  claim every leak in @leaks { leak.runs_through(@structure) }

// Whether the leak's path is this structure's own way down from its hole, and ends at its stain.
pub spec fn Leak.runs_through(self, built: Structure) -> Bool {
  built.is_route(@entry, @route)
    and built.is_lawful(@route)
    and @route[@route.size - 1].spot.square == @stain
}

// Whether the spot is out on the roof, or on a path that the storm will show.
pub spec fn House.is_exposed(self, spot: Spot) -> Bool {
  spot.layer is :roof or any leak in @leaks {
    any stop in leak.route { stop.spot == spot }
  }
}

pub fn House.has_flashing(self) -> Bool { @fittings is not none }

pub fn House.is_chimney(self, square: Square) -> Bool { fittings.is_chimney(@fittings, square) }

pub fn House.is_vent(self, square: Square) -> Bool {
  @fittings is some(fitted) and fitted.vents.has(square)
}

pub fn House.is_flashing(self, square: Square) -> Bool { fittings.is_flashing(@fittings, square) }

// This, `has_hole` and `lets_in` give the answer away, so package.stet says which modules may call
// them.
pub fn House.secret_leaks(self) -> [Leak] { @leaks }

pub fn House.has_hole(self, square: Square) -> Bool { @leaks.any(leak => leak.entry == square) }

// Whether the square leaks once water has been on it for this long without a break.
pub fn House.lets_in(self, square: Square, soaked_ticks: Int) -> Bool {
  @leaks.any(leak => leak.entry == square and soaked_ticks >= leak.soak_minutes * minute)
}

pub fn House.has_stain(self, square: Square) -> Bool { @leaks.any(leak => leak.stain == square) }

pub fn House.is_stained(self, room: Room) -> Bool { @leaks.any(leak => room.holds(leak.stain)) }

// Whether she can tell each leak from its stain and from the others, as NOTES.md promises.
spec fn are_fair(leaks: [Leak], plan: Floorplan) -> Bool {
  every i, leak in leaks {
    (leak.entry.x - leak.stain.x).abs() + (leak.entry.y - leak.stain.y).abs() >= 4
      and leak.entry != plan.ladder
      and (any room in plan.rooms { room.holds(leak.stain) })
      and every j, other in leaks { i == j or stays_clear(other.route, leak.entry) }
  }
}

// Whether the route keeps out of the hole's square, all the way from the roof to the floor.
spec fn stays_clear(route: [Stop], hole: Square) -> Bool {
  every stop in route { stop.spot.square != hole }
}

spec fn soaks_fairly(leak: Leak, fitted: Fittings?) -> Bool {
  if fittings.is_flashing(fitted, leak.entry) {
    3 <= leak.soak_minutes <= 8
  } else {
    leak.soak_minutes == 0
  }
}

pub fn generate(number: u32, leak_count: LeakCount, has_flashing: Bool = false) -> House {
  claim result.number == number and result.leaks.size == leak_count
  claim result.has_flashing() == has_flashing
  claim are_fair(result.leaks, result.plan)
  claim every leak in result.leaks {
    soaks_fairly(leak, result.fittings)
      and (result.is_flashing(leak.entry) or result.worn_shingles.has(leak.entry))
  }

  claim if has_flashing and leak_count >= 2 {
    any leak in result.leaks { result.is_flashing(leak.entry) }
  }

  // Marking the square over a stain never fixes anything.
  claim every leak in result.leaks { not result.has_stain(leak.entry) }

  var rng = random.new(number)
  plan = floorplan.generate(edit rng)

  // This is settled first, or the structures that are thrown away would skew it.
  needs_flashing_hole = has_flashing and (leak_count > 1 or rng.chance(lone_flashing_chance))
  flashing_index = if needs_flashing_hole { rng.below(leak_count) } else { none }

  // Now and then a structure has no room for enough good leaks.
  loop {
    fitted = if has_flashing { fittings.place(edit rng, plan) } else { none }
    built = builder.build(edit rng, fitted)
    leaks = choose_leaks(edit rng, built, plan, fitted, leak_count, flashing_index) else continue
    prove if flashing_index is some(index) { fittings.is_flashing(fitted, leaks[index].entry) }
    worn_shingles = wear_shingles(edit rng, leaks, fitted, plan.ladder)
    return House { number, structure: built, plan, fittings: fitted, leaks, worn_shingles }
  }
}

pub fn Leak.needs_soak(self) -> Bool { @soak_minutes > 0 }

fn leak_at(built: Structure, entry: Square, soak_minutes: Size = 0) -> Leak {
  claim result.entry == entry and result.soak_minutes == soak_minutes and result.runs_through(built)

  route = built.route(entry, soak_minutes * minute)
  Leak { entry, stain: route[route.size - 1].spot.square, route, soak_minutes }
}

// The leak that each square of the roof would have, if it had a hole.
fn possible_leaks(edit rng: Rng, built: Structure, fitted: Fittings?) -> List<Leak> {
  claim every leak in result { leak.runs_through(built) and soaks_fairly(leak, fitted) }

  var leaks = List<Leak>()
  for entry in grid.all_squares() {
    if fittings.is_chimney(fitted, entry) { continue }
    is_flashing = fittings.is_flashing(fitted, entry)
    soak_minutes = if is_flashing { rng.between(least_soak_minutes, most_soak_minutes) } else { 0 }
    leaks.push(leak_at(built, entry, soak_minutes))
  }

  leaks
}

fn Leak.crosses(self, built: Structure, material: Material) -> Bool {
  @route.any(stop => built.at(stop.spot).material == material)
}

fn Leak.passes_under(self, other: Leak) -> Bool {
  @route.any(stop => stop.spot.square == other.entry)
}

fn Leak.is_worth_tracing(self, plan: Floorplan) -> Bool {
  claim if result and @route.size > 0 and @route[0].spot.square == @entry { @entry != plan.ladder }

  @entry.steps_to(@stain) >= least_distance_to_stain
    and plan.room_at(@stain) is not none
    and not @route.any(stop => stop.spot.square == plan.ladder)
}

// A hole above another leak's trail would be hidden by that leak's water.
fn can_tell_apart(a: Leak, b: Leak) -> Bool { not a.passes_under(b) and not b.passes_under(a) }

// The first leak always rides both a rafter and a pipe, and the second a seam in the boards. The
// third may share a stain, and the fourth does.
fn suits_lesson(leak: Leak, built: Structure, earlier: [Leak]) -> Bool {
  shares_stain = earlier.any(other => other.stain == leak.stain)
  match earlier.size {
    0 => leak.crosses(built, :rafter) and leak.crosses(built, :pipe)
    1 => leak.crosses(built, :board_seam) and not shares_stain
    2 => true
    else => shares_stain
  }
}

// The leak at `flashing_index` has to be at flashing, and any other may be.
fn choose_leaks(
  edit rng: Rng,
  built: Structure,
  plan: Floorplan,
  fitted: Fittings?,
  count: LeakCount,
  flashing_index: Int?,
) -> List<Leak>? {
  claim if result is some(chosen) {
    every leak in chosen { leak.runs_through(built) and soaks_fairly(leak, fitted) }
  }

  claim if result is some(chosen) { chosen.size == count and are_fair(chosen, plan) }
  claim if result is some(chosen) {
    every i, leak in chosen { i != flashing_index or leak.needs_soak() }
  }

  var candidates =
    possible_leaks(edit rng, built, fitted).filter(leak => leak.is_worth_tracing(plan))
  rng.shuffle(edit candidates)

  var leaks = List<Leak>()
  while leaks.size < count {
    invariant leaks.size <= count and are_fair(leaks, plan)
    invariant every leak in leaks { leak.runs_through(built) and soaks_fairly(leak, fitted) }
    invariant every i, leak in leaks { i != flashing_index or leak.needs_soak() }

    chosen = try candidates.first_where(leak => {
      (leaks.size != flashing_index or leak.needs_soak())
        and suits_lesson(leak, built, leaks)
        and leaks.all(other => can_tell_apart(leak, other))
    })

    leaks.push(chosen)
  }

  leaks
}

// Decoys lie around each shingle hole, so that a worn shingle in about the right place needn't be
// the one. The hole is in their cluster, but never at its middle, which would give it away. A
// cluster beside flashing that leaks would give that away too, so it has none.
fn wear_shingles(edit rng: Rng, leaks: [Leak], fitted: Fittings?, hatch: Square) -> Set<Square> {
  claim every leak in leaks { leak.needs_soak() or result.has(leak.entry) }

  squares = grid.all_squares().filter(square => {
    square != hatch
      and not fittings.is_chimney(fitted, square)
      and not fittings.is_flashing(fitted, square)
  })

  var worn = rng.sample(squares, decoys_anywhere)
  for at, leak in leaks {
    invariant every i in 0..at { leaks[i].needs_soak() or worn.has(leaks[i].entry) }

    if leak.needs_soak() { continue }
    worn.push(leak.entry)
    others = squares.filter(square => square != leak.entry)
    clusters = grid.all_squares()
      .filter(middle => 1 <= middle.steps_to(leak.entry) <= cluster_radius)
      .map(middle => others.filter(square => square.steps_to(middle) <= cluster_radius))
      .filter(cluster => cluster.size >= decoys_near_each_leak)
    cluster = rng.choice(clusters) else panic("a chimney is only on one side of a hole")
    worn.extend(rng.sample(cluster, decoys_near_each_leak))
  }

  Set.of(worn)
}
