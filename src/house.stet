// A whole house, with the leaks that there are to find. A number always gives the same house.
import random { Rng }
import ./builder
import ./fittings { Fittings }
import ./floorplan { Floorplan, Room }
import ./grid { Square }
import ./structure { Material, Spot, Stop, Structure, minute }

pub const max_leaks = 4

// In steps across the plan.
const least_distance_to_stain = 4
const decoys_near_each_leak = 4
const cluster_radius = 2
const decoys_anywhere = 14

pub type LeakCount = Int where 1 <= it <= max_leaks

// `route` is the water's way from `entry`, the hole in the roof, to the floor under `stain`. A hole
// at flashing lets nothing in until it has soaked, and one at a worn shingle needs no soak.
pub data Leak { entry: Square, stain: Square, route: List<Stop>, soak_minutes: Size = 0 }

pub type House {
  pub readonly number: u32,
  pub readonly structure: Structure,
  pub readonly plan: Floorplan,
  // Only a flashing house has these.
  pub readonly fittings: Fittings?,
  leaks: List<Leak>,
  // The shingles that look worn. Every hole is at one, but most of them are sound.
  pub readonly worn_shingles: Set<Square>,
}
  claim @structure.is_shingled()
  claim every leak in @leaks { leak.runs_through(@structure) }

// Whether the leak's path is this structure's own way down from its hole, and ends at its stain.
pub spec fn Leak.runs_through(self, built: Structure) -> Bool {
  built.is_route(@entry, @route)
    and built.is_lawful(@route)
    and @route[@route.size - 1].spot.square == @stain
}

// Whether the spot is out on the roof, or on a path that the storm will show.
pub spec fn House.is_exposed(self, spot: Spot) -> Bool {
  spot.layer is :roof or any leak in @leaks {
    any stop in leak.route { stop.spot == spot }
  }
}

pub fn House.has_flashing(self) -> Bool { @fittings is not none }

pub fn House.is_chimney(self, square: Square) -> Bool { fittings.is_chimney(@fittings, square) }

pub fn House.is_vent(self, square: Square) -> Bool {
  @fittings is some(fitted) and fitted.vents.has(square)
}

pub fn House.is_flashing(self, square: Square) -> Bool { fittings.is_flashing(@fittings, square) }

// This, `has_hole` and `lets_in` give the answer away, so package.stet says which modules may call
// them.
pub fn House.secret_leaks(self) -> [Leak] { @leaks }

pub fn House.has_hole(self, square: Square) -> Bool { @leaks.any(leak => leak.entry == square) }

// Whether the square leaks once water has been on it for this long without a break.
pub fn House.lets_in(self, square: Square, soaked_ticks: Int) -> Bool {
  @leaks.any(leak => leak.entry == square and soaked_ticks >= leak.soak_minutes * minute)
}

pub fn House.has_stain(self, square: Square) -> Bool { @leaks.any(leak => leak.stain == square) }

pub fn House.is_stained(self, room: Room) -> Bool { @leaks.any(leak => room.holds(leak.stain)) }

// Whether she can tell each leak from its stain and from the others, as NOTES.md promises.
spec fn are_fair(leaks: [Leak], plan: Floorplan) -> Bool {
  every i, leak in leaks {
    (leak.entry.x - leak.stain.x).abs() + (leak.entry.y - leak.stain.y).abs() >= 4
      and leak.entry != plan.ladder
      and (any room in plan.rooms { room.holds(leak.stain) })
      and every j, other in leaks { i == j or stays_clear(other.route, leak.entry) }
  }
}

// Whether the route keeps out of the hole's square, all the way from the roof to the floor.
spec fn stays_clear(route: [Stop], hole: Square) -> Bool {
  every stop in route { stop.spot.square != hole }
}

pub fn generate(number: u32, leak_count: LeakCount, has_flashing: Bool = false) -> House {
  claim result.number == number and result.leaks.size == leak_count
  claim result.has_flashing() == has_flashing
  claim are_fair(result.leaks, result.plan)
  claim every leak in result.leaks { result.worn_shingles.has(leak.entry) }

  // Marking the square over a stain never fixes anything.
  claim every leak in result.leaks { not result.has_stain(leak.entry) }

  var rng = random.new(number)
  plan = floorplan.generate(edit rng)

  // Now and then a structure has no room for enough good leaks.
  loop {
    fitted = if has_flashing { fittings.place(edit rng, plan) } else { none }
    built = builder.build(edit rng, fitted)
    shingles = shingled_squares(fitted)
    leaks = choose_leaks(edit rng, built, plan, shingles, leak_count) else continue
    worn_shingles = wear_shingles(edit rng, leaks, shingles, plan.ladder)
    return House { number, structure: built, plan, fittings: fitted, leaks, worn_shingles }
  }
}

fn shingled_squares(fitted: Fittings?) -> List<Square> {
  grid.all_squares().filter(square => {
    not fittings.is_chimney(fitted, square) and not fittings.is_flashing(fitted, square)
  })
}

fn leak_at(built: Structure, entry: Square, soak_minutes: Size = 0) -> Leak {
  claim result.entry == entry and result.soak_minutes == soak_minutes and result.runs_through(built)

  route = built.route(entry, soak_minutes * minute)
  Leak { entry, stain: route[route.size - 1].spot.square, route, soak_minutes }
}

fn Leak.crosses(self, built: Structure, material: Material) -> Bool {
  @route.any(stop => built.at(stop.spot).material == material)
}

fn Leak.passes_under(self, other: Leak) -> Bool {
  @route.any(stop => stop.spot.square == other.entry)
}

fn Leak.is_worth_tracing(self, plan: Floorplan) -> Bool {
  claim if result and @route.size > 0 and @route[0].spot.square == @entry { @entry != plan.ladder }

  @entry.steps_to(@stain) >= least_distance_to_stain
    and plan.room_at(@stain) is not none
    and not @route.any(stop => stop.spot.square == plan.ladder)
}

// A hole above another leak's trail would be hidden by that leak's water.
fn can_tell_apart(a: Leak, b: Leak) -> Bool { not a.passes_under(b) and not b.passes_under(a) }

// The first leak always rides both a rafter and a pipe, and the second a seam in the boards. The
// third may share a stain, and the fourth does.
fn suits_lesson(leak: Leak, built: Structure, earlier: [Leak]) -> Bool {
  shares_stain = earlier.any(other => other.stain == leak.stain)
  match earlier.size {
    0 => leak.crosses(built, :rafter) and leak.crosses(built, :pipe)
    1 => leak.crosses(built, :board_seam) and not shares_stain
    2 => true
    else => shares_stain
  }
}

fn choose_leaks(
  edit rng: Rng,
  built: Structure,
  plan: Floorplan,
  entries: [Square],
  count: LeakCount,
) -> List<Leak>? {
  claim if result is some(chosen) {
    every leak in chosen { leak.runs_through(built) }
  }

  claim if result is some(chosen) { chosen.size == count and are_fair(chosen, plan) }

  var candidates =
    entries.map(entry => leak_at(built, entry)).filter(leak => leak.is_worth_tracing(plan))
  rng.shuffle(edit candidates)

  var leaks = List<Leak>()
  while leaks.size < count {
    invariant leaks.size <= count and are_fair(leaks, plan)
    invariant every leak in leaks { leak.runs_through(built) }

    chosen = try candidates.first_where(leak => {
      suits_lesson(leak, built, leaks) and leaks.all(other => can_tell_apart(leak, other))
    })

    leaks.push(chosen)
  }

  leaks
}

// Decoys lie around each hole, so that a worn shingle in about the right place needn't be the one.
// The hole is in their cluster, but never at its middle, which would give it away.
fn wear_shingles(edit rng: Rng, leaks: [Leak], shingles: [Square], hatch: Square) -> Set<Square> {
  claim every leak in leaks { result.has(leak.entry) }

  squares = shingles.filter(square => square != hatch)
  var worn = rng.sample(squares, decoys_anywhere)
  for at, leak in leaks {
    invariant every i in 0..at { worn.has(leaks[i].entry) }

    worn.push(leak.entry)
    others = squares.filter(square => square != leak.entry)
    clusters = grid.all_squares()
      .filter(middle => 1 <= middle.steps_to(leak.entry) <= cluster_radius)
      .map(middle => others.filter(square => square.steps_to(middle) <= cluster_radius))
      .filter(cluster => cluster.size >= decoys_near_each_leak)
    cluster = rng.choice(clusters) else panic("a chimney is only on one side of a hole")
    worn.extend(rng.sample(cluster, decoys_near_each_leak))
  }

  Set.of(worn)
}
