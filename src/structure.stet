// The surfaces of a house, and where water goes from each of them.
import ./grid { Direction, Square }
import ./timing { minute }

// A square has at most one surface in each layer.
pub type Layer = roof | framing | plumbing | ceiling | floor

pub data Spot { square: Square, layer: Layer }

// `crossing` is the ticks that water takes to cross one square, and `drying` is the ticks for which
// the material stays wet once the water has gone.
pub table Material | title: Str     | crossing: Int | drying: Int {
  shingles         | "shingles"     | 1             | 10 * minute
  flashing         | "flashing"     | 1             | 10 * minute
  boards           | "boards"       | 4             | 60 * minute
  board_seam       | "board seam"   | 4             | 60 * minute
  rafter           | "rafter"       | 3             | 60 * minute
  pipe             | "pipe"         | 2             | 10 * minute
  ceiling_seam     | "ceiling seam" | 4             | 90 * minute
  plaster          | "plaster"      | 8             | 90 * minute
  floor            | "floor"        | 1             | 30 * minute
}

pub data Surface {
  material: Material,
  height: Int,  // in millimeters above the floor
  // Two neighbors are joined if each has an open side that faces the other.
  open_sides: List<Direction> = [],
  // Water drips from the tip of a nail and runs no further.
  has_nail: Bool = false,
}

pub data Structure { surfaces: Map<Spot, Surface> = Map() }

// One spot on the water's way, and the ticks that it takes to get there from the first.
pub data Stop { spot: Spot, ticks: Int }

pub fn Structure.has(self, spot: Spot) -> Bool { @surfaces.has(spot) }

pub fn Structure.at(self, spot: Spot) -> read Surface {
  require @has(spot)

  @surfaces[spot]
}

// The spec's rule for one move of the water.
pub spec fn Structure.allows(self, from: Spot, to: Spot) -> Bool {
  @is_lower(to, from) and (@are_joined(from, to) or @is_straight_fall(from, to))
}

pub spec fn Structure.is_lower(self, low: Spot, high: Spot) -> Bool {
  @surfaces.has(low) and @surfaces.has(high) and @surfaces[low].height < @surfaces[high].height
}

spec fn Structure.are_joined(self, a: Spot, b: Spot) -> Bool {
  a.layer == b.layer
    and (a.square.x - b.square.x).abs() + (a.square.y - b.square.y).abs() == 1
    and @opens_toward(a, b)
    and @opens_toward(b, a)
}

spec fn Structure.opens_toward(self, from: Spot, to: Spot) -> Bool {
  surface = @surfaces.get(from) else return false
  any side in surface.open_sides {
    from.square.x + side.dx == to.square.x and from.square.y + side.dy == to.square.y
  }
}

// A fall stays in its square, and passes through nothing.
spec fn Structure.is_straight_fall(self, from: Spot, to: Spot) -> Bool {
  from.square == to.square and every layer: Layer {
    between = Spot { square: from.square, layer }
    not (@is_lower(between, from) and @is_lower(to, between))
  }
}

// Shingles and flashing shed water, so this is what keeps it out of a sound roof.
pub spec fn Structure.is_shingled(self) -> Bool {
  every spot, surface in @surfaces {
    spot.layer is not :roof or surface.material is :shingles | :flashing
  }
}

// Nothing is over the roof, so no drip lands on it.
pub spec fn Structure.has_roof_on_top(self) -> Bool {
  every spot, _ in @surfaces {
    not @is_lower(Spot { square: spot.square, layer: :roof }, spot)
  }
}

// Returns the neighbor on this side, if it's joined to `spot` and lower.
fn Structure.downhill_neighbor(self, spot: Spot, side: Direction) -> Spot? {
  claim if result is some(to) { @is_lower(to, spot) and @are_joined(spot, to) }

  here = try @surfaces.get(spot)
  neighbor = Spot { square: try spot.square.step(side), layer: spot.layer }
  there = try @surfaces.get(neighbor)
  is_joined = here.open_sides.has(side) and there.open_sides.has(grid.opposite(side))
  if is_joined and there.height < here.height { neighbor } else { none }
}

// Returns the steepest way down along the surface.
pub fn Structure.run_from(self, spot: Spot) -> Spot? {
  claim if result is some(to) { @allows(spot, to) and to.layer == spot.layer }

  Direction.all.filter_map(side => @downhill_neighbor(spot, side)).min_by(to => @at(to).height)
}

// Returns the first surface that a drip from `spot` lands on.
pub fn Structure.fall_from(self, spot: Spot) -> Spot? {
  claim if result is some(to) { @allows(spot, to) }

  here = try @surfaces.get(spot)
  Layer.all
    .map(layer => Spot { square: spot.square, layer })
    .filter(below => @has(below) and @at(below).height < here.height)
    .max_by(below => @at(below).height)
}

// Returns where water goes from `spot`, or none at the gutter and the floor.
pub fn Structure.next(self, spot: Spot) -> Spot? {
  claim if result is some(to) { @allows(spot, to) }
  claim if @is_shingled() and spot.layer is :roof and result is some(to) { to.layer is :roof }

  here = try @surfaces.get(spot)
  if here.material is :shingles | :flashing { return @run_from(spot) }
  if here.has_nail { return @fall_from(spot) }
  @run_from(spot) else @fall_from(spot)
}

// Whether the stops are the whole way that water takes from a hole.
pub spec fn Structure.is_route(self, hole: Square, stops: [Stop]) -> Bool {
  stops.size > 0
    and stops[0] == Stop { spot: Spot { square: hole, layer: :roof }, ticks: 0 }
    and stops.get(1)?.spot == @fall_from(stops[0].spot)
    and every i in 1..stops.size { stops.get(i + 1)?.spot == @next(stops[i].spot) }
}

// The spec's rules for a whole path: each move is allowed, and takes time.
pub spec fn Structure.is_lawful(self, stops: [Stop]) -> Bool {
  every i in 1..stops.size {
    @allows(stops[i - 1].spot, stops[i].spot) and stops[i - 1].ticks < stops[i].ticks
  }
}

// Follows the water that comes through a hole in the roof, from the hole to where it ends up.
// It doesn't leave the roof until it has been there for `soak_ticks`.
pub fn Structure.route(self, hole: Square, soak_ticks: Int = 0) -> List<Stop> {
  claim @is_route(hole, result) and @is_lawful(result)

  var stop = Stop { spot: Spot { square: hole, layer: :roof }, ticks: 0 }
  var stops: List<Stop> = [stop], onward = @fall_from(stop.spot)
  while onward is some(spot) {
    invariant stops.last() == stop and (if onward is some(to) { @allows(stop.spot, to) })
    invariant onward == if stops.size == 1 { @fall_from(stop.spot) } else { @next(stop.spot) }
    invariant if stops.size > 1 { stops[1].spot == @fall_from(stops[0].spot) }
    invariant every i in 1..stops.size - 1 { stops[i + 1].spot == @next(stops[i].spot) }

    stop = Stop { spot, ticks: max(stop.ticks + @at(stop.spot).material.crossing, soak_ticks) }
    stops.push(stop)
    onward = @next(spot)
  }

  stops
}
