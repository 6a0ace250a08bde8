// Builds a random structure: a roof and its framing, with pipes and a seamed ceiling below it. It
// only lays out surfaces. The water's way follows from their heights.
import random { Rng }
import ./fittings { Chimney, Fittings }
import ./grid { Direction, Square }
import ./roof
import ./structure { Layer, Material, Spot, Structure, Surface }

const pipe_height = 3000
const ceiling_height = 2400
const sag_per_square = 5
const flashing_lift = 5

const pipe_count = 5
const ceiling_seam_count = 9

// What each step of the building keeps true.
spec fn is_roofed(built: Structure) -> Bool {
  built.is_shingled() and every spot, surface in built.surfaces {
    (spot.layer is :roof) == (surface.height >= roof.height(spot.square.x))
  }
}

// A chimney's squares have no surfaces, so water has no way into it.
pub spec fn keeps_clear(built: Structure, fitted: Fittings?) -> Bool {
  every spot, _ in built.surfaces { not fittings.is_chimney(fitted, spot.square) }
}

pub fn build(edit rng: Rng, fitted: Fittings? = none) -> Structure {
  claim result.is_shingled() and result.has_roof_on_top()
  claim keeps_clear(result, fitted)

  var built = Structure {}
  for square in grid.all_squares() { add_shell(edit built, square) }
  for y in 0..grid.depth by roof.rafter_spacing {
    invariant is_roofed(built)

    for slope in [Direction.west, Direction.east] {
      for (low, high) in [(1, 3), (5, 8)] {
        nail = Square { x: roof.column_on(slope, rng.between(low, high)), y }
        built.surfaces[Spot { square: nail, layer: :framing }].has_nail = true
      }

      if y == grid.depth - 1 { continue }
      for (low, high) in [(2, 5), (7, 9)] {
        add_board_seam(edit built, edit rng, roof.column_on(slope, rng.between(low, high)), y)
      }
    }
  }

  if fitted is some(found) { add_fittings(edit built, edit rng, found) }
  for start in rng.sample(drip_points(built), pipe_count) {
    invariant is_roofed(built) and keeps_clear(built, fitted)

    add_pipe(edit built, edit rng, fitted, start)
  }

  for start in rng.sample(drip_points(built), ceiling_seam_count) {
    invariant is_roofed(built) and keeps_clear(built, fitted)

    add_ceiling_seam(edit built, edit rng, fitted, start)
  }

  built
}

fn add_shell(edit built: Structure, square: Square) {
  claim if is_roofed(old built) { is_roofed(built) }

  top = roof.height(square.x)
  along_slope: List<Direction> = [:east, :west]
  framing = if square.y % roof.rafter_spacing == 0 {
    Surface { material: :rafter, height: top - 120, open_sides: Direction.all }
  } else {
    Surface { material: :boards, height: top - 20, open_sides: along_slope }
  }

  built.surfaces[Spot { square, layer: :roof }] = Surface {
    material: :shingles,
    height: top,
    open_sides: along_slope,
  }

  built.surfaces[Spot { square, layer: :framing }] = framing
  built.surfaces[Spot { square, layer: :ceiling }] = Surface {
    material: :plaster,
    height: ceiling_height,
  }

  built.surfaces[Spot { square, layer: :floor }] = Surface { material: :floor, height: 0 }
}

// A seam crosses the bay south of the rafter in row `rafter`. It catches what comes down the
// boards, and sags toward one of the two rafters.
fn add_board_seam(edit built: Structure, edit rng: Rng, x: grid.Column, rafter: grid.Row) {
  claim if is_roofed(old built) { is_roofed(built) }

  toward: Direction = if rng.chance(0.5) { :north } else { :south }
  for along in 1..roof.rafter_spacing {
    y = if toward is :south { rafter + along } else { rafter + roof.rafter_spacing - along }
    var open_sides: List<Direction> = [roof.uphill(x), toward]
    if along > 1 { open_sides.push(grid.opposite(toward)) }
    built.surfaces[Spot { square: Square { x, y }, layer: :framing }] = Surface {
      material: :board_seam,
      height: roof.height(x) - 20 - sag_per_square * along,
      open_sides,
    }
  }
}

fn add_fittings(edit built: Structure, edit rng: Rng, fitted: Fittings) {
  claim keeps_clear(built, fitted)
  claim if is_roofed(old built) { is_roofed(built) }

  for square in grid.all_squares().filter(square => fitted.is_flashing(square)) {
    built.surfaces[Spot { square, layer: :roof }].material = :flashing
  }

  lead_round(edit built, edit rng, fitted.chimney)
  built.surfaces.retain((spot, _) => not fitted.chimney.holds(spot.square))
}

// The flashing above a chimney is raised a little, and sheds into the row on each side. Under it, a
// seam in the boards leads to a rafter.
fn lead_round(edit built: Structure, edit rng: Rng, chimney: Chimney) {
  claim if is_roofed(old built) { is_roofed(built) }

  (x, north) = (chimney.uphill_column(), chimney.northwest.y)
  for (y, side) in [(north, Direction.north), (north + 1, Direction.south)] {
    edit raised = built.surfaces[Spot { square: Square { x, y }, layer: :roof }]
    raised.height += flashing_lift
    raised.open_sides = [roof.uphill(x), side]
    beside = Spot { square: Square { x, y: y + side.dy }, layer: :roof }
    built.surfaces[beside].open_sides.push(grid.opposite(side))
  }

  add_board_seam(edit built, edit rng, x, north - 1)
}

// The nails and the low ends of pipes that have nothing between them and the ceiling.
fn drip_points(built: Structure) -> List<Square> {
  grid.all_squares().filter(square => {
    pipe = Spot { square, layer: :plumbing }
    if built.has(pipe) {
      built.run_from(pipe) is none
    } else {
      built.surfaces.get(Spot { square, layer: :framing }) is some(timber) and timber.has_nail
    }
  })
}

// A pipe has one bend.
fn add_pipe(edit built: Structure, edit rng: Rng, fitted: Fittings?, start: Square) {
  claim if keeps_clear(old built, fitted) { keeps_clear(built, fitted) }
  claim if is_roofed(old built) { is_roofed(built) }

  var legs: List<Direction> = [
    if rng.chance(0.7) { roof.uphill(start.x) } else { grid.opposite(roof.uphill(start.x)) },
    if rng.below(grid.depth) < start.y { :north } else { :south },
  ]
  rng.shuffle(edit legs)
  course = legs.flat_map(leg => List.filled(rng.between(2, 5), leg))
  lay_run(edit built, fitted, Spot { square: start, layer: :plumbing }, course, :pipe, pipe_height)
}

fn add_ceiling_seam(edit built: Structure, edit rng: Rng, fitted: Fittings?, start: Square) {
  claim if keeps_clear(old built, fitted) { keeps_clear(built, fitted) }
  claim if is_roofed(old built) { is_roofed(built) }

  course = List.filled(rng.between(2, 4), Direction.all[rng.below(4)])
  lay_run(
    edit built,
    fitted,
    Spot { square: start, layer: :ceiling },
    course,
    :ceiling_seam,
    ceiling_height,
  )
}

// Lays a run that falls along `course`. It ends early at an outside wall, a chimney or another run,
// and is left out if it can't leave its first square.
fn lay_run(
  edit built: Structure,
  fitted: Fittings?,
  start: Spot,
  course: [Direction],
  material: Material,
  top: Int,
) {
  proved require start.layer is not :roof and top < roof.eave_height
  claim if keeps_clear(old built, fitted) { keeps_clear(built, fitted) }
  claim if is_roofed(old built) { is_roofed(built) }

  if is_blocked(built, fitted, start, material) { return }
  var end = start, surface = Surface { material, height: top }
  for direction in course {
    next = Spot { square: end.square.step(direction) else break, layer: start.layer }
    if is_blocked(built, fitted, next, material) { break }
    surface.open_sides.push(direction)
    built.surfaces[end] = surface
    end = next
    surface = Surface {
      material,
      height: surface.height - sag_per_square,
      open_sides: [grid.opposite(direction)],
    }
  }

  if end != start { built.surfaces[end] = surface }
}

fn is_blocked(built: Structure, fitted: Fittings?, spot: Spot, material: Material) -> Bool {
  fittings.is_chimney(fitted, spot.square)
    or (built.has(spot) and built.at(spot).material == material)
}
