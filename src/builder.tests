import ./roof
import ./sample { placed }

fn built_from(seed: u32, fitted: Fittings? = none) -> Structure {
  var rng = random.new(seed)
  build(edit rng, fitted)
}

test "the layers of every square are stacked in order, and a chimney has none" (seed: u32) {
  fitted: Fittings? = each(none, placed(seed).1)
  built = built_from(seed, fitted)
  for square in grid.all_squares() {
    layers = Layer.all.filter(layer => built.has(Spot { square, layer }))
    if fittings.is_chimney(fitted, square) {
      expect layers == []
      continue
    }

    expect layers.filter(layer => layer is not :plumbing) == [:roof, :framing, :ceiling, :floor]
    heights = layers.map(layer => built.at(Spot { square, layer }).height)
    for i in 1..heights.size { expect heights[i] < heights[i - 1] }
  }
}

test "the shingles shed water straight to the nearer eave" {
  built = built_from(1)
  on_roof = [0, 11, 12, 23].map(x => built.next(Spot { square: Square { x, y: 4 }, layer: :roof }))
  expect on_roof.map(spot => spot?.square.x) == [none, 10, 13, none]
}

test "a board seam leads to a rafter" (seed: u32) {
  built = built_from(seed, each(none, placed(seed).1))
  for spot, surface in built.surfaces {
    if surface.material is :board_seam {
      next = built.next(spot) else panic("the water stopped")
      expect next.square.x == spot.square.x
      expect built.at(next).material is :board_seam | :rafter
    }
  }
}

test "water from any hole comes through the ceiling to the floor" (seed: u32, hole: Square) {
  layers = built_from(seed).route(hole).map(stop => stop.spot.layer)
  expect layers.first_items(2) == [:roof, :framing] and layers.last_items(2) == [:ceiling, :floor]
}

fn missing_materials(built: Structure) -> List<Material> {
  Material.all.filter(material => not built.surfaces.any((_, it) => it.material == material))
}

test "a house has every material, but for flashing in a plain one" {
  seed = u32(each(1..20))
  expect missing_materials(built_from(seed)) == [:flashing]
  expect missing_materials(built_from(seed, placed(seed).1)) == []
}

// The squares that water crosses from a spot on the roof to the gutter.
fn runoff(built: Structure, from: Square) -> List<Square> {
  next = built.next(Spot { square: from, layer: :roof }) else return [from]
  [from] + runoff(built, next.square)
}

test "on the roof, water goes round the chimney and stays in the rows beside it" (seed: u32) {
  fitted = placed(seed).1
  built = built_from(seed, fitted)
  corner = fitted.chimney.northwest
  for from in grid.all_squares().filter(square => not fitted.chimney.holds(square)) {
    is_above =
      roof.uphill(from.x) == roof.uphill(corner.x) and roof.rise(from.x) > roof.rise(corner.x)
    row = match from.y - corner.y {
      0 if is_above => from.y - 1
      1 if is_above => from.y + 1
      else => from.y
    }

    way = runoff(built, from)
    expect way.last() == Square { x: if from.x < 12 { 0 } else { 23 }, y: row }
    expect way.size == roof.rise(from.x) + 1 + (row - from.y).abs()
    expect not way.any(square => fitted.chimney.holds(square))
    material = built.at(Spot { square: from, layer: :roof }).material
    expect (material is :flashing) == fitted.is_flashing(from)
  }
}

test "indoors, water goes round the chimney, and only leaves the timber at a nail or an eave" (
  seed: u32,
) {
  fitted = placed(seed).1
  built = built_from(seed, fitted)
  for hole in grid.all_squares().filter(square => not fitted.chimney.holds(square)) {
    spots = built.route(hole).map(stop => stop.spot)
    expect spots.last()?.layer == :floor and not spots.any(it => fitted.chimney.holds(it.square))
    drip = spots.last_where(spot => spot.layer is :framing) else panic("it missed the timber")
    expect built.at(drip).has_nail or roof.rise(drip.square.x) == 0
  }
}
