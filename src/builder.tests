fn built(seed: u32) -> Structure {
  var rng = random.new(seed)
  build(edit rng)
}

test "the layers of every square are stacked in order" (seed: u32) {
  house = built(seed)
  for square in grid.all_squares() {
    layers = Layer.all.filter(layer => house.has(Spot { square, layer }))
    expect layers.filter(layer => layer is not :plumbing) == [:roof, :framing, :ceiling, :floor]
    heights = layers.map(layer => house.at(Spot { square, layer }).height)
    for i in 1..heights.size { expect heights[i] < heights[i - 1] }
  }
}

test "the shingles shed water straight to the nearer eave" {
  house = built(1)
  on_roof = [0, 11, 12, 23].map(x => house.next(Spot { square: Square { x, y: 4 }, layer: :roof }))
  expect on_roof.map(spot => spot?.square.x) == [none, 10, 13, none]
}

test "a board seam leads to a rafter" (seed: u32) {
  house = built(seed)
  for spot, surface in house.surfaces {
    if surface.material is :board_seam {
      next = house.next(spot) else panic("the water stopped")
      expect next.square.x == spot.square.x
      expect house.at(next).material is :board_seam | :rafter
    }
  }
}

test "water from any hole comes through the ceiling to the floor" (seed: u32, hole: Square) {
  layers = built(seed).route(hole).map(stop => stop.spot.layer)
  expect layers.first_items(2) == [:roof, :framing] and layers.last_items(2) == [:ceiling, :floor]
}

test "a house has every material" {
  house = built(u32(each(1..20)))
  expect Material.all.all(material => house.surfaces.any((_, it) => it.material == material))
}
