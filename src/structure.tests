import ./sample { lean_to, spot, square }

test "water follows the rafter to its nail, and the pipe back to its end" {
  expect lean_to().route(square(1)).map(stop => (stop.spot, stop.ticks)) == [
    (spot(1, :roof), 0),
    (spot(1, :framing), 1),
    (spot(2, :framing), 4),
    (spot(3, :framing), 7),
    (spot(3, :plumbing), 10),
    (spot(2, :plumbing), 12),
    (spot(2, :ceiling), 14),
    (spot(2, :floor), 22),
  ]
}

test "sound shingles shed water to the gutter" {
  expect lean_to().next(spot(4, :roof)) == spot(5, :roof)
  expect lean_to().next(spot(5, :roof)) is none
}

test "water doesn't cross a gap, whichever side is closed" {
  var built = lean_to()
  built.surfaces[spot(each(1, 2), :framing)].open_sides.clear()
  expect built.next(spot(1, :framing)) == spot(1, :ceiling)
}

test "water doesn't run along a level surface" {
  var built = lean_to()
  built.surfaces[spot(2, :plumbing)].height = built.at(spot(3, :plumbing)).height
  expect built.next(spot(3, :plumbing)) == spot(3, :ceiling)
}

test "water takes the steeper of two ways down" {
  var built = lean_to()
  built.surfaces[spot(4, :plumbing)].height = 2900
  expect built.next(spot(3, :plumbing)) == spot(4, :plumbing)
}
