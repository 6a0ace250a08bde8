// A brisk apprentice, who works uphill from each stain and only tests the worn shingles and the
// flashing that could feed one. She doesn't know how many leaks there are, their soak times, or
// anything about a square she hasn't seen.
import ./grid { Direction, Square }
import ./house { LeakCount }
import ./job { Job }
import ./roof
import ./sample { go_to, way_to }
import ./storm { Merit }
import ./structure { Layer, Spot }
import ./timing { minute }
import ./water { Patch }

fn seen_stains(work: Job) -> List<Square> {
  grid.all_squares().filter(square => work.has_seen_stain(square))
}

// She looks into each room that the owner names.
fn pan_every_stain(edit work: Job) {
  loop {
    unvisited = work.house.plan.rooms.filter(
      room => work.house.is_stained(room) and not work.seen.has((:rooms, room.northwest))
    )
    doors = work.house.plan.doors.filter(door => unvisited.any(room => room.borders(door)))
    bare = seen_stains(work).filter(stain => work.pan_at(:rooms, stain) is none)
    goal = (bare + doors).min_by(square => way_to(work, square).size) else return
    go_to(edit work, :rooms, goal)
    if bare.has(goal) { work.toggle_pan() }
  }
}

type Errand = look_at(Square) | test(Square) | rub_out(Square)

fn Errand.square(self) -> Square {
  match self {
    :look_at(square) | :test(square) | :rub_out(square) => square
  }
}

// What's left to do above a spot, and whether she has found a hole there.
data Catchment { errands: List<Errand> = [], has_hole: Bool = false }

// The squares that could have a hole.
fn suspects(work: Job) -> List<Square> {
  work.house.worn_shingles.keys() + sample.flashing_squares(work.house)
}

// Water comes down the boards, and a seam can take it as far as the nearest rafter on either side.
fn is_below_suspect(suspected: [Square], square: Square) -> Bool {
  rafter = square.y - square.y % 3
  (north, south) = if square.y == rafter {
    (rafter - 2, rafter + 2)
  } else {
    (rafter + 1, rafter + 2)
  }

  suspected.any(suspect => {
    roof.uphill(suspect.x) == roof.uphill(square.x)
      and roof.rise(suspect.x) >= roof.rise(square.x)
      and north <= suspect.y <= south
  })
}

fn survey(work: Job, suspected: [Square], spot: Spot) -> Catchment {
  if spot.layer is :framing and not is_below_suspect(suspected, spot.square) { return Catchment {} }
  if not work.seen.has((:attic, spot.square)) {
    return Catchment { errands: [:look_at(spot.square)] }
  }

  built = work.house.structure
  overhead = [Layer.framing, :plumbing, :ceiling].map(layer => Spot { square: spot.square, layer })
  beside = built.at(spot).open_sides
    .filter_map(side => spot.square.step(side))
    .filter(square => not work.house.is_chimney(square))
    .map(square => Spot { square, layer: spot.layer })
  feeders = (overhead + beside).filter(from => {
    if work.seen.has((:attic, from.square)) {
      built.next(from) == spot
    } else {
      built.run_from(spot) != from  // She can only tell that it isn't the way down.
    }
  })

  above = feeders.map(from => survey(work, suspected, from))
  var found = Catchment {
    errands: above.flat_map(it => it.errands),
    has_hole: above.any(it => it.has_hole),
  }

  if spot.layer is :framing and suspected.has(spot.square) {
    // Wet timber means a hole here or higher up, and no hole is above another leak's trail.
    if work.repairs.has(spot.square) {
      if found.has_hole { found.errands.push(:rub_out(spot.square)) }
      found.has_hole = true
    } else if not found.has_hole and not work.notes.has(spot) {
      found.errands.push(:test(spot.square))
    }
  }

  found
}

// Of the patches that cover her square, the one with the most worn shingles that are still
// untested.
fn best_patch(work: Job) -> Patch {
  untested = work.house.worn_shingles.keys()
    .filter(square => not work.notes.has(Spot { square, layer: :framing }))
  grid.all_squares()
      .map(center => Patch { center })
      .filter(patch => patch.covers(work.square))
      .max_by(patch => untested.count(square => patch.covers(square)))
    else panic("a patch covers its own center")
}

// The ticks that water takes to get from the patch to a square, as the roof's arrows show.
fn runoff_ticks(work: Job, patch: Patch, square: Square) -> Int? {
  if patch.covers(square) { return 0 }
  feeders = Direction.all.filter_map(side => square.step(side)).filter(from => {
    work.house.structure.next(Spot { square: from, layer: :roof }) == Spot { square, layer: :roof }
  })

  1 + try feeders.filter_map(from => runoff_ticks(work, patch, from)).min()
}

// This is none if the hose's water doesn't come to the square.
fn soak_delay(work: Job, square: Square) -> Int? { runoff_ticks(work, try work.hose, square) }

fn untested_flashing(work: Job) -> List<Square> {
  sample.flashing_squares(work.house)
    .filter(square => not work.notes.has(Spot { square, layer: :framing }))
}

// Of the patches whose water comes to her square, the one that soaks the most untested flashing.
fn best_soak(work: Job) -> Patch {
  untested = untested_flashing(work)
  grid.all_squares()
      .map(center => Patch { center })
      .filter(
        patch => (patch.center.y - work.square.y).abs() <= 2
          and runoff_ticks(work, patch, work.square) is not none
      )
      .max_by(
        patch => (
          untested.count(square => runoff_ticks(work, patch, square) is not none),
          patch.covers(work.square),
        )
      )
    else panic("a patch covers its own center")
}

// Moving the hose takes a minute, so she leaves it running while it covers the next shingle. She
// gives flashing the eight minutes that the help asks for.
fn test_overhead(edit work: Job) {
  if work.house.is_flashing(work.square) {
    delay = soak_delay(work, work.square) else return work.start_hose(best_soak(work))
    while work.water.now + 2 <= work.test_began + delay + 8 * minute { work.touch() }
  } else if not (work.hose is some(patch) and patch.covers(work.square)) {
    work.start_hose(best_patch(work))
  }

  work.touch()
  if work.notes[Spot { square: work.square, layer: :framing }].feel is not :dry {
    work.toggle_repair()
  }
}

// She goes straight there, unless the chimney may be in the way.
fn toward(work: Job, to: Square) -> Direction {
  from = work.square
  if work.house.has_flashing() { return way_to(work, to)[0] }
  Direction.all.max_by(side => side.dx * (to.x - from.x) + side.dy * (to.y - from.y))
    else panic("there are four")
}

// The nearest. But while flashing soaks she looks around that slope, and then feels under it,
// before she does anything that could move the hose.
fn next_errand(work: Job, errands: [Errand]) -> Errand? {
  soaking = untested_flashing(work).filter(square => soak_delay(work, square) is not none)
  errands.min_by(errand => {
    is_near = soaking.any(square => roof.uphill(square.x) == roof.uphill(errand.square().x))
    turn = if is_near and errand is :look_at(_) {
      0
    } else if soaking.has(errand.square()) {
      1
    } else {
      2
    }

    (turn, errand.square().steps_to(work.square))
  })
}

fn solve(edit work: Job) {
  pan_every_stain(edit work)
  go_to(edit work, :roof, work.house.plan.ladder)
  work.climb_down()
  stains = seen_stains(work)
  suspected = suspects(work)
  loop {
    errands =
      stains.flat_map(square => survey(work, suspected, Spot { square, layer: :floor }).errands)
    errand = next_errand(work, errands) else return
    match errand {
      :look_at(square) => work.walk(toward(work, square))
      :test(square) => {
        go_to(edit work, :attic, square)
        test_overhead(edit work)
      }
      :rub_out(square) => {
        go_to(edit work, :attic, square)
        work.toggle_repair()
      }
    }
  }
}

fn merits_missed(number: u32, count: LeakCount, has_flashing: Bool = false) -> List<Merit> {
  var work = Job.new(house.generate(number, count, has_flashing))
  solve(edit work)
  report = storm.assess(work)
  Merit.all.filter(merit => not report.has_earned(merit))
}

test "all four stars can be earned in one job" (number: u32, count: LeakCount) {
  set_time_limit(120s)
  expect merits_missed(number, count) == []
}

test "all four stars can be earned in a flashing house" (number: u32, count: LeakCount) {
  set_time_limit(120s)
  expect merits_missed(number, count, has_flashing: true) == []
}

// Par is tightest with one leak. Of the houses from 0 to 999,999, these are among the slowest, or
// were with other decoys.
test "par can be met in the hardest houses" {
  number: u32 = each(
    16527,
    77650,
    32301,
    57027,
    11715,
    88897,
    77093,
    794437,
    915694,
    942053,
    1639,
    64647,
    128227,
    230897,
    311876,
    800057,
    871805,
  )
  expect merits_missed(number, 1) == []
}

// These are among the slowest, too.
test "par can be met in the hardest flashing houses" {
  (number, count) = each((10199, 1), (39803, 1), (155610, 1), (167141, 1), (6487, 2), (13716, 2))
  expect merits_missed(u32(number), count, has_flashing: true) == []
}
