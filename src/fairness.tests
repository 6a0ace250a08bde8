// A patient apprentice, who goes by the help's advice and never looks at the house's leaks.
import ./grid { Direction, Square }
import ./house { LeakCount }
import ./job { Job }
import ./sample { go_to }
import ./storm
import ./structure { Spot }
import ./water { Dampness, Patch }

fn pan_every_stain(edit work: Job) {
  for room in copy work.house.plan.rooms {
    go_to(edit work, :rooms, room.northwest)
    for stain in grid.all_squares()
        .filter(square => room.holds(square) and work.has_seen_stain(square)) {
      go_to(edit work, :rooms, stain)
      work.toggle_pan()
    }
  }
}

fn feel_overhead(edit work: Job, square: Square) -> Dampness {
  go_to(edit work, :attic, square)
  work.touch()
  work.notes[Spot { square, layer: :framing }].feel
}

// The neighbors whose timber falls toward this square's, as the screen's arrows show.
fn feeders(work: Job, square: Square) -> List<Square> {
  Direction.all.filter_map(side => square.step(side)).filter(beside => {
    work.house.structure.next(Spot { square: beside, layer: :framing })
      == Spot { square, layer: :framing }
  })
}

// Timber that's only damp is from an earlier test, and what fed it may have dried already.
fn is_highest_wet(edit work: Job, square: Square) -> Bool {
  if feel_overhead(edit work, square) is not :wet { return false }
  for feeder in feeders(work, square) {
    if feel_overhead(edit work, feeder) is not :dry { return false }
  }

  true
}

fn is_sheltered(work: Job, square: Square) -> Bool {
  sample.chimney_squares(work.house).any(at => at.y == square.y and (at.x < 12) == (square.x < 12))
}

// A patch on the ridge wets three rows of both slopes. She doesn't wait for one test to dry before
// the next.
fn solve(edit work: Job) {
  pan_every_stain(edit work)
  go_to(edit work, :roof, work.house.plan.ladder)
  worn = grid.all_squares().filter(square => work.house.worn_shingles.has(square))
  for y in 0..grid.depth by 3 {
    work.start_hose(Patch { center: Square { x: 11, y } })
    for _ in 0..2 { work.wait() }
    for suspect in worn.filter(square => (square.y - y).abs() <= 1) {
      if is_highest_wet(edit work, suspect) {
        go_to(edit work, :attic, suspect)
        work.toggle_repair()
      }
    }
  }

  // The ridge's water is too brief for flashing, and misses what's below the chimney.
  for suspect in sample.flashing_squares(work.house) + worn.filter(it => is_sheltered(work, it)) {
    if work.repairs.has(suspect) { continue }
    work.start_hose(Patch { center: suspect })
    for _ in 0..4 { work.wait() }
    if is_highest_wet(edit work, suspect) {
      go_to(edit work, :attic, suspect)
      work.toggle_repair()
    }
  }
}

test "every house can be solved, with no wasted repair or wet floor" (
  number: u32,
  count: LeakCount,
  has_flashing: Bool,
) {
  set_time_limit(120s)
  var work = Job.new(house.generate(number, count, has_flashing))
  solve(edit work)
  report = storm.assess(work)
  expect report.has_earned(:watertight) and report.has_earned(:thrifty) and report.has_earned(:tidy)
}
