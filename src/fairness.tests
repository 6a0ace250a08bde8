// A patient apprentice, who goes by the help's advice and never looks at the house's leaks.
import ./grid { Direction, Square }
import ./house { LeakCount }
import ./job { Job }
import ./sample { go_to }
import ./storm
import ./structure { Spot }
import ./water { Patch }

fn pan_every_stain(edit work: Job) {
  for room in copy work.house.plan.rooms {
    go_to(edit work, :rooms, room.northwest)
    for stain in grid.all_squares()
        .filter(square => room.holds(square) and work.has_seen_stain(square)) {
      go_to(edit work, :rooms, stain)
      work.toggle_pan()
    }
  }
}

fn feels_wet_overhead(edit work: Job, square: Square) -> Bool {
  go_to(edit work, :attic, square)
  work.touch()
  work.notes[Spot { square, layer: :framing }].feel is not :dry
}

// The neighbors whose timber falls toward this square's, as the screen's arrows show.
fn feeders(work: Job, square: Square) -> List<Square> {
  Direction.all.filter_map(side => square.step(side)).filter(beside => {
    work.house.structure.next(Spot { square: beside, layer: :framing })
      == Spot { square, layer: :framing }
  })
}

fn is_highest_wet(edit work: Job, square: Square) -> Bool {
  if not feels_wet_overhead(edit work, square) { return false }
  for feeder in feeders(work, square) {
    if feels_wet_overhead(edit work, feeder) { return false }
  }

  true
}

// A patch on the ridge wets three rows of both slopes. She doesn't wait for one test to dry before
// the next.
fn solve(edit work: Job) {
  pan_every_stain(edit work)
  go_to(edit work, :roof, work.house.plan.ladder)
  worn = grid.all_squares().filter(square => work.house.worn_shingles.has(square))
  for y in 0..grid.depth by 3 {
    work.start_hose(Patch { center: Square { x: 11, y } })
    for _ in 0..2 { work.wait() }
    for suspect in worn.filter(square => (square.y - y).abs() <= 1) {
      if is_highest_wet(edit work, suspect) {
        go_to(edit work, :attic, suspect)
        work.toggle_repair()
      }
    }
  }
}

test "every house can be solved, with no wasted repair or wet floor" (
  number: u32,
  count: LeakCount,
) {
  set_time_limit(120s)
  var work = Job.new(house.generate(number, count))
  solve(edit work)
  report = storm.assess(work)
  expect report.has_earned(:watertight) and report.has_earned(:thrifty) and report.has_earned(:tidy)
}
