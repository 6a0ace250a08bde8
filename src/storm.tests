import random
import ./sample { go_to, leaky_lean_to, square }
import ./water { Patch }

fn after_marking(squares: [Square]) -> Job {
  var work = Job.new(leaky_lean_to())
  for marked in squares {
    go_to(edit work, :roof, marked)
    work.toggle_repair()
  }

  work
}

test "a repair on the entry square earns every star" {
  report = assess(after_marking([square(1)]))
  expect report.outcomes[0].is_fixed and report.stars() == 4 and report.storm_ticks() == 22
}

test "repairs all around the hole, and over the stain, fix nothing" {
  near_misses = [square(0), square(2), Square { x: 1, y: 1 }]
  report = assess(after_marking(near_misses))
  expect not report.outcomes[0].is_fixed and report.wasted_repairs == near_misses
  expect report.stars() == 0
}

test "a mark that was rubbed out doesn't count" {
  expect assess(after_marking([square(1), square(1)])).stars() == 0
}

test "a wasted repair, a wet floor and dawdling each cost their star" {
  lost: Merit = each(:thrifty, :tidy, :brisk)
  var work = after_marking(if lost is :thrifty { [square(1), square(2)] } else { [square(1)] })
  if lost is :tidy { work.start_hose(Patch { center: square(1) }) }
  for _ in 0..(if lost is :brisk { 28 } else { 5 }) { work.wait() }
  expect Merit.all.filter(merit => not assess(work).has_earned(merit)) == [lost]
}

test "of two leaks behind one stain, fixing one leaves the other" {
  var work = Job.new(house.generate(1, 4))
  for leak in work.house.secret_leaks().first_items(3).map(leak => leak.entry) {
    go_to(edit work, :attic, leak)
    work.toggle_repair()
  }

  expect assess(work).outcomes.map(outcome => outcome.is_fixed) == [true, true, true, false]
}

// She marks every hole, sets pans along the leaks' paths, and hoses at or above some of the holes.
fn after_hosing(number: u32, count: house.LeakCount, has_flashing: Bool) -> Job {
  var rng = random.stream(number, count)
  var work = Job.new(house.generate(number, count, has_flashing))
  leaks = copy work.house.secret_leaks()
  for leak in leaks {
    go_to(edit work, :attic, leak.entry)
    work.toggle_repair()
  }

  for _ in 0..rng.between(1, 3) {
    leak = leaks[rng.below(count)]
    if rng.chance(0.5) {
      go_to(edit work, :attic, leak.route[rng.below(leak.route.size)].spot.square)
    } else {
      go_to(edit work, :rooms, leak.stain)
    }

    if rng.chance(0.7) { work.toggle_pan() }
    ridge = Square { x: 11, y: leak.entry.y }
    work.start_hose(Patch { center: if rng.chance(0.5) { leak.entry } else { ridge } })
    for _ in 0..rng.below(6 + 2 * leak.soak_minutes) { work.touch() }
  }

  work
}

test "calling the storm early spills just as much as waiting for the house to drain" (
  number: u32,
  count: house.LeakCount,
) {
  set_time_limit(120s)
  var work = after_hosing(number, count, each(false, true))
  (report, called_at) = (assess(work), work.water.now)
  work.stop_hose()
  for _ in 0..30 { work.wait() }
  expect work.water.drops.is_empty()
  expect report.spilled_ticks == work.water.spilled_ticks and report.ticks_taken == called_at
  expect report.has_earned(:tidy) == not work.water.last_wet.keys().any(at => at.layer is :floor)
}
