import ./sample { go_to, leaky_lean_to, square }
import ./water { Patch }

fn after_marking(squares: [Square]) -> Job {
  var work = Job.new(leaky_lean_to())
  for marked in squares {
    go_to(edit work, :roof, marked)
    work.toggle_repair()
  }

  work
}

test "a repair on the entry square earns every star" {
  report = assess(after_marking([square(1)]))
  expect report.outcomes[0].is_fixed and report.stars() == 4 and report.storm_ticks() == 22
}

test "repairs all around the hole, and over the stain, fix nothing" {
  near_misses = [square(0), square(2), Square { x: 1, y: 1 }]
  report = assess(after_marking(near_misses))
  expect not report.outcomes[0].is_fixed and report.wasted_repairs == near_misses
  expect report.stars() == 0
}

test "a mark that was rubbed out doesn't count" {
  expect assess(after_marking([square(1), square(1)])).stars() == 0
}

test "a wasted repair, a wet floor and dawdling each cost their star" {
  lost: Merit = each(:thrifty, :tidy, :brisk)
  var work = after_marking(if lost is :thrifty { [square(1), square(2)] } else { [square(1)] })
  if lost is :tidy { work.start_hose(Patch { center: square(1) }) }
  for _ in 0..(if lost is :brisk { 28 } else { 5 }) { work.wait() }
  expect Merit.all.filter(merit => not assess(work).has_earned(merit)) == [lost]
}

test "of two leaks behind one stain, fixing one leaves the other" {
  var work = Job.new(house.generate(1, 4))
  for leak in work.house.secret_leaks().first_items(3).map(leak => leak.entry) {
    go_to(edit work, :attic, leak)
    work.toggle_repair()
  }

  expect assess(work).outcomes.map(outcome => outcome.is_fixed) == [true, true, true, false]
}
