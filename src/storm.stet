// The test storm, which soaks the whole roof once her repairs are made, and her marks for the job.
import ./grid { Square }
import ./house { Leak }
import ./job { Job }
import ./timing { minute, seconds_in }

const par_minutes_to_start = 20
const par_minutes_for_each_leak = 35
const par_minutes_for_flashing = 30

// `longest_soak` is the most ticks for which she kept water on the hole without a break.
pub data Outcome { leak: Leak, is_fixed: Bool, longest_soak: Size }

pub data Report {
  has_flashing: Bool,
  outcomes: List<Outcome>,
  wasted_repairs: List<Square>,
  ticks_taken: Size,
  spilled_ticks: Size,
}

pub table Merit | title: Str {
  watertight    | "Every leak fixed"
  thrifty       | "No wasted repairs"
  tidy          | "Floors kept dry"
  brisk         | "Done within par"
}

pub fn assess(work: Job) -> Report {
  // Every leak is reported, and it's fixed just if a repair is on its entry square.
  claim result.outcomes.size == work.house.secret_leaks().size
  claim every i, leak in work.house.secret_leaks() {
    result.outcomes[i].leak == leak and result.outcomes[i].is_fixed == work.repairs.has(leak.entry)
  }

  // Each path in the report is the way that water goes through this house from that hole.
  claim every outcome in result.outcomes { outcome.leak.runs_through(work.house.structure) }

  claim every outcome in result.outcomes {
    every stop in outcome.leak.route[1..] { not work.house.is_chimney(stop.spot.square) }
  }

  // A repair is called wasted just if there's no hole under it.
  claim every square: Square {
    result.wasted_repairs.has(square)
      == (work.repairs.has(square)
        and every leak in work.house.secret_leaks() { leak.entry != square })
  }

  // The owner is never told that the roof is sound while a hole is open, nor the other way round.
  claim result.has_earned(:watertight)
    == every leak in work.house.secret_leaks() { work.repairs.has(leak.entry) }

  // With more wasted repairs than leaks, she never gets a second star or a harder house.
  spec leak_count = work.house.secret_leaks().size
  spec has_guessed = work.repairs.count(square => not work.house.has_hole(square)) > leak_count
  claim result.is_guesswork() == has_guessed
  spec has_flashing = work.house.has_flashing()
  claim if has_guessed {
    result.stars() <= 1
      and result.next_leak_count() <= leak_count
      and result.next_has_flashing() == has_flashing
  }

  // The other stars and a harder house need a sound roof, found without guesswork. Par is 20
  // minutes, 35 for each leak and 30 for flashing.
  spec is_sound = result.has_earned(:watertight) and not has_guessed
  spec graduates = is_sound and leak_count == 4 and not has_flashing
  claim result.next_has_flashing() == (has_flashing or graduates)
  claim result.next_leak_count()
    == if graduates {
      1
    } else {
      min(if is_sound { leak_count + 1 } else { leak_count }, 4)
    }

  claim result.has_earned(:thrifty)
    == (is_sound and every square in work.repairs {
      any leak in work.house.secret_leaks() { leak.entry == square }
    })

  // Water that's still on its way counts as much as water that has arrived.
  spec covered = work.pans.flat_map(pan => pan.covers)
  claim result.has_earned(:tidy) == (is_sound and not work.water.ever_spills(work.house, covered))
  claim result.has_earned(:brisk)
    == (is_sound
      and seconds_in(work.water.now)
        <= 60 * (20 + 35 * leak_count + if has_flashing { 30 } else { 0 }))

  // The hose goes off and its water runs its course, which takes none of her time.
  drained = work.water.drained(work.house, work.covered_spots())

  Report {
    has_flashing: work.house.has_flashing(),
    outcomes: work.house.secret_leaks().map(leak => Outcome {
      leak,
      is_fixed: work.repairs.has(leak.entry),
      longest_soak: drained.longest_soak(leak.entry),
    }),
    wasted_repairs: work.repairs.filter(square => not work.house.has_hole(square)),
    ticks_taken: work.water.now,
    spilled_ticks: drained.spilled_ticks,
  }
}

pub fn Report.par_ticks(self) -> Int {
  for_flashing = if @has_flashing { par_minutes_for_flashing } else { 0 }
  (par_minutes_to_start + par_minutes_for_each_leak * @outcomes.size + for_flashing) * minute
}

pub fn Report.is_guesswork(self) -> Bool { @wasted_repairs.size > @outcomes.size }

// Leaving at once is cheap, clean and quick, so the other merits need a watertight roof. Marking
// every worn shingle is clean and quick too, so guesswork earns none of them.
pub fn Report.has_earned(self, merit: Merit) -> Bool {
  if merit is not :watertight and @is_guesswork() { return false }
  @outcomes.all(outcome => outcome.is_fixed) and match merit {
    :watertight => true
    :thrifty => @wasted_repairs.is_empty()
    :tidy => @spilled_ticks == 0
    :brisk => @ticks_taken <= @par_ticks()
  }
}

pub fn Report.stars(self) -> Int { Merit.all.count(merit => @has_earned(merit)) }

// A watertight job earns a harder house, unless it was guesswork.
fn Report.is_promoted(self) -> Bool { @has_earned(:watertight) and not @is_guesswork() }

// After the hardest plain house, she starts again with one leak, and flashing.
fn Report.starts_flashing(self) -> Bool {
  @is_promoted() and @outcomes.size == house.max_leaks and not @has_flashing
}

pub fn Report.next_has_flashing(self) -> Bool { @has_flashing or @starts_flashing() }

pub fn Report.next_leak_count(self) -> Int {
  if @starts_flashing() { return 1 }
  min(@outcomes.size + if @is_promoted() { 1 } else { 0 }, house.max_leaks)
}

// How long the slowest leak's water takes to reach the floor.
pub fn Report.storm_ticks(self) -> Int {
  @outcomes.flat_map(outcome => outcome.leak.route.map(stop => stop.ticks)).max()
    else panic("a house has a leak")
}
