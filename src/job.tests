import random
import ./sample { go_to, leaky_lean_to, spot, square }

// The same apprentice, with all that she has found out, in another house.
pub fn made_up(job: Job, take home: House, take wet: Water) -> Job {
  Job { ..job, house: home, water: wet }
}

test "walls stop her in the rooms, and the attic is open" {
  var job = Job.new(leaky_lean_to())
  corner = job.house.plan.rooms[0].southeast
  go_to(edit job, :rooms, corner)
  before = job.water.now
  expect job.walk(:east) fails :wall
  expect job.square == corner and job.water.now == before

  go_to(edit job, :attic, corner)
  job.walk(:east)
  expect job.square == corner.step(:east)
}

test "the chimney stops her on every level, and cuts off no other square" (number: u32) {
  set_time_limit(120s)
  var job = Job.new(house.generate(number, 1, has_flashing: true))
  chimney = sample.chimney_squares(job.house)
  for level in Level.all {
    // She can walk all the way round it, so any way that it blocks has a detour.
    for around in grid.all_squares() {
      is_touching = chimney.any(at => (at.x - around.x).abs() <= 1 and (at.y - around.y).abs() <= 1)
      if not is_touching or chimney.has(around) { continue }
      go_to(edit job, level, around)
      before = job.water.now
      for side in Direction.all.filter(side => around.step(side) is some(to) and chimney.has(to)) {
        expect job.walk(side) fails :chimney
      }

      expect job.square == around and job.water.now == before
    }
  }
}

test "she can't walk off the roof" {
  var job = Job.new(leaky_lean_to())
  go_to(edit job, :roof, square(0))
  expect job.walk(each(Direction.north, Direction.west)) fails :edge
}

test "the ladder joins the three levels, and climbing and crawling take time" {
  var job = Job.new(leaky_lean_to())
  expect job.climb_down() fails :no_such_level
  job.climb_up()
  job.walk(:east)
  expect job.climb_up() fails :off_ladder
  job.walk(:west)
  job.climb_up()
  expect job.climb_up() fails :no_such_level
  expect job.level is :roof and job.water.now == 3 * minute
}

fn seconds_for<E>(edit job: Job, action: fn(edit Job) fails E) -> Int {
  before = job.water.now
  action(edit job)
  15 * (job.water.now - before)
}

test "each thing that she does takes as long as the notes say" {
  var job = Job.new(leaky_lean_to())
  for (level, seconds) in [(Level.rooms, 15), (Level.attic, 30), (Level.roof, 15)] {
    go_to(edit job, level, job.house.plan.ladder)
    expect seconds_for(edit job, (edit it) => it.walk(:north)) == seconds
    expect seconds_for(edit job, (edit it) => it.touch()) == 30
  }

  job.walk(:south)
  expect seconds_for(edit job, (edit it) => it.climb_down()) == 60
  expect seconds_for(edit job, (edit it) => it.toggle_pan()) == 15
  expect seconds_for(edit job, (edit it) => it.start_hose(Patch { center: square(9) })) == 60
  expect seconds_for(edit job, (edit it) => it.wait()) == 120
  expect seconds_for(edit job, (edit it) => it.stop_hose()) == 0
  expect seconds_for(edit job, (edit it) => it.toggle_repair()) == 0
  expect seconds_for(edit job, (edit it) => it.climb_up()) == 60
}

test "she finds a stain by going into its room" {
  var job = Job.new(leaky_lean_to())
  expect not job.has_seen_stain(square(2))
  go_to(edit job, :attic, square(2))
  expect not job.has_seen_stain(square(2))
  go_to(edit job, :rooms, job.house.plan.rooms[0].southeast)
  expect job.has_seen_stain(square(2)) and not job.has_seen_stain(square(1))
}

test "from a doorway she sees into both rooms, and from a room into no other" {
  var job = Job.new(leaky_lean_to())
  rooms = job.house.plan.rooms
  go_to(edit job, :rooms, job.house.plan.doors[0])
  expect rooms.filter(room => job.can_see(room.southeast)) == rooms[0..2]
  job.walk(:west)
  expect rooms.filter(room => job.can_see(room.southeast) or job.can_see(room.northwest))
    == rooms[0..1]
}

test "her torch lights three squares, and she remembers what it lit" {
  var job = Job.new(leaky_lean_to())
  go_to(edit job, :attic, square(0))
  expect job.can_see(square(3)) and not job.can_see(square(4))
  expect job.seen.has((:attic, job.house.plan.ladder)) and not job.seen.has((:attic, square(23)))
}

fn feel(job: Job, at: Spot) -> Dampness? { job.notes.get(at)?.feel }

test "she feels the water only once it has arrived" {
  var job = Job.new(leaky_lean_to())
  go_to(edit job, :attic, square(3))
  job.start_hose(Patch { center: square(1) })
  job.touch()
  expect feel(job, spot(3, :framing)) == :dry

  job.wait()
  expect feel(job, spot(3, :framing)) == :dry  // A note doesn't change by itself.
  job.touch()
  expect [Layer.framing, :plumbing, :ceiling].map(layer => feel(job, spot(3, layer)))
    == [:wet, :wet, :dry]
  expect job.notes.size == 3
}

fn layers_felt(level: Level) -> List<Layer> {
  var job = Job.new(leaky_lean_to())
  go_to(edit job, level, square(3))
  job.touch()
  job.notes.keys().map(at => at.layer)
}

test "from each level she feels only what her hands can reach" {
  expect layers_felt(:rooms) == [:ceiling, :floor]
  expect layers_felt(:attic) == [:framing, :plumbing, :ceiling]
  expect layers_felt(:roof) == [:roof]
}

test "wood from an earlier test is still wet during the next, when the pipe has dried" {
  var job = Job.new(leaky_lean_to())
  go_to(edit job, :attic, square(3))
  job.start_hose(Patch { center: square(1) })
  job.wait()
  job.start_hose(Patch { center: square(20) })
  for _ in 0..7 { job.wait() }
  job.touch()
  expect feel(job, spot(3, :framing)) == :wet and feel(job, spot(3, :plumbing)) == :dry

  job.stop_hose()
  expect job.stop_hose() fails :hose_is_off
  for _ in 0..24 { job.wait() }
  job.touch()
  expect feel(job, spot(3, :framing)) == :dry
}

test "a pan under a drip rings when the water arrives, and keeps what's below it dry" {
  var job = Job.new(leaky_lean_to())
  go_to(edit job, :attic, square(3))
  job.toggle_pan()
  job.start_hose(Patch { center: square(1) })
  expect job.pans[0].spell is none and not job.sees_drip(square(3))

  for _ in 0..10 { job.wait() }
  expect job.pans[0].spell?.first == job.test_began + 11 and job.pans[0].is_ringing(job.water.now)
  expect job.sees_drip(square(3)) and not job.sees_drip(square(1))
  expect not job.water.last_wet.has(spot(3, :plumbing)) and job.water.spilled_ticks == 0

  job.toggle_pan()
  for _ in 0..3 { job.wait() }
  expect job.pans.is_empty() and job.water.spilled_ticks > 0
}

test "a pan in a room saves the floor but not the ceiling" {
  var job = Job.new(leaky_lean_to())
  go_to(edit job, :rooms, square(2))
  job.toggle_pan()
  job.start_hose(Patch { center: square(1) })
  for _ in 0..10 { job.wait() }
  expect job.water.last_wet.has(spot(2, :ceiling)) and job.water.spilled_ticks == 0
  expect job.pans[0].is_ringing(job.water.now) and job.pan_at(:attic, square(2)) is none
}

test "she has three pans, and none can go on the roof" {
  var job = Job.new(leaky_lean_to())
  for x in 0..3 {
    go_to(edit job, :attic, square(x))
    job.toggle_pan()
  }

  job.walk(:south)
  expect job.toggle_pan() fails :out_of_pans
  go_to(edit job, :attic, square(1))
  job.toggle_pan()
  job.walk(:south)
  job.toggle_pan()
  expect job.pans.map(pan => pan.letter) == ['A', 'C', 'B']

  go_to(edit job, :roof, square(0))
  expect job.toggle_pan() fails :pan_on_roof
}

test "chalk doesn't stop the hose, and can't reach the roof from a room" {
  var job = Job.new(leaky_lean_to())
  expect job.toggle_repair() fails :roof_out_of_reach
  go_to(edit job, :attic, square(1))
  job.toggle_repair()
  job.start_hose(Patch { center: square(1) })
  job.touch()
  expect feel(job, spot(1, :framing)) == :wet
}

// She stands at `x` in the lean-to, just as the hose starts on its hole. The nail at 3 drips after
// 11 ticks, the pipe's end at 2 after 15, and the ceiling there after 23.
fn hosing_from(level: Level, x: grid.Column) -> Job {
  var job = Job.new(leaky_lean_to())
  go_to(edit job, level, square(x))
  job.start_hose(Patch { center: square(1) })
  job
}

// Keeps watch, and returns what ended it and the ticks that it took.
fn watch(edit job: Job) -> (News, Int) {
  before = job.water.now
  news = job.keep_watch()
  (news, job.water.now - before)
}

test "a watch ends with the tick in which a drip starts, and not for one that goes on or stops" {
  var job = hosing_from(:attic, 1)
  expect watch(edit job) == (:drip, 11) and watch(edit job) == (:drip, 4)
  expect watch(edit job) == (:nothing, 40) and job.sees_drip(square(2))
  job.stop_hose()
  expect watch(edit job) == (:nothing, 40) and not job.sees_drip(square(2))
  expect job.notes.is_empty() and job.square == square(1)
}

fn first_watch(level: Level, x: grid.Column) -> (News, Int) {
  var job = hosing_from(level, x)
  watch(edit job)
}

// Only a drip that she can see ends a watch.
test first_watch {
  :attic, 6  => (:drip, 11)
  :attic, 7  => (:nothing, 40)
  :rooms, 2  => (:drip, 23)
  :rooms, 22 => (:nothing, 40)
  :roof, 3   => (:nothing, 40)
}

test "a second drip on a square that's already dripping isn't news" {
  // The pipe now ends right under the nail.
  var built = leaky_lean_to().structure
  _ = built.surfaces.swap_remove(spot(2, :plumbing))
  var job = Job.new(house.rebuilt(leaky_lean_to(), built, [square(1)]))
  go_to(edit job, :attic, square(1))
  job.start_hose(Patch { center: square(1) })
  expect watch(edit job) == (:drip, 11) and not job.water.landings.has(spot(3, :ceiling))
  expect watch(edit job) == (:nothing, 40) and job.water.landings.has(spot(3, :ceiling))
}

test "a drip that stops during a watch ends it by starting again" {
  var job = hosing_from(:attic, 6)
  job.spend(20)
  job.start_hose(Patch { center: square(1) })
  expect job.sees_drip(square(3)) and watch(edit job) == (:drip, 11)
}

test "a pan ends a watch from anywhere when it starts to ring, and not after" {
  var job = Job.new(leaky_lean_to())
  go_to(edit job, :attic, square(3))
  job.toggle_pan()
  go_to(edit job, each(Level.all), square(each(3, 22)))
  job.start_hose(Patch { center: square(1) })
  expect watch(edit job) == (:pan, 11) and watch(edit job) == (:nothing, 40)
}

test "a drip in the last quarter of the tenth minute still counts" {
  (head_start, news) = each((0, News.nothing), (1, News.drip))
  var job = Job.new(house.with_one_hole(leaky_lean_to(), square(1), 8))
  go_to(edit job, :attic, square(3))
  job.start_hose(Patch { center: square(1) })
  job.spend(1 + head_start)
  expect watch(edit job) == (news, 40)
}

fn ringing_pans(job: Job) -> Set<Char> {
  Set.of(job.pans.filter(pan => pan.is_ringing(job.water.now)).map(pan => pan.letter))
}

fn squares_with_drips(job: Job) -> Set<Square> {
  Set.of(grid.all_squares().filter(at => job.sees_drip(at)))
}

// A plain model of a watch. She stands there, and looks and listens after each 15 seconds.
fn model_watch(edit job: Job) -> News {
  var seconds = 0
  while seconds < 600 {
    (heard, seen) = (ringing_pans(job), squares_with_drips(job))
    job.spend(1)
    seconds += 15
    if not heard.has_all(ringing_pans(job)) { return :pan }
    if not seen.has_all(squares_with_drips(job)) { return :drip }
  }

  :nothing
}

test "a watch ends when a plain model's does, and leaves the job as standing there would" (
  number: u32,
  count: house.LeakCount,
  has_flashing: Bool,
) {
  set_time_limit(120s)
  var rng = random.stream(number, count)
  var job = Job.new(house.generate(number, count, has_flashing))
  for _ in 0..3 {
    // She keeps to a leak's path, where there's something to see.
    leak = copy job.house.secret_leaks()[rng.below(count)]
    for is_setting_pan in [rng.chance(0.5), false] {
      level = Level.all[rng.below(if is_setting_pan { 2 } else { 3 })]
      on_path = leak.route[rng.below(leak.route.size)].spot.square
      go_to(edit job, level, if level is :rooms { leak.stain } else { on_path })
      if is_setting_pan { job.toggle_pan() }
    }

    job.start_hose(Patch { center: leak.entry })
    for _ in 0..3 {
      var model = copy job, standing = copy job
      (news, ticks) = watch(edit job)
      expect news == model_watch(edit model) and job == model
      standing.spend(ticks)
      expect job == standing and 1 <= ticks <= 40
      if job.hose is not none and rng.chance(0.2) { job.stop_hose() }
    }
  }
}
