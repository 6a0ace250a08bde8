// Until the storm, the screen shows only what she has seen, heard or felt.
import random { Rng }
import extra/tui
import ./app { App, Mode }
import ./grid { Square }
import ./harness { Game, Press }
import ./house { House, Leak, LeakCount }
import ./job { Job, Level }
import ./sample
import ./structure { Layer, Spot, Structure }
import ./timing { minute }
import ./water { Patch, Water }

// What she can see from where she stands. This is from the notes, and doesn't ask the Job.
fn in_sight(work: Job) -> List<Square> {
  here = work.square
  rooms = work.house.plan.rooms.filter(room => {
    room.holds(here)
      or grid.Direction.all.any(side => here.step(side) is some(to) and room.holds(to))
  })

  grid.all_squares().filter(square => match work.level {
    :rooms => rooms.any(room => room.borders(square))
    :attic => F64((square.x - here.x).pow(2) + (square.y - here.y).pow(2)).sqrt() < 3.5
    :roof => true
  })
}

// She can tell which way a surface falls, so the squares beside those she has seen are kept too.
// She knows the chimney and the lie of the roof from the start.
fn other_structure(work: Job, other: Structure) -> Structure {
  var built = work.house.structure
  for square in grid.all_squares() {
    beside = grid.Direction.all.filter_map(side => square.step(side)) + [square]
    if beside.any(near => near == work.square or work.seen.has((:attic, near))) { continue }
    if work.house.is_chimney(square) { continue }
    for layer in Layer.all.filter(layer => layer is not :roof) {
      spot = Spot { square, layer }
      if other.has(spot) {
        built.surfaces[spot] = other.at(spot)
      } else {
        _ = built.surfaces.swap_remove(spot)
      }
    }
  }

  built
}

// The same rooms are stained, and a stain that she has seen stays put. But each has one or two
// leaks, from holes anywhere, which need any soak.
fn other_leaks(edit rng: Rng, work: Job) -> List<Leak> {
  squares = grid.all_squares().filter(square => not work.house.is_chimney(square))
  var leaks = List<Leak>()
  for room in work.house.plan.rooms {
    inside = squares.filter(square => room.holds(square))
    var stains = inside.filter(square => work.house.has_stain(square))
    if not stains.is_empty() and not work.seen.has((:rooms, room.northwest)) {
      stains = rng.sample(inside, rng.between(1, 2))
    }

    for stain in stains {
      for entry in rng.sample(squares, rng.between(1, 2)) {
        soak_minutes = if work.house.is_flashing(entry) { rng.between(3, 8) } else { 0 }
        route = work.house.structure.route(entry, soak_minutes * minute)
        leaks.push(Leak { entry, stain, route, soak_minutes })
      }
    }
  }

  leaks
}

// All that's left is the water on the roof, if she's there, and the drips that she can see.
// Every soak is forgotten.
fn visible_water(work: Job) -> Water {
  sight = in_sight(work)
  drops = work.water.drops.filter(drop => work.level is :roof and drop.spot.layer is :roof)
  landings = work.water.landings.filter(
    spot => sight.has(spot.square) and match work.level {
      :rooms => spot.layer is :floor
      :attic => spot.layer is :plumbing | :ceiling
      :roof => false
    }
  )

  water.made_up(work.water.now, drops, landings)
}

fn has_drip_in_sight(work: Job) -> Bool { not visible_water(work).landings.is_empty() }

fn with_other_secrets(edit rng: Rng, state: App, other: House) -> App {
  work = state.job
  has_seen_roof = work.seen.has((:roof, work.house.plan.ladder))
  home = house.made_up(
    work.house,
    other_structure(work, other.structure),
    other_leaks(edit rng, work),
    if has_seen_roof { work.house.worn_shingles } else { other.worn_shingles },
  )

  App { ..state, job: job.made_up(work, home, visible_water(work)) }
}

type Outing { state: App, seen: Set<(Level, Square)> = Set() }

fn Outing.look(edit self) {
  for square in in_sight(@state.job) { @seen.add((@state.job.level, square)) }
}

fn Outing.walk_to(edit self, goal: Square) {
  for direction in sample.way_to(@state.job, goal) {
    @state.perform(:walk(direction))
    @look()
  }
}

// She keeps to the leaks' paths, since that's where there's something to give away.
fn Outing.wander(edit self, edit rng: Rng) {
  leak = rng.choice(@state.job.house.secret_leaks()) else panic("a house has a leak")
  if rng.chance(0.3) { @state.perform(:start_hose(Patch { center: leak.entry })) }
  if rng.chance(0.3) {
    @walk_to(@state.job.house.plan.ladder)
    @state.perform(if rng.chance(0.7) { :climb_up } else { :climb_down })
    @look()
  }

  on_path = leak.route[rng.below(leak.route.size)].spot.square
  if rng.chance(0.5) {
    @walk_to(
      if @state.job.level is :rooms {
        leak.stain
      } else if rng.chance(0.3) {
        leak.entry
      } else {
        on_path
      }
    )
  }
}

// What a key may change, other than by what she feels or hears.
fn effects(state: App) -> (Text, Mode, Level, Square, Size, List<Square>, Patch?) {
  work = state.job
  (state.message, state.mode, work.level, work.square, work.water.now, work.repairs, work.hose)
}

const tried_keys: List<Text> = [
  "t", "t", "p", "x", "w", "w", "k", "k", "o", "u", "d", "hh", "h", "s", "q", "?",
]

// At each step of a random job, all that she doesn't know is swapped for something else, and the
// screen has to stay the same.
test "the screen and the keys depend only on what she has seen, heard or felt" (
  number: u32,
  count: LeakCount,
  has_flashing: Bool,
) {
  set_time_limit(120s)
  var rng = random.stream(number, count)
  var outing = Outing { state: App.new(house.generate(number, count, has_flashing)) }
  other = house.generate(number +% 1, 1)
  outing.look()
  for _ in 0..15 {
    outing.state.sketch = Level.all[rng.below(3)]
    var real = Game { state: outing.state }
    var twin = Game { state: with_other_secrets(edit rng, outing.state, other) }
    expect real.frame_after("").runs() == twin.frame_after("").runs()

    key = tried_keys[rng.below(tried_keys.size)]
    (screen, twin_screen) = (real.frame_after(key), twin.frame_after(key))
    if real.state.mode is not :working { expect screen.runs() == twin_screen.runs() }

    // A watch may also end on a drip that she sees.
    (work, twin_work) = (real.state.job, twin.state.job)
    has_watched_drip = key == "k" and (has_drip_in_sight(work) or has_drip_in_sight(twin_work))
    if work.notes == twin_work.notes and work.pans == twin_work.pans and not has_watched_drip {
      expect effects(real.state) == effects(twin.state)
    }

    outing.state = App { ..real.state, mode: :working }
    outing.look()
    outing.wander(edit rng)
    expect outing.state.job.seen == outing.seen
  }
}

type Runs = List<List<tui.Run>>

// The two houses differ only in that one's hole is a square further down the same rafter. With the
// hose off nothing tells them apart. With it running steadily only a touch does, though she could
// fairly time the last drip after turning it off.
test "the screen doesn't give the hole away" (presses: List<Press>, is_hosing: Bool) {
  set_time_limit(120s)
  var frames = List<List<Runs>>()
  for hole in [sample.square(1), sample.square(2)] {
    var game = Game.new(house.with_holes(sample.leaky_lean_to(), [hole])), seen = List<Runs>()
    _ = game.press("uud")
    _ = game.walk_to(sample.square(1))
    if is_hosing { _ = game.press("hhwwww") }
    for press in presses.first_items(30) {
      if press is :storm | :hose or (is_hosing and press is :touch | :hose_off) { continue }
      seen.push(game.frame_after(press.keys).runs())
    }

    frames.push(seen)
  }

  expect frames[0] == frames[1]
}

test "nothing before the storm tells her that she has wasted too many repairs" {
  keys = each("", "t", "s", "?", "h", "\t")
  var frames = List<List<Runs>>()

  // Her two marks are guesswork just if neither is on the hole.
  for hole in [sample.square(1), sample.square(2)] {
    var game = Game.new(house.with_holes(sample.leaky_lean_to(), [hole])), seen = List<Runs>()
    _ = game.press("uu")
    for x in [1, 0] {
      _ = game.walk_to(sample.square(x))
      seen.push(game.frame_after("x").runs())
    }

    frames.push(seen + [game.frame_after(keys).runs()])
  }

  expect frames[0] == frames[1]
}
