// What the screen says of the hose.
import random
import ./grid { Square }
import ./harness { Game, arrow }
import ./house { House }
import ./job { Level }
import ./sample { flashing_squares, go_to, leaky_lean_to }
import ./screen_parts { clock, message, message_lines, sidebar_lines, squares_showing }
import ./water { Patch, Water }

// The sidebar's line about the hose.
fn hose_line(screen: Str) -> Text { sidebar_lines(screen)[3] }

fn minutes_shown(screen: Str) -> Int {
  hose_line(screen).words().get(1)?.to_int() else panic("the sidebar doesn't give the minutes")
}

test "h aims the hose without moving her, and Esc cancels" {
  var game = Game.new(leaky_lean_to())
  start = game.state.job.square
  expect game.press("h" + arrow(:north)).count("+") == 9
  expect game.press("\x1b").contains("Hose: off")
  expect game.press("h" + arrow(:west) + "\r").contains("Hose: 0 min, since 9:01")
  expect game.state.job.hose?.center == start.step(:west) and game.state.job.square == start
  expect game.press("o").contains("Hose: off")
}

test "the sidebar counts whole minutes of hose, whatever the clock says" {
  var game = Game.new(house.generate(36, 1, has_flashing: true))
  screen = game.press("u{arrow(:west).repeat(6)}tph{arrow(:west)}h")
  expect hose_line(screen) == "Hose: 0 min, since 9:05"

  early = game.press("wwwttp")
  expect clock(early) == "9:13" and hose_line(early) == "Hose: 7 min, since 9:05"
  expect hose_line(game.press("pt")) == "Hose: 8 min, since 9:05"
  expect game.press("t").contains("You feel around: board seam wet")
  expect hose_line(game.press("hh")) == "Hose: 0 min, since 9:15"
}

// What each of these keys takes in the rooms, in seconds. They come from NOTES.md.
table Pastime | key: Str | seconds: Int {
  pan         | "p"      | 15
  touch       | "t"      | 30
  wait        | "w"      | 120
  move_hose   | "hh"     | 60
  stop_hose   | "o"      | 0
}

type Pastimes = List<Pastime> where it.size <= 30

test "the hose's line agrees with a stopwatch" (has_flashing: Bool, pastimes: Pastimes) {
  set_time_limit(120s)
  var game = Game.new(house.generate(12, 1, has_flashing)), now = 0, started: Int? = none
  for pastime in [Pastime.pan, :move_hose] + pastimes {
    now += pastime.seconds
    if pastime is :move_hose { started = now }
    if pastime is :stop_hose { started = none }
    expect hose_line(game.press(pastime.key)) == match started {
      some(at) => "Hose: {(now - at) / 60} min, since {9 + at / 3600}:{(at / 60 % 60).zero_pad(2)}"
      none => "Hose: off"
    }
  }
}

// She stays where she is, a quarter of a minute at a time, until the sidebar shows these minutes.
fn hose_for(edit game: Game, minutes: Int) {
  while minutes_shown(game.press("")) < minutes { game.state.perform(:toggle_pan) }
}

test "once the sidebar shows eight minutes, the timber under a hole in the patch is wet" (
  number: u32,
) {
  set_time_limit(120s)
  var rng = random.new(number)
  home = house.generate(number, 1, has_flashing: true)
  hole = flashing_squares(home)[rng.below(10)]
  patches = grid.all_squares().map(center => Patch { center }).filter(patch => patch.covers(hole))
  var game = Game.new(house.with_one_hole(home, hole, 8))
  go_to(edit game.state.job, :attic, hole)

  // The hose may start in any quarter of a minute.
  _ = game.press("p".repeat(rng.below(4)))
  game.state.perform(:start_hose(patches[rng.below(patches.size)]))
  hose_for(edit game, 8)
  expect game.feel_timber() == "wet"
}

test "starting the hose in a flashing house allows for runoff, and so does the help" {
  var game = Game.new(house.generate(36, 1, has_flashing: true))
  screen = game.press("u{arrow(:west).repeat(6)}h{arrow(:east).repeat(8)}h")
  expect message_lines(screen)[0]
    == `"Water's on!" Give flashing eight unbroken minutes, or eleven below the patch.`

  early = game.press("wwwwt")
  expect hose_line(early) == "Hose: 8 min, since 9:05" and early.contains("board seam dry")
  expect hose_line(game.press("wt")) == "Hose: 11 min, since 9:05"
  expect game.press("t").contains("You feel around: board seam wet")

  help = game.read_help()
  expect help.contains("Runoff can take three minutes to arrive")
  expect help.contains("flashing below the chimney needs the hose right on it")
}

const number_words: List<Text> = [
  "one", "two", "three", "four", "five", "six", "seven", "eight", "nine", "ten", "eleven", "twelve",
]

// The largest number that this advice spells out.
fn most_minutes(advice: Str) -> Int {
  said = advice.lower_ascii()
  1 + (number_words.find_last_where(word => said.contains(word)) else panic("it gives no time"))
}

// The tick at which the hose's water first comes to each square of the roof that it ever reaches.
fn arrivals(home: House, patch: Patch) -> Map<Square, Int> {
  var wet = Water.new(), firsts = Map<Square, Int>()
  loop {
    wet.tick(home, patch, [])
    news = wet.drops.filter(drop => drop.spot.layer is :roof and not firsts.has(drop.spot.square))
    if news.is_empty() { return firsts }
    for drop in news { firsts[drop.spot.square] = wet.now }
  }
}

test "if she soaks for as long as she's told, she finds the hole from the patch that's slowest" (
  number: u32,
) {
  set_time_limit(120s)
  var rng = random.new(number)
  home = house.generate(number, 1, has_flashing: true)
  hole = flashing_squares(home)[rng.below(10)]
  slowest = grid.all_squares()
      .filter(center => (center.y - hole.y).abs() <= 2)
      .map(center => Patch { center })
      .max_by(patch => arrivals(home, patch).get(hole) else 0)
    else panic("there's a patch over the hole")

  var game = Game.new(house.with_one_hole(home, hole, 8))
  go_to(edit game.state.job, :attic, hole)
  game.state.perform(:start_hose(slowest))
  hose_for(edit game, most_minutes(game.state.message))
  expect game.feel_timber() == "wet"
}

test "from any patch, runoff takes three minutes at most, and never gets below the chimney" (
  number: u32,
) {
  set_time_limit(120s)
  home = house.generate(number, 1, has_flashing: true)
  below_chimney = flashing_squares(home).filter(at => {
    at.step(if at.x < 12 { :east } else { :west }) is some(above) and home.is_chimney(above)
  })

  expect below_chimney.size == 2
  for center in grid.all_squares() {
    patch = Patch { center }
    firsts = arrivals(home, patch)

    // The patch itself is wet after one tick.
    expect firsts.all((_, tick) => 15 * (tick - 1) <= 3 * 60)
    expect below_chimney.all(at => firsts.has(at) == patch.covers(at))
  }
}

fn squares(places: [(Int, Int)]) -> Set<Square> { Set.of(sample.squares(places)) }

// A screen's text has no color, so these hold on a terminal without it.
test "her sketch of the roof shows the hose on the east slope" {
  var game = Game.new(house.generate(12, 1))
  sketch = game.press("h{arrow(:east).repeat(8)}hw\t\t")
  expect squares_showing(sketch, :right, ":")
    == Set.of(grid.all_squares().filter(at => 16 <= at.x <= 18 and 4 <= at.y <= 6))

  after = game.press("o\t\t")
  expect after.contains("Roof (your sketch)") and squares_showing(after, :right, ":").is_empty()
}

test "her sketch of the roof shows the hose on flashing, and not on the chimney" {
  var game = Game.new(house.generate(0, 1, has_flashing: true))
  sketch = game.press("h{arrow(:east).repeat(7)}{arrow(:north).repeat(4)}h\t\t")
  expect squares_showing(sketch, :right, ":") == squares([(18, 0), (19, 0), (20, 0), (18, 1)])
  expect squares_showing(sketch, :left, "=").has_all(squares([(19, 0), (20, 0), (18, 1)]))
  expect squares_showing(sketch, :right, "#").has_all(squares([(19, 1), (20, 1)]))
}

test "from any level, the roof's plan shows the hose wherever there's no note or stain" (
  number: u32,
  has_flashing: Bool,
  level: Level,
) {
  set_time_limit(120s)
  var rng = random.new(number), game = Game.new(house.generate(number, 1, has_flashing))
  home = copy game.state.job.house
  leak = copy home.secret_leaks()[0]

  // She sees the stain, and marks and feels the roof at the hole.
  go_to(edit game.state.job, :rooms, leak.stain)
  go_to(edit game.state.job, :roof, leak.entry)
  _ = game.press("xt")
  go_to(edit game.state.job, level, home.plan.ladder)

  anywhere = rng.sample(grid.all_squares(), 3) + rng.sample(flashing_squares(home), 2)
  for center in [leak.stain, leak.entry, home.plan.ladder] + anywhere {
    game.state.perform(:start_hose(Patch { center }))
    if rng.chance(0.5) { game.state.perform(:wait) }
    game.state.sketch = :roof
    hosed = Set.of(grid.all_squares().filter(at => {
      (at.x - center.x).abs() <= 1 and (at.y - center.y).abs() <= 1 and not home.is_chimney(at)
    }))

    // On the roof, she sees the runoff too.
    expected = hosed.difference(Set.of([leak.stain, leak.entry]))
    shown = squares_showing(game.press(""), :right, ":")
    expect expected == if level is :roof { shown.intersection(hosed) } else { shown }
  }
}

// The squares from one corner to the other.
fn block(northwest: (Int, Int), southeast: (Int, Int)) -> Set<Square> {
  Set.of(grid.all_squares().filter(at => {
    northwest.0 <= at.x <= southeast.0 and northwest.1 <= at.y <= southeast.1
  }))
}

test "her aim is drawn over the hose, q cancels it, and it stops at the edge" {
  var game = Game.new(house.generate(12, 1))
  aiming = game.press("uuhhh" + arrow(:east))
  expect message(aiming)
    == "Aim the hose with the arrows. Enter or h starts the water, and Esc cancels."
  expect squares_showing(aiming, :right, "+") == block((9, 4), (11, 6))
  expect squares_showing(aiming, :right, ":") == block((8, 4), (8, 6))

  canceled = game.press("q")
  expect not canceled.contains("Are you sure?") and clock(canceled) == "9:03"
  expect squares_showing(canceled, :right, ":") == block((8, 4), (10, 6))

  cornered = game.press("h" + arrow(:north).repeat(6) + arrow(:west).repeat(10))
  expect squares_showing(cornered, :right, "+") == block((0, 0), (1, 1))
}
