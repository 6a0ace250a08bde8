// What the screen says of the hose.
import random
import ./grid
import ./house
import ./sample { flashing_squares, go_to }
import ./view { Game, arrow }
import ./water { Patch }

// The sidebar's line about the hose.
fn hose_line(screen: Str) -> Text {
  "Hose: " + (screen.lines()[3].cut_text("Hose: ").1 else panic("it's the fourth line")).trim()
}

fn minutes_shown(screen: Str) -> Int {
  hose_line(screen).words().get(1)?.to_int() else panic("the sidebar doesn't give the minutes")
}

test "the sidebar counts whole minutes of hose, whatever the clock says" {
  var game = Game.new(house.generate(36, 1, has_flashing: true))
  screen = game.press("u{arrow(:west).repeat(6)}tph{arrow(:west)}h")
  expect hose_line(screen) == "Hose: 0 min, since 9:05"

  early = game.press("wwwttp")
  expect early.lines()[0].ends_with("9:13") and hose_line(early) == "Hose: 7 min, since 9:05"
  expect hose_line(game.press("pt")) == "Hose: 8 min, since 9:05"
  expect game.press("t").contains("You feel around: board seam wet")
  expect hose_line(game.press("hh")) == "Hose: 0 min, since 9:15"
}

// What each of these keys takes in the rooms, in seconds. They come from NOTES.md.
table Pastime | key: Str | seconds: Int {
  pan         | "p"      | 15
  touch       | "t"      | 30
  wait        | "w"      | 120
  move_hose   | "hh"     | 60
  stop_hose   | "o"      | 0
}

type Pastimes = List<Pastime> where it.size <= 30

test "the hose's line agrees with a stopwatch" (has_flashing: Bool, pastimes: Pastimes) {
  set_time_limit(120s)
  var game = Game.new(house.generate(12, 1, has_flashing)), now = 0, started: Int? = none
  for pastime in [Pastime.pan, :move_hose] + pastimes {
    now += pastime.seconds
    if pastime is :move_hose { started = now }
    if pastime is :stop_hose { started = none }
    expect hose_line(game.press(pastime.key)) == match started {
      some(at) => "Hose: {(now - at) / 60} min, since {9 + at / 3600}:{(at / 60 % 60).zero_pad(2)}"
      none => "Hose: off"
    }
  }
}

// She stands under a hole, hoses this patch, and touches as soon as the sidebar shows these
// minutes.
fn feels_wet_after(edit game: Game, patch: Patch, minutes: Int) -> Bool {
  game.state.perform(:start_hose(patch))
  while minutes_shown(game.press("")) < minutes { game.state.perform(:toggle_pan) }
  game.press("t").cut_text("You feel around: ").1?.cut(',').0.ends_with(" wet") == true
}

test "once the sidebar shows eight minutes, the timber under a hole in the patch is wet" (
  number: u32,
) {
  set_time_limit(120s)
  var rng = random.new(number)
  home = house.generate(number, 1, has_flashing: true)
  hole = flashing_squares(home)[rng.below(10)]
  patches = grid.all_squares().map(center => Patch { center }).filter(patch => patch.covers(hole))
  var game = Game.new(house.with_slow_hole(home, hole, 8))
  go_to(edit game.state.job, :attic, hole)

  // The hose may start in any quarter of a minute.
  _ = game.press("p".repeat(rng.below(4)))
  expect feels_wet_after(edit game, patches[rng.below(patches.size)], 8)
}

test "starting the hose in a flashing house allows for runoff, and so does the help" {
  var game = Game.new(house.generate(36, 1, has_flashing: true))
  screen = game.press("u{arrow(:west).repeat(6)}h{arrow(:east).repeat(8)}h")
  expect screen.lines()[22].trim()
    == `"Water's on!" Give flashing eight unbroken minutes, or eleven below the patch.`

  early = game.press("wwwwt")
  expect hose_line(early) == "Hose: 8 min, since 9:05" and early.contains("board seam dry")
  expect hose_line(game.press("wt")) == "Hose: 11 min, since 9:05"
  expect game.press("t").contains("You feel around: board seam wet")

  help = game.read_help()
  expect help.contains("Runoff can take three minutes to arrive")
  expect help.contains("flashing below the chimney needs the hose right on it")
}
