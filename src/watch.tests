// Keeping watch, as the player sees it.
import random
import ./grid { Direction, Square }
import ./harness { Game, arrow }
import ./house
import ./job { Level }
import ./sample { go_to, square }
import ./screen_parts { clock, message, plan_row, sidebar_words, squares_showing }
import ./water { Patch }

const nothing_new = "You keep watch for 10 min. Nothing new that you can see or hear."

// Presses k, and returns the message and the clock.
fn watch(edit game: Game) -> (Text, Text) {
  screen = game.press("k")
  (message(screen), clock(screen))
}

// Aims the hose at a square in her row, and starts it.
fn hose(edit game: Game, x: grid.Column) {
  dx = x - game.state.job.square.x
  _ = game.press("h" + arrow(if dx < 0 { :west } else { :east }).repeat(dx.abs()) + "h")
}

// She stands at (7, 0) in the attic of house 12, and has just started the hose on its hole.
fn hosing_house_12() -> Game {
  var game = Game.new(house.generate(12, 1))
  go_to(edit game.state.job, :attic, square(7))
  hose(edit game, 10)
  game
}

test "with nothing to see, a watch takes ten minutes, which count toward par" {
  var game = Game.new(house.generate(12, 1))
  expect watch(edit game) == (nothing_new, "9:10")
  expect game.sit_out_storm().contains("Took 10 min, par 55 min")
}

test "a watch ends when the first drip starts, and leaves the hose on" {
  var game = hosing_house_12()
  before = game.state.job.water.now
  expect watch(edit game) == ("You keep watch for 4 min. A drip starts.", "9:09")
  expect game.state.job.water.now - before == 14 and game.state.job.notes.is_empty()
  expect game.press("").contains("Hose: 3 min") and plan_row(game.press(""), 0).contains("@♦")
}

test "a drip that was already going doesn't end a watch, and nor does one that stops" {
  var game = hosing_house_12()
  _ = game.press("wwwww")
  expect watch(edit game).0 == nothing_new
  _ = game.press("o")
  expect watch(edit game) == (nothing_new, "9:35")
}

test "from the roof she hears a pan start, in time to earn four stars" {
  var game = Game.new(house.generate(12, 1))
  go_to(edit game.state.job, :attic, square(7))
  _ = game.press("p")
  go_to(edit game.state.job, :roof, square(10))
  hose(edit game, 10)
  expect watch(edit game).0 == "Plink! Pan A starts to ring. You keep watch for 4 min."
  _ = game.press("x")
  expect game.sit_out_storm().count("★") == 4
}

test "a pan that starts with a drip that she sees has the same message" {
  var game = Game.new(house.generate(12, 1))
  go_to(edit game.state.job, :attic, square(7))
  _ = game.press("p")
  hose(edit game, 10)
  expect watch(edit game).0 == "Plink! Pan A starts to ring. You keep watch for 4 min."
  expect game.state.job.sees_drip(square(7)) and watch(edit game).0 == nothing_new
}

test "a drip that she can't see doesn't end a watch" {
  var game = Game.new(house.generate(12, 1))
  (level, x) = each((Level.roof, 7), (Level.attic, 20), (Level.rooms, 22))
  go_to(edit game.state.job, level, square(x))
  hose(edit game, 10)
  expect watch(edit game).0 == nothing_new and watch(edit game).0 == nothing_new
  expect game.state.job.water.spilled_ticks > 0
}

test "a watch that misses a drip four squares away says that it only saw and heard nothing" {
  var game = Game.new(house.generate(12, 1))
  _ = game.press("u{arrow(:north).repeat(5)}{arrow(:east).repeat(2)}h{arrow(:west)}h")
  expect watch(edit game) == (nothing_new, "9:15") and game.state.job.water.spilled_ticks > 0

  game = Game.new(house.generate(12, 1))
  expect watch(edit game).0 == nothing_new
}

// She hoses a hole, and keeps watch from anywhere, with no pan out, until the floor is wet.
test "a watch tells of each drip that the plan gains, and never says that there's no other" (
  number: u32,
  has_flashing: Bool,
  level: Level,
) {
  set_time_limit(120s)
  var rng = random.new(number), game = Game.new(house.generate(number, 1, has_flashing))
  leak = copy game.state.job.house.secret_leaks()[0]
  go_to(edit game.state.job, level, game.state.job.house.plan.ladder)
  for _ in 0..rng.below(4) { _ = game.press(arrow(Direction.all[rng.below(4)]).repeat(4)) }
  game.state.perform(:start_hose(Patch { center: leak.entry }))
  while game.state.job.water.spilled_ticks == 0 {
    before = squares_showing(game.press(""), :right, "♦")
    said = watch(edit game).0
    if before.has_all(squares_showing(game.press(""), :right, "♦")) {
      expect said == nothing_new
    } else {
      expect said.ends_with(" min. A drip starts.")
    }
  }
}

test "the help says that a watch only notices a drip in her sight" {
  var game = Game.new(each(house.generate(12, 1), house.generate(36, 1, has_flashing: true)))
  expect game.read_help().contains("A watch only notices a drip in your sight.")
}

test "a flashing hole takes two watches, and moving the hose starts its soak again" {
  (is_moved, ends_at) = each((false, "9:20"), (true, "9:27"))
  var game = Game.new(house.generate(0, 1, has_flashing: true))
  go_to(edit game.state.job, :attic, square(22))
  hose(edit game, 19)
  if is_moved {
    _ = game.press("www")
    hose(edit game, 19)
  }

  expect watch(edit game).0 == nothing_new
  expect watch(edit game) == ("You keep watch for 2 min. A drip starts.", ends_at)
}

test "k does nothing while she's aiming, or in the storm" {
  var game = Game.new(each(house.generate(12, 1), house.generate(0, 1, has_flashing: true)))
  before = game.press(each("h", "sy"))
  mode = copy game.state.mode
  expect mode is :aiming(_) | :storm(_)
  expect game.press("k") == before and game.state.mode == mode and game.state.job.water.now == 0
  expect mode is :storm(_) or before.contains("9:00")
}

const listed_keys = """
  arrows move u d up, down t touch p pan h hose o hose off w wait k keep watch x mark s storm
  Tab sketches ? help q quit
  """

test "the list of keys and the help both give k, and nothing in them is cut off" {
  var game = Game.new(each(house.generate(12, 1), house.generate(0, 1, has_flashing: true)))
  screen = game.press(each("", "ut"))
  expect sidebar_words(screen).ends_with(listed_keys.replace("\n", " "))
  expect screen.contains("♦ drip") and not screen.contains("…")

  help = game.press("?")
  expect help.contains("keep watch (k)") and not help.contains("…")
  expect help.contains("Follow the Drip Uphill") and help.contains("Press any key.")
}
