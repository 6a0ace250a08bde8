// A Session runs the view with no terminal.
import ./house { House }
import ./sample { leaky_lean_to, square }

type Game { state: App, session: ui.Session = ui.Session.new((80, 24)) }

fn Game.new(take home: House) -> Game { Game { state: App.new(home) } }

// Returns the text on the screen after these keys.
fn Game.press(edit self, keys: Str) -> Text {
  edit state = @state
  @session.send_keys(keys)
  @session.render((edit provider) => with ui.View = edit provider { show(edit state) }).text()
}

table arrow(direction: Direction) -> Str {
  :north => "\x1b[A"
  :south => "\x1b[B"
  :east  => "\x1b[C"
  :west  => "\x1b[D"
}

fn Game.walk_to(edit self, goal: grid.Square) -> Text {
  @press(sample.way_to(@state.job, goal).map(direction => arrow(direction)).join(""))
}

test "the first screen names the stained room, and the stain appears when she goes in" {
  var game = Game.new(leaky_lean_to())
  screen = game.press("")
  expect screen.contains("Stained: {game.state.job.house.plan.rooms[0].name}")
  expect not screen.lines()[1].contains("▒")
  expect game.walk_to(square(2)).lines()[1].contains("@▒")
}

test "the attic shows the rafter, its nail and the pipe below" {
  var game = Game.new(leaky_lean_to())
  _ = game.press("u")
  screen = game.walk_to(square(1))
  expect screen.contains("Attic") and screen.contains("rafter →")
  expect screen.lines()[1].starts_with("│══@═o━•━━━═")
}

test "a refusal is explained until the next key" {
  var game = Game.new(leaky_lean_to())
  expect game.press("d").contains("The ladder goes no further.")
  expect not game.press("u").contains("The ladder goes no further.")
}

test "a screen of any size can be drawn" (columns: u8, rows: u8) {
  var game = Game.new(leaky_lean_to())
  game.session.resize((Int(columns), Int(rows)))
  expect game.press("u").contains("Attic") == (columns >= 80 and rows >= 24)
}
