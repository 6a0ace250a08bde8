// Plays the game with no terminal, for the tests of what the player sees.
import extra/term_ui as ui
import extra/tui { Frame }
import ./app { App }
import ./grid { Direction, Square }
import ./house { House }
import ./sample
import ./view

pub table arrow(direction: Direction) -> Str {
  :north => "\x1b[A"
  :south => "\x1b[B"
  :east  => "\x1b[C"
  :west  => "\x1b[D"
}

// These go between house 12's ladder and the square of its hole, on any level.
pub const to_the_hole = arrow(:north).repeat(5) + arrow(:east)
pub const to_the_ladder = arrow(:west) + arrow(:south).repeat(5)

// The keys that a random job presses.
pub table Press | keys: Str {
  north         | "\x1b[A"
  south         | "\x1b[B"
  east          | "\x1b[C"
  west          | "\x1b[D"
  up            | "u"
  down          | "d"
  touch         | "t"
  pan           | "p"
  mark          | "x"
  wait          | "w"
  watch         | "k"
  sketch        | "\t"
  hose_off      | "o"
  hose          | "h"
  cancel        | "\x1b"
  storm         | "sy"
  replay        | "r"
  next          | "n"
}

pub data Game { state: App, session: ui.Session = ui.Session.new((80, 24)) }

pub fn Game.new(take home: House) -> Game { Game { state: App.new(home) } }

pub fn Game.frame_after(edit self, keys: Str) -> Frame {
  edit state = @state
  @session.send_keys(keys)
  @session.render((edit provider) => with ui.View = edit provider { view.show(edit state) })
}

// Returns the text on the screen after these keys.
pub fn Game.press(edit self, keys: Str) -> Text { @frame_after(keys).text() }

pub fn Game.walk_to(edit self, goal: Square) -> Text {
  @press(sample.way_to(@state.job, goal).map(direction => arrow(direction)).join(""))
}

// Touches in the attic, and returns what the screen says of the timber overhead.
pub fn Game.feel_timber(edit self) -> Text {
  report = @press("t").cut_text("You feel around: ").1 else panic("she didn't touch")
  report.cut(',').0.cut_last(' ').1 else panic("a surface and its feel are two words")
}

// Opens the help and closes it, and returns its words, whichever lines they were on.
pub fn Game.read_help(edit self) -> Text {
  screen = @press("?")
  _ = @press(" ")
  screen.replace("│", " ").words().list().join(" ")
}

// Lets the storm play for this many ticks.
pub fn Game.play_storm(edit self, ticks: Int) -> Text {
  for _ in 0..ticks {
    _ = @press("")
    @session.advance(view.storm_beat)
  }

  @press("")
}

// Calls the storm, and returns the screen once it's over.
pub fn Game.sit_out_storm(edit self) -> Text {
  _ = @press("sy")
  if edit @state.mode is :storm(replay) { replay.tick = replay.report.storm_ticks() }
  @press("")
}

// Goes on from the storm, and returns whether that house has flashing, and how many leaks.
pub fn Game.next_house(edit self) -> (Bool, Int) {
  screen = @press("n")
  (screen.contains("flashing house"), @state.job.house.secret_leaks().size)
}

// Climbs to the roof, and presses x on each of these squares in turn.
pub fn marked_from_roof(take home: House, squares: [Square]) -> Game {
  var game = Game.new(home)
  _ = game.press("uu")
  for at in squares {
    _ = game.walk_to(at)
    _ = game.press("x")
  }

  game
}
