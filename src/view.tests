import ./harness { Game, Press, arrow }
import ./house
import ./sample { leaky_lean_to, square }
import ./screen_parts { message, plan_row, side_view, sidebar_words }

test "the first screen names the stained room, and the stain appears when she goes in" {
  var game = Game.new(leaky_lean_to())
  screen = game.press("")
  expect screen.contains("Stained: {game.state.job.house.plan.rooms[0].name}")
  expect not plan_row(screen, 0).contains("▒")
  expect plan_row(game.walk_to(square(2)), 0).contains("@▒")
}

test "a refusal is explained until the next key" {
  var game = Game.new(leaky_lean_to())
  expect game.press("d").contains("The ladder goes no further.")
  expect not game.press("u").contains("The ladder goes no further.")
}

test "she's told what each key did, and asked before the job ends" {
  var game = Game.new(house.generate(12, 1))
  expect message(game.press("p")) == "You set pan A here. You'll hear it from anywhere."
  expect message(game.press("p")) == "You pick up the pan and empty it."
  expect message(game.press("x")) == "You can only mark the roof from the attic or from on top."
  expect message(game.press("o")) == "The hose is already off."
  expect message(game.press("ux"))
    == "You chalk this square for repair. When you've marked every leak, press s for the storm."
  expect game.press("s").contains("Make 1 repair and call the test storm?")
  expect message(game.press("nx")) == "You rub out the mark."
  expect message(game.press("hho"))
    == `"Water's off!" What's already inside will keep coming for a while.`
  expect game.press("q").contains("Walk off the job? It isn't saved.")
}

test "Tab shows her sketch of another level until she next acts" {
  var game = Game.new(leaky_lean_to())
  expect game.press("\t").contains("Attic (your sketch)")
  expect game.press("\t").count("%") == 1  // That's the legend's, since she hasn't been up there.
  expect game.press("w").contains("Rooms")
}

test "a pan is heard when it starts to ring, and its drip is seen" {
  var game = Game.new(leaky_lean_to())
  _ = game.press("u")
  _ = game.walk_to(square(2))
  expect game.press("phhw").contains("Pan A: dry")
  screen = game.press("w")
  expect screen.contains("Plink! Pan A") and screen.contains("Pan A: ringing since")
  expect plan_row(game.press(arrow(:south)), 0).contains("A♦•♦")
  expect not game.press("w").contains("Plink!")
  expect game.press("owww").contains("Pan A: quiet since")
}

test "three pans that start together are each announced" {
  var game = Game.new(house.generate(988, 3))
  for stain in sample.squares([(7, 12), (20, 8), (21, 9)]) {
    _ = game.walk_to(stain)
    _ = game.press("p")
  }

  _ = game.walk_to(game.state.job.house.plan.ladder)
  _ = game.press("u")
  game.state.perform(:start_hose(Patch { center: grid.Square { x: 12, y: 11 } }))
  screen = game.press("wwwwu")
  expect message(screen).starts_with(
    "Plink! Pan C starts to ring. Plink! Pan B starts to ring. Plink! Pan A starts to ring. You climb out on the roof."
  )
  expect ["A", "B", "C"].all(letter => sidebar_words(screen).contains("Pan {letter}: ringing"))
}

test "the side view shows her under the rafter, with what she felt on each surface" {
  var game = Game.new(leaky_lean_to())
  _ = game.press("u")
  _ = game.walk_to(square(3))
  lines = side_view(game.press("hhwt"))
  expect lines[0].contains("__--‾‾‾‾--__")
  expect lines[2].starts_with("     : •·")
  expect lines[4].starts_with("     ━━@·━━")
}

test "a mark stays on the plan through all that she does next, and counts in the storm" {
  var game = Game.new(leaky_lean_to())
  _ = game.press("u")
  _ = game.walk_to(square(1))
  _ = game.press("x" + arrow(:south))
  for keys in ["hh", "w", "k", "o", "o", "t", "p", "p", "u", "\t\t\t", "? ", "sn", "qn", "hq"] {
    expect plan_row(game.press(keys), 0).starts_with("│══X")
  }

  expect game.press("sy").contains("Leak 1  fixed")
}

test "a slip of the finger doesn't end the job" {
  var game = Game.new(leaky_lean_to())
  expect game.press(each("s", "q")).contains("Are you sure?")
  _ = game.press(each("n", "\x1b"))
  expect game.state.mode is :working and not game.session.has_quit()
}

test "nothing in the sidebar is cut off" {
  home = house.generate(u32.max_value(), 4, each(false, true))
  screen = Game.new(home).press(each("t", "ut", "uut"))
  expect screen.contains("q quit") and not screen.contains("…")
}

test "a screen of any size can be drawn" (columns: u8, rows: u8) {
  var game = Game.new(leaky_lean_to())
  game.session.resize((Int(columns), Int(rows)))
  expect game.press("u").contains("Attic") == (columns >= 80 and rows >= 24)
}

test "a terminal that's too small says so, and takes no key but q" {
  var game = Game.new(house.generate(12, 1))
  before = game.press("")
  game.session.resize((79, 24))
  expect game.press("").trim() == "Make the terminal at least 80 by 24, or press q to quit."
  _ = game.press("u")
  game.session.resize((80, 24))
  expect game.press("") == before and before.contains("Rooms") and before.contains("9:00")
  game.session.resize((79, 24))
  expect not game.press("q").contains("Are you sure?") and game.session.has_quit()
}

test "no keys put her inside a wall, or cut off the sidebar" (
  number: u32,
  count: house.LeakCount,
  has_flashing: Bool,
  presses: List<Press>,
) {
  set_time_limit(120s)
  var game = Game.new(house.generate(number, count, has_flashing))
  for press in presses {
    game.session.advance(storm_beat)
    expect game.press(press.keys).contains("q quit")
    work = game.state.job
    expect work.level is not :rooms or not work.house.plan.is_wall(work.square)
    expect not work.house.is_chimney(work.square)
  }
}
