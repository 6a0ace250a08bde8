// The test storm and its verdict, as the player sees them.
import ./harness { Game, arrow, marked_from_roof, to_the_hole }
import ./house { House }
import ./sample { leaky_lean_to, square }
import ./screen_parts { message, plan_at, plan_row, side_view_at, sidebar_words, squares_showing }
import ./water { Patch }

test "the storm traces a missed leak bit by bit, and says how close she was" {
  var game = Game.new(leaky_lean_to())
  _ = game.press("u")
  _ = game.walk_to(square(0))
  expect plan_row(game.press("xsy"), 0).starts_with("│X══1▒▒•━━")
  expect plan_row(game.play_storm(4), 0).starts_with("│X══1▒≈•━━")

  screen = game.play_storm(18)
  expect plan_row(screen, 0).starts_with("│X══1▒≈•≈━")
  expect screen.contains("Leak 1  MISSED") and screen.contains("The owner calls back.")
  expect screen.contains("1 square off. Water takes 6 min: rafter → pipe → plaster")
  expect game.press("r").contains("The rain comes down")
  expect game.press("n").contains("House 2") and game.state.job.house.secret_leaks().size == 1
}

test "the storm shows a fixed leak's path too, and the next house has one more leak" {
  var game = Game.new(leaky_lean_to())
  _ = game.press("u")
  _ = game.walk_to(square(1))
  _ = game.press("xsy")
  screen = game.play_storm(22)
  expect plan_row(screen, 0).starts_with("│══X1▒≈•≈━")
  expect screen.contains("Leak 1  fixed") and screen.count("★") == 4
  expect game.press("n").contains("House 2") and game.state.job.house.secret_leaks().size == 2
}

test "Tab goes through the leaks, and each one's whole path is drawn" {
  var game = Game.new(house.generate(u32.max_value(), 4))
  _ = game.press("sy")
  _ = game.play_storm(120)
  for index, leak in copy game.state.job.house.secret_leaks() {
    screen = game.press(if index == 0 { "" } else { "\t" })
    expect screen.contains("▸ Leak {index + 1}  MISSED")
    for stop in leak.route {
      drawn = plan_at(screen, stop.spot.square).char_list()[1]
      expect "{drawn}" == if stop.spot.square == leak.entry { "{index + 1}" } else { "≈" }
    }
  }

  expect game.press("n").contains("House 0")
}

// Where it gets wet indoors if each hole is hosed for a moment more than its soak time.
fn hosed_squares(home: House) -> Set<Square> {
  var wet = water.Water.new()
  for leak in home.secret_leaks() {
    for _ in 0..=4 * leak.soak_minutes { wet.tick(home, Patch { center: leak.entry }, []) }
  }

  while not wet.drops.is_empty() { wet.tick(home, none, []) }
  Set.of(wet.last_wet.keys().filter(at => at.layer is not :roof).map(at => at.square))
}

test "the storm draws just the squares that the hose wets, and numbers each hole" (
  number: u32,
  count: house.LeakCount,
  has_flashing: Bool,
) {
  set_time_limit(120s)
  home = house.generate(number, count, has_flashing)
  holes = home.secret_leaks().map(leak => leak.entry)
  var game = Game.new(home)
  _ = game.sit_out_storm()
  for index, hole in holes {
    screen = game.press(if index == 0 { "" } else { "\t" })
    expect squares_showing(screen, :right, "{index + 1}") == Set.of([hole])
    wetted = hosed_squares(house.with_holes(home, [hole]))
    expect squares_showing(screen, :right, "≈") == wetted.difference(Set.of([hole]))
    if index == 0 {
      expect squares_showing(screen, :right, "≈~1234") == hosed_squares(home)
    }

    // The side view has the same path.
    columns = Set.of(wetted.keys().map(at => at.x))
    for x in 0..grid.width {
      expect side_view_at(screen, x).any(cells => cells.contains("≈") or cells.contains("♦"))
        == columns.has(x)
    }
  }
}

test "the storm gives each leak its own verdict, and fills in just the stars that she earned" {
  home = house.generate(12, 3)
  is_marked = [each(false, true), each(false, true), each(false, true)]
  var game = Game.new(home)
  _ = game.press("ux")  // There's never a hole at the ladder, so this one is wasted.
  for index, leak in home.secret_leaks() {
    _ = game.walk_to(leak.entry)
    if is_marked[index] { _ = game.press("x") }
  }

  _ = game.press("sy")
  screen = game.play_storm(120)
  for index, marked in is_marked {
    expect screen.contains("Leak {index + 1}  {if marked { "fixed" } else { "MISSED" }}")
  }

  expect screen.contains("☆ No wasted repairs") and screen.contains("Wasted repairs: 1")
  expect screen.count("★") == if is_marked.has(false) { 0 } else { 3 }
}

test "a repair that fixed one leak isn't called a near miss of another" {
  var game = Game.new(house.generate(12, 2))
  _ = game.press("u")
  _ = game.walk_to(game.state.job.house.secret_leaks()[0].entry)
  screen = game.press("xsy")
  expect screen.contains("▸ Leak 2  MISSED") and screen.contains("You didn't find this one.")
}

test "each number of stars has its own verdict, and the leak's story stays the same" {
  (keys, stars, verdict) = each(
    ("{arrow(:east)}x", 4, "A master's job!"),
    ("x{arrow(:east)}x", 3, "A journeyman's job."),
    ("x{arrow(:east)}xhht", 2, "A sound day's work."),
  )

  var game = Game.new(house.generate(12, 1))
  _ = game.press("u{arrow(:north).repeat(5)}{keys}")
  screen = game.sit_out_storm()
  expect message(screen) == "Fixed. Water took 9 min: rafter → pipe → ceiling seam → floor."
  expect screen.count("★") == stars and screen.contains(verdict)
}

test "water that's still on its way when she calls the storm costs the star for dry floors" {
  (wait, dripped, took) = each(("", 1, 6), ("w", 3, 8))
  var game = Game.new(house.generate(12, 1))
  _ = game.press("u{to_the_hole}hht{wait}x")
  screen = game.sit_out_storm()
  expect screen.count("★") == 3 and screen.contains("☆ Floors kept dry")
  expect screen.contains("Dripped on floors: {dripped} min")
  expect screen.contains("Took {took} min, par 55 min")
}

test "a pan that she left under the stain catches the water that's still on its way" {
  var game = Game.new(house.generate(12, 1))
  _ = game.walk_to(Square { x: 3, y: 3 })
  _ = game.press("p")
  _ = game.walk_to(Square { x: 9, y: 5 })
  _ = game.press("u{to_the_hole}hhtwx")
  screen = game.sit_out_storm()
  expect screen.count("★") == 4 and screen.contains("Dripped on floors: 0 min")
  expect screen.contains("Took 12 min, par 55 min")
}

const guesswork_verdict = "Too many wasted repairs to earn more stars."

// Marks these squares, and returns the stars, the wasted repairs, whether the verdict is the one
// for guesswork, and the leaks in the next house.
fn judged(count: house.LeakCount, marks: [(Int, Int)]) -> (Int, Int?, Bool, Int) {
  var game = marked_from_roof(house.generate(12, count), sample.squares(marks))
  card = sidebar_words(game.sit_out_storm())
  wasted = card.cut_text("Wasted repairs: ").1?.cut(' ').0.to_int()
  (card.count("★"), wasted, card.contains(guesswork_verdict), game.next_house().1)
}

test judged {
  1, [(10, 0), (9, 0)]                          => (3, 1, false, 2)
  1, [(10, 0), (9, 0), (8, 0)]                  => (1, 2, true, 1)
  1, [(10, 0), (9, 0), (8, 0), (8, 0)]          => (3, 1, false, 2)  // The third mark is rubbed out.
  2, [(13, 4), (10, 0), (9, 0), (8, 0)]         => (3, 2, false, 3)
  2, [(13, 4), (10, 0), (9, 0), (8, 0), (7, 0)] => (1, 3, true, 2)
}

test "guesswork that misses the leak is judged like any other miss" {
  var game = marked_from_roof(house.generate(12, 1), [square(9), square(8), square(7)])
  screen = game.sit_out_storm()
  expect screen.count("★") == 0 and screen.contains("The owner calls back.")
  expect not sidebar_words(screen).contains(guesswork_verdict) and game.next_house() == (false, 1)
}

test "one star that wasn't guesswork keeps its own verdict, and earns a harder house" {
  var game = marked_from_roof(house.generate(12, 1), [square(9), square(10)])
  _ = game.press("hh" + "w".repeat(30))
  screen = game.sit_out_storm()
  expect screen.count("★") == 1 and screen.contains("Dry, at a price.")
  expect game.next_house() == (false, 2)
}

test "marking every worn shingle earns one star, and no harder house" {
  count: house.LeakCount = each(1..=4)
  home = house.generate(12, count)
  var game = marked_from_roof(home, home.worn_shingles.keys())
  screen = game.sit_out_storm()
  expect screen.count("★") == 1 and screen.contains("★ Every leak fixed")
  expect sidebar_words(screen).contains(guesswork_verdict)
  expect screen.contains("q quit") and game.next_house() == (false, count)
}
