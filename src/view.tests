import ./harness { Game, Press, arrow }
import ./house
import ./sample { leaky_lean_to, square }
import ./screen_parts {
  Look, findings, message, note_looks, plan_row, side_view, sidebar_words, squares_showing,
  stains_stand_out,
}

test "the first screen names the stained room, and the stain appears when she goes in" {
  var game = Game.new(leaky_lean_to())
  screen = game.press("")
  expect screen.contains("Stained: {game.state.job.house.plan.rooms[0].name}")
  expect not plan_row(screen, 0).contains("▒")
  expect plan_row(game.walk_to(square(2)), 0).contains("@▒")
}

test "the attic shows the rafter, its nail and the pipe below" {
  var game = Game.new(leaky_lean_to())
  _ = game.press("u")
  screen = game.walk_to(square(1))
  expect screen.contains("Attic") and screen.contains("rafter →")
  expect plan_row(screen, 0).starts_with("│══@═o━•━━━═")
}

test "a refusal is explained until the next key" {
  var game = Game.new(leaky_lean_to())
  expect game.press("d").contains("The ladder goes no further.")
  expect not game.press("u").contains("The ladder goes no further.")
}

test "she's told what each key did, and asked before the job ends" {
  var game = Game.new(house.generate(12, 1))
  expect message(game.press("p")) == "You set pan A here. You'll hear it from anywhere."
  expect message(game.press("p")) == "You pick up the pan and empty it."
  expect message(game.press("x")) == "You can only mark the roof from the attic or from on top."
  expect message(game.press("o")) == "The hose is already off."
  expect message(game.press("ux"))
    == "You chalk this square for repair. When you've marked every leak, press s for the storm."
  expect game.press("s").contains("Make 1 repair and call the test storm?")
  expect message(game.press("nx")) == "You rub out the mark."
  expect message(game.press("hho"))
    == `"Water's off!" What's already inside will keep coming for a while.`
  expect game.press("q").contains("Walk off the job? It isn't saved.")
}

test "h aims the hose without moving her, and Esc cancels" {
  var game = Game.new(leaky_lean_to())
  start = game.state.job.square
  expect game.press("h" + arrow(:north)).count("+") == 9
  expect game.press("\x1b").contains("Hose: off")
  expect game.press("h" + arrow(:west) + "\r").contains("Hose: 0 min, since 9:01")
  expect game.state.job.hose?.center == start.step(:west) and game.state.job.square == start
  expect game.press("o").contains("Hose: off")
}

test "a touch is reported, and noted on the plan" {
  var game = Game.new(leaky_lean_to())
  _ = game.press("u")
  _ = game.walk_to(square(1))
  expect plan_row(game.press("t"), 0).contains("@·")
  screen = game.press("hhwt")
  expect screen.contains("You feel around: rafter wet, plaster dry.")
  expect plan_row(screen, 0).contains("@≈") and screen.contains("wet at 9:")
}

test "without color, a stain that she has touched still stands out from a clean ceiling" {
  var game = Game.new(leaky_lean_to())
  for x in [2, 3] {
    _ = game.walk_to(square(x))
    _ = game.press("t")
  }

  looks = findings(game.frame_after(""))
  expect looks[square(2)] != looks[square(3)]
}

test "without color, a note still fades when the next test begins" {
  var game = Game.new(leaky_lean_to())
  _ = game.press("u")
  _ = game.walk_to(square(1))
  fresh = findings(game.frame_after("hht"))[square(1)]
  expect findings(game.frame_after("hh"))[square(1)] != fresh
}

test "without color, every stain stands out on every plan, and no old note looks fresh" (
  number: u32,
  count: house.LeakCount,
  has_flashing: Bool,
) {
  set_time_limit(120s)
  var game = Game.new(house.generate(number, count, has_flashing)), fresh = List<Look>()
  leaks = copy game.state.job.house.secret_leaks()
  stains = leaks.map(leak => leak.stain)
  for level in job.Level.all {
    // She touches each stain and what's over it, and then the ladder, which is never stained.
    for goal in stains + [game.state.job.house.plan.ladder] {
      sample.go_to(edit game.state.job, level, goal)
      game.state.perform(:touch)
    }

    frame = game.frame_after("")
    expect stains_stand_out(frame, stains)
    fresh.append(note_looks(frame))
  }

  game.state.perform(:start_hose(Patch { center: leaks[0].entry }))
  for _ in 0..10 { game.state.perform(:wait) }
  for _ in job.Level.all {
    frame = game.frame_after("\t")
    expect stains_stand_out(frame, stains)
    expect not note_looks(frame).is_empty() and not note_looks(frame).any(look => fresh.has(look))
  }

  // She makes the beginner's mistake, and marks the roof right over a stain.
  sample.go_to(edit game.state.job, :roof, stains[0])
  _ = game.press("x")
  _ = game.sit_out_storm()
  expect stains_stand_out(game.frame_after(""), stains)
}

test "Tab shows her sketch of another level until she next acts" {
  var game = Game.new(leaky_lean_to())
  expect game.press("\t").contains("Attic (your sketch)")
  expect game.press("\t").count("%") == 1  // That's the legend's, since she hasn't been up there.
  expect game.press("w").contains("Rooms")
}

test "a pan is heard when it starts to ring, and its drip is seen" {
  var game = Game.new(leaky_lean_to())
  _ = game.press("u")
  _ = game.walk_to(square(2))
  expect game.press("phhw").contains("Pan A: dry")
  screen = game.press("w")
  expect screen.contains("Plink! Pan A") and screen.contains("Pan A: ringing since")
  expect plan_row(game.press(arrow(:south)), 0).contains("A♦•♦")
  expect not game.press("w").contains("Plink!")
  expect game.press("owww").contains("Pan A: quiet since")
}

test "three pans that start together are each announced" {
  var game = Game.new(house.generate(988, 3))
  for stain in sample.squares([(7, 12), (20, 8), (21, 9)]) {
    _ = game.walk_to(stain)
    _ = game.press("p")
  }

  _ = game.walk_to(game.state.job.house.plan.ladder)
  _ = game.press("u")
  game.state.perform(:start_hose(Patch { center: grid.Square { x: 12, y: 11 } }))
  screen = game.press("wwwwu")
  expect message(screen).starts_with(
    "Plink! Pan C starts to ring. Plink! Pan B starts to ring. Plink! Pan A starts to ring. You climb out on the roof."
  )
  expect ["A", "B", "C"].all(letter => sidebar_words(screen).contains("Pan {letter}: ringing"))
}

test "the side view shows her under the rafter, with what she felt on each surface" {
  var game = Game.new(leaky_lean_to())
  _ = game.press("u")
  _ = game.walk_to(square(3))
  lines = side_view(game.press("hhwt"))
  expect lines[0].contains("__--‾‾‾‾--__")
  expect lines[2].starts_with("     : •·")
  expect lines[4].starts_with("     ━━@·━━")
}

test "a mark stays on the plan through all that she does next, and counts in the storm" {
  var game = Game.new(leaky_lean_to())
  _ = game.press("u")
  _ = game.walk_to(square(1))
  _ = game.press("x" + arrow(:south))
  for keys in ["hh", "w", "k", "o", "o", "t", "p", "p", "u", "\t\t\t", "? ", "sn", "qn", "hq"] {
    expect plan_row(game.press(keys), 0).starts_with("│══X")
  }

  expect game.press("sy").contains("Leak 1  fixed")
}

test "the owner names just the stained rooms, and the roof shows every worn shingle" (
  number: u32,
  count: house.LeakCount,
) {
  home = house.generate(number, count, each(false, true))
  screen = Game.new(home).press("uu")
  expect squares_showing(screen, :left, "%") == home.worn_shingles
  for room in home.plan.rooms {
    expect screen.contains(room.name) == home.secret_leaks().any(leak => room.holds(leak.stain))
  }
}

test "a slip of the finger doesn't end the job" {
  var game = Game.new(leaky_lean_to())
  expect game.press(each("s", "q")).contains("Are you sure?")
  _ = game.press(each("n", "\x1b"))
  expect game.state.mode is :working and not game.session.has_quit()
}

test "the help fits the screen, and the key that closes it does nothing else" {
  var game = Game.new(leaky_lean_to())
  screen = game.press("?")
  expect words.help(false).lines().all(line => screen.contains(line))
    and screen.contains("Press any key.")
  expect screen.contains("more wasted repairs than the house has leaks")
  expect game.press("u").contains("Rooms") and game.state.mode is :working
}

test "in a flashing house, the help and the messages explain flashing, and fit the screen" {
  var game = Game.new(house.generate(12, 1, has_flashing: true))
  for keys in ["", "hh", "uu"] {
    shown = message(game.press(keys))
    expect shown == game.state.message and shown.lower_ascii().contains("flashing")
    expect keys != "" or shown.contains("Eight minutes of water opens any hole.")
    expect keys != "hh" or shown.contains("eight unbroken minutes, or eleven below the patch.")
  }

  screen = game.press("?")
  expect (words.help(false).lines() + words.help(true).lines()).all(line => screen.contains(line))
  expect screen.contains("Eight minutes of water opens any hole")
  expect screen.contains("Follow the Drip Uphill") and screen.contains("Press any key.")
}

test "nothing in the sidebar is cut off" {
  home = house.generate(u32.max_value(), 4, each(false, true))
  screen = Game.new(home).press(each("t", "ut", "uut"))
  expect screen.contains("q quit") and not screen.contains("…")
}

test "a screen of any size can be drawn" (columns: u8, rows: u8) {
  var game = Game.new(leaky_lean_to())
  game.session.resize((Int(columns), Int(rows)))
  expect game.press("u").contains("Attic") == (columns >= 80 and rows >= 24)
}

test "a terminal that's too small says so, and takes no key but q" {
  var game = Game.new(house.generate(12, 1))
  before = game.press("")
  game.session.resize((79, 24))
  expect game.press("").trim() == "Make the terminal at least 80 by 24, or press q to quit."
  _ = game.press("u")
  game.session.resize((80, 24))
  expect game.press("") == before and before.contains("Rooms") and before.contains("9:00")
  game.session.resize((79, 24))
  expect not game.press("q").contains("Are you sure?") and game.session.has_quit()
}

type Runs = List<List<tui.Run>>

// The two houses differ only in that one's hole is a square further down the same rafter. With the
// hose off nothing tells them apart. With it running steadily only a touch does, though she could
// fairly time the last drip after turning it off.
test "the screen doesn't give the hole away" (presses: List<Press>, is_hosing: Bool) {
  set_time_limit(120s)
  var frames = List<List<Runs>>()
  for hole in [square(1), square(2)] {
    var game = Game.new(house.with_holes(leaky_lean_to(), [hole])), seen = List<Runs>()
    _ = game.press("uud")
    _ = game.walk_to(square(1))
    if is_hosing { _ = game.press("hhwwww") }
    for press in presses.first_items(30) {
      if press is :storm | :hose or (is_hosing and press is :touch | :hose_off) { continue }
      seen.push(game.frame_after(press.keys).runs())
    }

    frames.push(seen)
  }

  expect frames[0] == frames[1]
}

test "no keys put her inside a wall, or cut off the sidebar" (
  number: u32,
  count: house.LeakCount,
  has_flashing: Bool,
  presses: List<Press>,
) {
  set_time_limit(120s)
  var game = Game.new(house.generate(number, count, has_flashing))
  for press in presses {
    game.session.advance(storm_beat)
    expect game.press(press.keys).contains("q quit")
    work = game.state.job
    expect work.level is not :rooms or not work.house.plan.is_wall(work.square)
    expect not work.house.is_chimney(work.square)
  }
}

test "Shift-Tab, Shift-Up and the keypad's middle key close the help, and do nothing else" {
  var game = Game.new(leaky_lean_to())
  before = game.press("")
  _ = game.press("?")
  expect game.press(each("\x1b[Z", "\x1b[1;2A", "\x1b[E")) == before
}

test "any key closes the help and does nothing else, but for Ctrl-C and Ctrl-Z" (drawn: Key) {
  set_time_limit(120s)
  var working = Game.new(leaky_lean_to())
  before = working.press("u")
  _ = working.press("?")
  for key in [drawn, :char('c'), :char('z')] {
    for mods in tui.Mods.all {
      var game = Game { state: working.state }
      _ = game.press("")
      game.session.send_event(:key(key, mods))
      screen = game.press("")
      if mods is :ctrl and key is :char('c' | 'z') {
        expect game.state.mode is :reading_help and game.session.has_quit() == (key is :char('c'))
      } else {
        expect screen == before and not game.session.has_quit()
      }
    }
  }
}

test "nothing before the storm tells her that she has wasted too many repairs" {
  keys = each("", "t", "s", "?", "h", "\t")
  var frames = List<List<Runs>>()

  // Her two marks are guesswork just if neither is on the hole.
  for hole in [square(1), square(2)] {
    var game = Game.new(house.with_holes(leaky_lean_to(), [hole])), seen = List<Runs>()
    _ = game.press("uu")
    for x in [1, 0] {
      _ = game.walk_to(square(x))
      seen.push(game.frame_after("x").runs())
    }

    frames.push(seen + [game.frame_after(keys).runs()])
  }

  expect frames[0] == frames[1]
}
