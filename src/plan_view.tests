import ./harness { Game }
import ./sample { leaky_lean_to, square }
import ./screen_parts { Look, findings, note_looks, plan_row, squares_showing, stains_stand_out }

test "the attic shows the rafter, its nail and the pipe below" {
  var game = Game.new(leaky_lean_to())
  _ = game.press("u")
  screen = game.walk_to(square(1))
  expect screen.contains("Attic") and screen.contains("rafter →")
  expect plan_row(screen, 0).starts_with("│══@═o━•━━━═")
}

test "the owner names just the stained rooms, and the roof shows every worn shingle" (
  number: u32,
  count: house.LeakCount,
) {
  home = house.generate(number, count, each(false, true))
  screen = Game.new(home).press("uu")
  expect squares_showing(screen, :left, "%") == home.worn_shingles
  for room in home.plan.rooms {
    expect screen.contains(room.name) == home.secret_leaks().any(leak => room.holds(leak.stain))
  }
}

test "without color, a stain that she has touched still stands out from a clean ceiling" {
  var game = Game.new(leaky_lean_to())
  for x in [2, 3] {
    _ = game.walk_to(square(x))
    _ = game.press("t")
  }

  looks = findings(game.frame_after(""))
  expect looks[square(2)] != looks[square(3)]
}

test "without color, a note still fades when the next test begins" {
  var game = Game.new(leaky_lean_to())
  _ = game.press("u")
  _ = game.walk_to(square(1))
  fresh = findings(game.frame_after("hht"))[square(1)]
  expect findings(game.frame_after("hh"))[square(1)] != fresh
}

test "without color, every stain stands out on every plan, and no old note looks fresh" (
  number: u32,
  count: house.LeakCount,
  has_flashing: Bool,
) {
  set_time_limit(120s)
  var game = Game.new(house.generate(number, count, has_flashing)), fresh = List<Look>()
  leaks = copy game.state.job.house.secret_leaks()
  stains = leaks.map(leak => leak.stain)
  for level in Level.all {
    // She touches each stain and what's over it, and then the ladder, which is never stained.
    for goal in stains + [game.state.job.house.plan.ladder] {
      sample.go_to(edit game.state.job, level, goal)
      game.state.perform(:touch)
    }

    frame = game.frame_after("")
    expect stains_stand_out(frame, stains)
    fresh.append(note_looks(frame))
  }

  game.state.perform(:start_hose(Patch { center: leaks[0].entry }))
  for _ in 0..10 { game.state.perform(:wait) }
  for _ in Level.all {
    frame = game.frame_after("\t")
    expect stains_stand_out(frame, stains)
    expect not note_looks(frame).is_empty() and not note_looks(frame).any(look => fresh.has(look))
  }

  // She makes the beginner's mistake, and marks the roof right over a stain.
  sample.go_to(edit game.state.job, :roof, stains[0])
  _ = game.press("x")
  _ = game.sit_out_storm()
  expect stains_stand_out(game.frame_after(""), stains)
}
