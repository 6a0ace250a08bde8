// Flashing houses, as the player sees them.
import ./grid { Square }
import ./harness { Game, arrow, marked_from_roof }
import ./house { House, Leak, LeakCount }
import ./job { Level }
import ./sample { chimney_squares, flashing_squares, go_to, vent_squares }
import ./screen_parts {
  message_lines, plan_at, plan_title, side_view_at, sidebar_words, squares_showing,
  stains_stand_out,
}
import ./water { Patch }

test "every plan shows the chimney and the vents, and the roof's shows the flashing" (number: u32) {
  home = house.generate(number, 1, has_flashing: true)
  vents = Set.of(vent_squares(home))
  var game = Game.new(home)
  for keys in ["", "\t", "\t", "u", "u", "sy"] {
    screen = game.press(keys)
    expect plan_title(screen).contains("flashing house")
    expect screen.contains("# chimney") and screen.contains("V vent")
    expect squares_showing(screen, :left, "#") == Set.of(chimney_squares(home))
    expect squares_showing(screen, :left, "V") == vents and vents.size == 2
    is_roof = plan_title(screen).contains("Roof")
    expect squares_showing(screen, :right, "=")
      == Set.of(flashing_squares(home).filter(_ => is_roof))
  }
}

test "the storm's plan shows a vent that's over a stain, and the stain still stands out" {
  home = house.generate(127, 1, has_flashing: true)
  vent = Square { x: 8, y: 4 }
  expect home.is_vent(vent) and home.has_stain(vent)
  var game = Game.new(home)
  screen = game.press("sy")
  expect squares_showing(screen, :left, "V").has(vent)
    and squares_showing(screen, :right, "▒").has(vent)
  expect squares_showing(game.play_storm(120), :left, "V").has(vent)
  expect stains_stand_out(game.frame_after(""), [vent])
}

test "on the roof's sketch a vent has its flashing beside it, or else the hose" {
  vent = Square { x: 3, y: 5 }
  var game = Game.new(house.generate(36, 1, has_flashing: true))
  expect plan_at(game.press("\t\t"), vent) == "V="
  expect plan_at(game.press("h{arrow(:west).repeat(6)}h\t\t"), vent) == "V:"
}

test "in the storm a vent has a seam's arrow or a hole's number beside it, and its soak is told" {
  var game = Game.new(house.generate(36, 1, has_flashing: true))
  _ = game.press("u{arrow(:west).repeat(4)}x")
  screen = game.sit_out_storm()
  expect sample.squares([(7, 4), (3, 5), (0, 4)]).map(at => plan_at(screen, at))
    == ["V↑", "V1", "▒≈"]
  expect message_lines(screen) == [
    "Nearest try: 2 squares off. Needs 8 min of water; your longest was 0 min.",
    "Water takes 16 min: board seam → rafter → pipe → ceiling seam → floor.",
  ]
}

test "a plain house's screens say nothing of flashing" {
  screen = Game.new(house.generate(12, 4)).press(each("", "u", "uu", "hh", "?", "sy"))
  expect not ["lashing", "chimney", "vent", "#", "="].any(word => screen.contains(word))
}

test "the side view shows the tops of the chimney and the vents, and cuts the chimney in her row" (
  number: u32,
) {
  set_time_limit(120s)
  home = house.generate(number, 1, has_flashing: true)
  corner = chimney_squares(home)[0]
  vents = vent_squares(home)
  var game = Game.new(home)
  for (dy, keys, is_cut) in [(-1, "", false), (0, "", true), (1, "", true), (1, "sy", false)] {
    go_to(edit game.state.job, :attic, Square { x: corner.x - 1, y: corner.y + dy })
    screen = game.press(keys)
    for x in 0..grid.width {
      column = side_view_at(screen, x)
      is_chimney = x - corner.x is 0 | 1
      expect column.any(cells => cells.contains("V")) == vents.any(vent => vent.x == x)
      expect column.any(cells => cells.contains("#")) == is_chimney
      expect column.last_items(4).all(cells => cells == "##") == (is_chimney and is_cut)
    }
  }
}

test "she can stand on a vent, and feel its flashing" {
  home = house.generate(12, 1, has_flashing: true)
  vent = vent_squares(home)[each(0, 1)]
  var game = Game.new(home)
  for level in Level.all { go_to(edit game.state.job, level, vent) }
  expect game.press("t").contains("You feel around: flashing dry.")
}

// The lowest-numbered flashing house with one leak, which is at flashing or at a worn shingle.
fn first_house(is_at_flashing: Bool) -> (House, Leak) {
  var number: u32 = 0
  loop {
    home = house.generate(number, 1, has_flashing: true)
    leak = copy home.secret_leaks()[0]
    if home.is_flashing(leak.entry) == is_at_flashing { return (home, leak) }
    number += 1
  }
}

fn under_the_hole(is_at_flashing: Bool) -> (Game, Leak) {
  (home, leak) = first_house(is_at_flashing)
  var game = Game.new(home)
  _ = game.press("u")
  _ = game.walk_to(leak.entry)
  (game, leak)
}

test "under the hose, the timber at a flashing hole stays dry for its soak time" {
  (start, leak) = under_the_hole(true)
  var game = start
  _ = game.press("hh")
  for _ in 0..2 * leak.soak_minutes { expect game.feel_timber() == "dry" }
  expect game.feel_timber() == "wet"
}

test "five short soaks don't add up to a long one" {
  var game = under_the_hole(true).0
  _ = game.press("hhwow".repeat(5))
  expect game.feel_timber() == "dry"
  _ = game.press("x")
  screen = game.sit_out_storm()
  expect screen.contains("Dripped on floors: 0 min") and screen.count("★") == 4
  expect screen.contains("your longest was 2 min.")
}

test "a long soak opens the hole, and wets the floor" {
  var game = under_the_hole(true).0
  _ = game.press("hhwwwwwx")
  screen = game.sit_out_storm()
  expect screen.count("★") == 3 and screen.contains("☆ Floors kept dry")
  expect screen.contains("your longest was 10 min.") and game.next_house() == (true, 2)
}

test "water that drains in the storm counts toward the soak, and can open the hole" {
  whole = house.generate(12, 1, has_flashing: true)
  corner = chimney_squares(whole)[0]
  hole = Square { ..corner, y: corner.y - 1 }
  var game = Game.new(house.with_one_hole(whole, hole, 3))
  go_to(edit game.state.job, :roof, hole)

  // From the ridge, the water takes a while to arrive and three ticks more than the hose to pass.
  game.state.perform(:start_hose(Patch {
    center: Square { x: if hole.x < 12 { 10 } else { 13 }, y: hole.y },
  }))

  (keys, longest, stars) = each(("wx", 2, 4), ("wtx", 3, 3))
  _ = game.press(keys)
  screen = game.sit_out_storm()
  expect screen.contains("Needs 3 min of water; your longest was {longest} min.")
  expect screen.count("★") == stars and screen.contains("☆ Floors kept dry") == (stars == 3)
}

test "hosing above the chimney leaves its downhill flashing dry" {
  home = first_house(true).0
  chimney = chimney_squares(home)
  (west, east) = (chimney[0].x - 1, chimney[0].x + 2)
  (uphill, downhill) = if west < 12 { (east, west) } else { (west, east) }
  var game = Game.new(home)
  _ = game.press("uu")
  _ = game.walk_to(Square { x: uphill, y: chimney[each(0, 2)].y })
  expect game.press("hhwwwwwt").contains("You feel around: flashing wet.")
  for y in [chimney[0].y, chimney[2].y] {
    _ = game.walk_to(Square { x: downhill, y })
    expect game.press("t").contains("You feel around: flashing dry.")
  }

  expect game.press(arrow(if west < 12 { :east } else { :west }))
    .contains("The chimney is in the way.")
}

test "in a flashing house, a hole at a worn shingle still leaks at once" {
  var game = under_the_hole(false).0
  _ = game.press("hh")
  expect game.feel_timber() == "wet"
  screen = game.sit_out_storm()
  expect not screen.contains("Needs") and not screen.contains("your longest")
}

test "the storm's time and replay for a flashing leak include the soak" {
  (home, leak) = first_house(true)
  at_once = home.structure.route(leak.entry)
  ticks = at_once[at_once.size - 1].ticks - 1 + 4 * leak.soak_minutes
  var game = Game.new(home)
  expect game.press("sy").contains("Water takes {ticks.ceil_div(4)} min")
  expect squares_showing(game.play_storm(4 * leak.soak_minutes), :right, "≈").is_empty()
  expect game.play_storm(ticks - 4 * leak.soak_minutes - 1).contains("The rain comes down")
  expect game.play_storm(1).contains("The owner calls back.")
}

test "all that the storm says of each leak fits the screen" (number: u32, count: LeakCount) {
  set_time_limit(120s)
  home = house.generate(number, count, has_flashing: true)
  var game = Game.new(home)
  _ = game.press(each("", "ux"))
  _ = game.sit_out_storm()
  for index, leak in home.secret_leaks() {
    screen = game.press(if index == 0 { "" } else { "\t" })
    expect screen.contains("floor.") and screen.contains("q quit") and not screen.contains("…")
    expect screen.contains("Needs {leak.soak_minutes} min of water; your longest was 0 min.")
      == home.is_flashing(leak.entry)
  }
}

test "calling the storm at once earns no star, and tells her the soak time" {
  (home, leak) = first_house(true)
  var game = Game.new(home)
  screen = game.sit_out_storm()
  expect screen.count("★") == 0 and screen.contains("Took 0 min, par 85 min")
  expect screen.contains("Needs {leak.soak_minutes} min of water; your longest was 0 min.")
  expect game.next_house() == (true, 1)

  hardest = house.generate(home.number, 4, has_flashing: true)
  expect Game.new(hardest).sit_out_storm().contains("Took 0 min, par 190 min")
}

test "marking all of the flashing is guesswork" {
  home = first_house(true).0
  var game = marked_from_roof(home, flashing_squares(home))
  screen = game.sit_out_storm()
  expect screen.count("★") == 1 and screen.contains("Wasted repairs: 9")
  expect sidebar_words(screen).contains("Too many wasted repairs to earn more stars.")
  expect game.next_house() == (true, 1)
}

test "fixing four leaks in a plain house leads to a flashing house, unless it was guesswork" {
  plain = house.generate(12, 4)
  holes = sample.squares([(10, 0), (13, 4), (15, 9), (15, 8)])
  expect plain.secret_leaks().map(leak => leak.entry) == holes and chimney_squares(plain) == []

  (wasted, leaks, has_flashing) = each((0, 1, true), (4, 1, true), (5, 4, false))
  var game = marked_from_roof(plain, holes + List.filled_by(wasted, x => Square { x, y: 0 }))
  expect game.sit_out_storm().contains("par 160 min")
  _ = game.press("n")
  expect game.state.job.house == house.generate(13, leaks, has_flashing)
}

test "after a flashing house comes another, with one more leak if she fixed them all" {
  (count, is_fixed, leaks) = each((3, true, 4), (4, true, 4), (4, false, 4), (2, false, 2))
  home = house.generate(12, count, has_flashing: true)
  holes = home.secret_leaks().map(leak => leak.entry)
  var game = marked_from_roof(home, holes[if is_fixed { 0 } else { 1 }..])
  _ = game.press("syn")
  expect game.state.job.house == house.generate(13, leaks, has_flashing: true)
}
