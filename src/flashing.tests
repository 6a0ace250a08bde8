// Flashing houses, as the player sees them.
import ./grid { Square }
import ./house
import ./job { Level }
import ./sample { chimney_squares, flashing_squares, go_to }
import ./view { Game, squares_showing }

test "every plan shows the chimney and the vents, and the roof's shows the flashing" (number: u32) {
  home = house.generate(number, 1, has_flashing: true)
  vents = Set.of(grid.all_squares().filter(at => home.is_vent(at)))
  var game = Game.new(home)
  for keys in ["", "\t", "\t", "u", "u", "sy"] {
    screen = game.press(keys)
    expect screen.lines()[0].contains("flashing house")
    expect screen.contains("# chimney") and screen.contains("V vent")
    expect squares_showing(screen, 0, "#") == Set.of(chimney_squares(home))
    expect squares_showing(screen, 0, "V") == vents and vents.size == 2
    is_roof = screen.lines()[0].contains("Roof")
    expect squares_showing(screen, 1, "=") == Set.of(flashing_squares(home).filter(_ => is_roof))
  }
}

test "a plain house's screens say nothing of flashing" {
  screen = Game.new(house.generate(12, 4)).press(each("", "u", "uu", "hh", "?", "sy"))
  expect not ["lashing", "chimney", "vent", "#", "="].any(word => screen.contains(word))
}

// What the side view has in a square's column, from the top down.
fn side_view_at(screen: Str, x: grid.Column) -> List<Text> {
  screen.lines()[15..22].map(line => {
    cells = line.pad_end(80).char_list()
    "{cells[2 * x + 1]}{cells[2 * x + 2]}"
  })
}

test "the side view shows the tops of the chimney and the vents, and cuts the chimney in her row" (
  number: u32,
) {
  set_time_limit(120s)
  home = house.generate(number, 1, has_flashing: true)
  corner = chimney_squares(home)[0]
  vents = grid.all_squares().filter(at => home.is_vent(at))
  var game = Game.new(home)
  for (dy, keys, is_cut) in [(-1, "", false), (0, "", true), (1, "", true), (1, "sy", false)] {
    go_to(edit game.state.job, :attic, Square { x: corner.x - 1, y: corner.y + dy })
    screen = game.press(keys)
    for x in 0..grid.width {
      column = side_view_at(screen, x)
      is_chimney = x - corner.x is 0 | 1
      expect column.any(cells => cells.contains("V")) == vents.any(vent => vent.x == x)
      expect column.any(cells => cells.contains("#")) == is_chimney
      expect column.last_items(4).all(cells => cells == "##") == (is_chimney and is_cut)
    }
  }
}

test "she can stand on a vent, and feel its flashing" {
  home = house.generate(12, 1, has_flashing: true)
  vent = grid.all_squares().filter(at => home.is_vent(at))[each(0, 1)]
  var game = Game.new(home)
  for level in Level.all { go_to(edit game.state.job, level, vent) }
  expect game.press("t").contains("You feel around: flashing dry.")
}
