// Draws one level of the house from above. A square is two characters wide: the left one shows
// what's there, and the right one what she has found out about it.
import extra/tui { Color, Frame, Style }
import ./grid { Square }
import ./house { House }
import ./job { Job, Level }
import ./palette
import ./roof
import ./structure { Spot }
import ./water { Patch }

pub const columns = 2 * grid.width

pub data Glyph { char: Char, color: Color, is_faded: Bool = false }

// A stained square is underlined, which shows whatever is drawn on it, and needs no color.
pub data Tile { left: Glyph, right: Glyph, background: Color, is_stained: Bool = false }

fn tile(pair: Str, color: Color, background: Color) -> Tile {
  chars = pair.char_list()
  Tile { left: Glyph { char: chars[0], color }, right: Glyph { char: chars[1], color }, background }
}

pub fn Tile.add_stain(edit self) {
  @is_stained = true
  @background = palette.stain
  @right = Glyph { char: '▒', color: palette.timber }
}

// What was in the left cell moves over, unless that would hide a board seam's arrow.
pub fn Tile.add_vent(edit self) {
  if @left.char != ' ' and @right.char is not '↑' | '↓' { @right = @left }
  @left = Glyph { char: 'V', color: palette.steel }
}

pub fn Tile.add_repair(edit self) { @left = Glyph { char: 'X', color: palette.chalk } }

pub fn Tile.draw(self, edit frame: Frame, square: Square) {
  for offset, glyph in [@left, @right] {
    style = Style {
      color: glyph.color,
      background: @background,
      dim: glyph.is_faded,
      underline: @is_stained,
    }

    frame.put(2 * square.x + offset, square.y, "{glyph.char}", style)
  }
}

// `aim` is the patch that she's choosing for the hose.
pub fn draw(edit frame: Frame, work: Job, level: Level, aim: Patch?) {
  for square in grid.all_squares() {
    var shown = scenery(work, level, square)
    add_hose(edit shown, work, level, square)
    add_findings(edit shown, work, level, square)
    if aim is some(patch) and patch.covers(square) {
      shown.background = palette.aim
      shown.right = Glyph { char: '+', color: palette.paper }
    }

    shown.draw(edit frame, square)
  }
}

fn chimney_tile() -> Tile { tile("##", palette.brick, palette.night) }

// She knows where the chimney, the vents and the flashing are without having been near them.
fn scenery(work: Job, level: Level, square: Square) -> Tile {
  if work.house.is_chimney(square) { return chimney_tile() }
  is_seen = work.seen.has((level, square))
  is_lit = level == work.level and work.can_see(square)
  background = if is_lit {
    palette.torchlight
  } else if is_seen {
    palette.shadow
  } else {
    palette.night
  }

  var shown = match level {
    :rooms => room_tile(work.house, square, background)
    :attic if is_seen => attic_tile(work.house, square, background)
    :attic => tile("  ", palette.slate, background)
    :roof => roof_tile(work.house, square, is_seen and work.house.worn_shingles.has(square))
  }

  if work.house.is_vent(square) { shown.add_vent() }
  shown
}

// She knows where the hose is from anywhere, and on the roof she sees its water run to the gutter.
fn add_hose(edit shown: Tile, work: Job, level: Level, square: Square) {
  is_running = level is :roof
    and work.level is :roof
    and work.water.drops.any(drop => drop.spot == Spot { square, layer: :roof })
  is_hosed = work.hose is some(patch) and patch.wets(work.house, square)
  if is_hosed { shown.background = palette.spray }

  // A roof square's right cell can be spared, but indoors it may show a wall or the water's way.
  if is_running or (is_hosed and (level is :roof or shown.right.char == ' ')) {
    shown.right = Glyph { char: ':', color: palette.wet }
  }
}

// Fresh wet is tinted, so that it forms a trail.
fn add_note(edit shown: Tile, work: Job, level: Level, square: Square) {
  note = work.plan_notes.get((level, square)) else return
  (char, style) = palette.note_glyph(work, note)
  shown.right = Glyph { char, color: style.color, is_faded: style.dim }
  if note.feel is not :dry and work.is_fresh(note) and not work.has_seen_stain(square) {
    shown.background = palette.trail
  }
}

fn add_findings(edit shown: Tile, work: Job, level: Level, square: Square) {
  if work.has_seen_stain(square) { shown.add_stain() }
  add_note(edit shown, work, level, square)
  if square == work.house.plan.ladder { shown.left = Glyph { char: 'H', color: palette.paper } }
  if work.pan_at(level, square) is some(pan) {
    shown.left = Glyph { char: pan.letter, color: palette.paper }
  }

  if level is not :rooms and work.repairs.has(square) { shown.add_repair() }
  if level == work.level and work.sees_drip(square) {
    shown.right = Glyph { char: '♦', color: palette.wet }
  }

  if square == work.square and level == work.level {
    shown.left = Glyph { char: '@', color: palette.brass }
  }
}

// A room's name is written along its north wall.
fn room_tile(home: House, square: Square, background: Color) -> Tile {
  if home.plan.is_wall(square) { return tile("██", palette.slate, palette.night) }
  if home.plan.room_at(square) is some(room) and square.y == room.northwest.y {
    at = 2 * (square.x - room.northwest.x)
    return tile(" {room.name}".pad_end(columns)[at..at + 2], palette.gray, background)
  }

  tile("  ", palette.gray, background)
}

fn roof_tile(home: House, square: Square, is_worn: Bool) -> Tile {
  is_west = roof.uphill(square.x) is :east
  background = if is_west { palette.torchlight } else { palette.shadow }
  if home.is_flashing(square) { return tile("==", palette.steel, background) }
  var shown = tile(if is_west { "( " } else { " )" }, palette.slate, background)
  if is_worn { shown.left = Glyph { char: '%', color: palette.timber } }
  shown
}

// Where surfaces cross, the one that says most about the water's way is drawn.
pub fn attic_tile(home: House, square: Square, background: Color) -> Tile {
  if home.is_chimney(square) { return chimney_tile() }
  built = home.structure
  overhead = Spot { square, layer: :framing }
  pipe = Spot { square, layer: :plumbing }
  underfoot = Spot { square, layer: :ceiling }

  var shown = tile("  ", palette.gray, background)
  if built.at(overhead).material is :rafter { shown = tile("══", palette.timber, background) }
  if built.at(underfoot).material is :ceiling_seam {
    is_across = built.at(underfoot).open_sides.any(side => side is :east | :west)
    shown.left = Glyph { char: if is_across { '┄' } else { '┆' }, color: palette.gray }
    if built.at(underfoot).open_sides.has(:east) { shown.right = shown.left }
  }

  if built.has(pipe) {
    shown.left = Glyph { char: pipe_char(home, pipe), color: palette.steel }
    if built.at(pipe).open_sides.has(:east) {
      shown.right = Glyph { char: '━', color: palette.steel }
    }
  }

  if built.at(overhead).material is :board_seam and built.run_from(overhead) is some(to) {
    arrow = Glyph { char: if to.square.y < square.y { '↑' } else { '↓' }, color: palette.timber }
    if built.has(pipe) { shown.right = arrow } else { shown.left = arrow }
  }

  if built.at(overhead).has_nail {
    nail = Glyph { char: '•', color: palette.paper }
    if shown.left.char == 'o' { shown.right = nail } else { shown.left = nail }
  }

  shown
}

fn pipe_char(home: House, pipe: Spot) -> Char {
  if home.structure.run_from(pipe) is none { return 'o' }
  sides = home.structure.at(pipe).open_sides
  pipe_piece(sides.has(:north), sides.has(:south), sides.has(:east), sides.has(:west))
}

table pipe_piece(north: Bool, south: Bool, east: Bool, west: Bool) -> Char {
  true  | _     | true | _    => '┗'
  true  | _     | _    | true => '┛'
  _     | true  | true | _    => '┏'
  _     | true  | _    | true => '┓'
  false | false | _    | _    => '━'
  _     | _     | _    | _    => '┃'
}
