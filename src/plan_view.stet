// Draws one level of the house from above. A square is two characters wide: the left one shows
// what's there, and the right one what she has found out about it.
//
// Each square is built up in layers. A layer covers the cells that it draws in, and never looks at
// what was there. `draw` gives their order, and `storm_view.draw_plan` the storm's.
import extra/tui { Color, Frame, Style }
import ./grid { Square }
import ./house { House }
import ./job { Job, Level }
import ./palette
import ./roof
import ./structure { Spot, Structure }
import ./water { Patch }

pub const columns = 2 * grid.width

pub data Glyph { char: Char, color: Color, is_faded: Bool = false }

// A stained square is underlined, which shows whatever is drawn on it, and needs no color.
pub data Tile { left: Glyph, right: Glyph, background: Color, is_stained: Bool = false }

const hose_glyph = Glyph { char: ':', color: palette.wet }

// `aim` is the patch that she's choosing for the hose.
pub fn draw(edit frame: Frame, work: Job, level: Level, aim: Patch?) {
  for square in grid.all_squares() {
    is_hosed = work.hose is some(patch) and patch.wets(work.house, square)

    // The layers go from the bottom up. Indoors the hose is under the scenery, which may show a
    // wall or the water's way. A roof square's right cell can be spared.
    var shown = ground(work, level, square)
    if level is not :roof and is_hosed { shown.right = hose_glyph }
    shown.add_scenery(work, level, square)
    shown.add_fittings(work.house, square)
    if level is :roof and (is_hosed or sees_runoff(work, square)) { shown.right = hose_glyph }
    if is_hosed { shown.background = palette.spray }
    shown.add_findings(work, level, square)
    shown.add_markers(work, level, square)
    if aim is some(patch) and patch.covers(square) { shown.add_aim() }
    shown.draw(edit frame, square)
  }
}

// `color` only shows if the square is underlined.
pub fn Tile.blank(color: Color, background: Color) -> Tile {
  Tile { left: Glyph { char: ' ', color }, right: Glyph { char: ' ', color }, background }
}

pub fn Tile.draw(self, edit frame: Frame, square: Square) {
  for offset, glyph in [@left, @right] {
    style = Style {
      color: glyph.color,
      background: @background,
      dim: glyph.is_faded,
      underline: @is_stained,
    }

    frame.put(2 * square.x + offset, square.y, "{glyph.char}", style)
  }
}

// A space leaves its cell as it is.
fn Tile.paint(edit self, pair: Str, color: Color) {
  chars = pair.char_list()
  if chars[0] != ' ' { @left = Glyph { char: chars[0], color } }
  if chars[1] != ' ' { @right = Glyph { char: chars[1], color } }
}

fn is_on_west_slope(square: Square) -> Bool { roof.uphill(square.x) is :east }

// An empty square, in the light that falls on it.
fn ground(work: Job, level: Level, square: Square) -> Tile {
  if level is :roof {
    daylight = if is_on_west_slope(square) { palette.torchlight } else { palette.shadow }
    return Tile.blank(palette.slate, daylight)
  }

  if level == work.level and work.can_see(square) {
    return Tile.blank(palette.gray, palette.torchlight)
  }

  if work.seen.has((level, square)) { return Tile.blank(palette.gray, palette.shadow) }
  Tile.blank(if level is :attic { palette.slate } else { palette.gray }, palette.night)
}

// She knows where the hose is from anywhere, but only on the roof does she see its water run down.
fn sees_runoff(work: Job, square: Square) -> Bool {
  work.level is :roof and work.water.drops.any(drop => drop.spot == Spot { square, layer: :roof })
}

fn Tile.add_scenery(edit self, work: Job, level: Level, square: Square) {
  match level {
    :rooms => @add_room(work.house, square)
    :attic => if work.seen.has((level, square)) { @add_attic(work.house, square) }
    :roof => @add_roof(work.house, square, work.seen.has((level, square)))
  }
}

// She knows where the chimney and the vents are without having been near them.
pub fn Tile.add_fittings(edit self, home: House, square: Square) {
  if home.is_vent(square) { @left = Glyph { char: 'V', color: palette.steel } }
  if home.is_chimney(square) {
    @paint("##", palette.brick)
    @background = palette.night
  }
}

// These share the right cell.
fn Tile.add_findings(edit self, work: Job, level: Level, square: Square) {
  if work.has_seen_stain(square) { @add_stain() }
  @add_note(work, level, square)
  if level == work.level and work.sees_drip(square) {
    @right = Glyph { char: '♦', color: palette.wet }
  }
}

// These share the left cell.
fn Tile.add_markers(edit self, work: Job, level: Level, square: Square) {
  if square == work.house.plan.ladder { @left = Glyph { char: 'H', color: palette.paper } }
  if work.pan_at(level, square) is some(pan) {
    @left = Glyph { char: pan.letter, color: palette.paper }
  }

  if level is not :rooms and work.repairs.has(square) { @add_repair() }
  if square == work.square and level == work.level {
    @left = Glyph { char: '@', color: palette.brass }
  }
}

pub fn Tile.add_stain(edit self, fills_square: Bool = false) {
  @is_stained = true
  @background = palette.stain
  @paint(if fills_square { "▒▒" } else { " ▒" }, palette.timber)
}

// Fresh wet is tinted, so that it forms a trail.
fn Tile.add_note(edit self, work: Job, level: Level, square: Square) {
  note = work.plan_notes.get((level, square)) else return
  (char, style) = palette.note_glyph(work, note)
  @right = Glyph { char, color: style.color, is_faded: style.dim }
  if note.feel is not :dry and work.is_fresh(note) and not work.has_seen_stain(square) {
    @background = palette.trail
  }
}

pub fn Tile.add_repair(edit self) { @left = Glyph { char: 'X', color: palette.chalk } }

fn Tile.add_aim(edit self) {
  @background = palette.aim
  @right = Glyph { char: '+', color: palette.paper }
}

// A room's name is written along its north wall.
fn Tile.add_room(edit self, home: House, square: Square) {
  if home.plan.is_wall(square) {
    @paint("██", palette.slate)
    @background = palette.night
  } else if home.plan.room_at(square) is some(room) and square.y == room.northwest.y {
    at = 2 * (square.x - room.northwest.x)
    @paint(" {room.name}".pad_end(columns)[at..at + 2], palette.gray)
  }
}

// She knows where the flashing is from the start, but has to see that a shingle is worn.
fn Tile.add_roof(edit self, home: House, square: Square, is_seen: Bool) {
  if home.is_flashing(square) { return @paint("==", palette.steel) }
  @paint(if is_on_west_slope(square) { "( " } else { " )" }, palette.slate)
  if is_seen and home.worn_shingles.has(square) {
    @left = Glyph { char: '%', color: palette.timber }
  }
}

// Where surfaces cross, the one that says most about the water's way is on top. On a vent's square
// each is drawn in the right cell, since the vent will cover the left one.
pub fn Tile.add_attic(edit self, home: House, square: Square) {
  built = home.structure
  overhead = Spot { square, layer: :framing }
  timber = built.surfaces.get(overhead) else return
  pipe = Spot { square, layer: :plumbing }
  ceiling = built.at(Spot { square, layer: :ceiling })
  is_vent = home.is_vent(square)

  if timber.material is :rafter { @paint("══", palette.timber) }
  if ceiling.material is :ceiling_seam {
    is_across = ceiling.open_sides.any(side => side is :east | :west)
    seam = Glyph { char: if is_across { '┄' } else { '┆' }, color: palette.gray }
    @left = seam
    if is_vent or ceiling.open_sides.has(:east) { @right = seam }
  }

  if built.has(pipe) {
    piece = Glyph { char: pipe_char(built, pipe), color: palette.steel }
    if built.at(pipe).open_sides.has(:east) { @right = Glyph { char: '━', color: palette.steel } }
    if is_vent { @right = piece } else { @left = piece }
  }

  if timber.material is :board_seam and built.run_from(overhead) is some(to) {
    arrow = Glyph { char: if to.square.y < square.y { '↑' } else { '↓' }, color: palette.timber }
    if is_vent or built.has(pipe) { @right = arrow } else { @left = arrow }
  }

  if timber.has_nail {
    nail = Glyph { char: '•', color: palette.paper }
    if is_low_end(built, pipe) { @right = nail } else { @left = nail }
  }
}

fn is_low_end(built: Structure, pipe: Spot) -> Bool {
  built.has(pipe) and built.run_from(pipe) is none
}

fn pipe_char(built: Structure, pipe: Spot) -> Char {
  if is_low_end(built, pipe) { return 'o' }
  sides = built.at(pipe).open_sides
  pipe_piece(sides.has(:north), sides.has(:south), sides.has(:east), sides.has(:west))
}

table pipe_piece(north: Bool, south: Bool, east: Bool, west: Bool) -> Char {
  true  | _     | true | _    => '┗'
  true  | _     | _    | true => '┛'
  _     | true  | true | _    => '┏'
  _     | true  | _    | true => '┓'
  false | false | _    | _    => '━'
  _     | _     | _    | _    => '┃'
}
