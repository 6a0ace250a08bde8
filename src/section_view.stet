// Draws the house from the south, cut along one row of the plan. Its columns line up with the
// plan's, so that the player can see which way is downhill.
import extra/tui { Color, Frame, Style }
import ./grid { Square }
import ./house { House }
import ./job { Job, Level }
import ./palette
import ./roof
import ./structure { Layer, Spot }

pub const rows = 7

// The roof climbs one row of the screen for every three squares.
const slope_chars = ['_', '-', '‾']
const eave_row = 3

pub fn row_of(spot: Spot) -> Int {
  match spot.layer {
    :roof | :framing => eave_row - roof.rise(spot.square.x) / slope_chars.size
    :plumbing => eave_row + 1
    :ceiling => eave_row + 2
    :floor => eave_row + 3
  }
}

// Where she's drawn on each level.
table standing_layer(level: Level) -> Layer {
  :rooms => :floor
  :attic => :plumbing
  :roof  => :roof
}

pub fn put(edit frame: Frame, spot: Spot, text: Str, color: Color) {
  frame.put(2 * spot.square.x, row_of(spot), text, Style { color })
}

fn slope(square: Square) -> Text {
  "{slope_chars[roof.rise(square.x) % slope_chars.size]}".repeat(2)
}

// Draws the roof, the ceiling and any wall at one square.
pub fn draw_shell(edit frame: Frame, home: House, square: Square) {
  put(edit frame, Spot { square, layer: :roof }, slope(square), palette.gray)
  put(edit frame, Spot { square, layer: :ceiling }, "──", palette.gray)
  if home.plan.is_wall(square) {
    put(edit frame, Spot { square, layer: :floor }, "██", palette.slate)
  }
}

// The row for what stands on the roof, or is sprayed on it.
fn row_over(square: Square) -> Int { max(row_of(Spot { square, layer: :roof }) - 1, 0) }

// The tops of the chimney and the vents show over the roof, whichever row is cut.
pub fn draw_skyline(edit frame: Frame, home: House) {
  fitted = home.fittings else return
  corner = fitted.chimney.northwest
  for square in [corner, Square { ..corner, x: corner.x + 1 }] {
    frame.put(2 * square.x, row_over(square), "##", Style { color: palette.brick })
  }

  for vent in fitted.vents {
    frame.put(2 * vent.x + 1, row_over(vent), "V", Style { color: palette.steel })
  }
}

fn draw_chimney(edit frame: Frame, square: Square) {
  for row in row_of(Spot { square, layer: :roof })..rows {
    frame.put(2 * square.x, row, "##", Style { color: palette.brick })
  }
}

fn draw_attic(edit frame: Frame, home: House, square: Square) {
  overhead = Spot { square, layer: :framing }
  framing = home.structure.at(overhead)
  if framing.material is :rafter { put(edit frame, overhead, slope(square), palette.timber) }
  if framing.material is :board_seam { put(edit frame, overhead, "↕", palette.timber) }
  if framing.has_nail { put(edit frame, overhead, "•", palette.paper) }
  pipe = Spot { square, layer: :plumbing }
  if home.structure.has(pipe) { put(edit frame, pipe, "━━", palette.steel) }
}

// The cut goes through her own row.
pub fn draw(edit frame: Frame, work: Job) {
  draw_skyline(edit frame, work.house)
  for x in 0..grid.width {
    square = Square { x, y: work.square.y }
    if work.house.is_chimney(square) {
      draw_chimney(edit frame, square)
      continue
    }

    draw_shell(edit frame, work.house, square)
    if work.seen.has((:attic, square)) { draw_attic(edit frame, work.house, square) }
    draw_findings(edit frame, work, square)
  }

  put(
    edit frame,
    Spot { square: work.square, layer: standing_layer(work.level) },
    "@",
    palette.brass,
  )
}

fn draw_findings(edit frame: Frame, work: Job, square: Square) {
  if work.has_seen_stain(square) {
    put(edit frame, Spot { square, layer: :ceiling }, "▒▒", palette.timber)
  }

  if work.repairs.has(square) {
    put(edit frame, Spot { square, layer: :roof }, "X", palette.chalk)
  }

  for layer in Layer.all {
    spot = Spot { square, layer }
    if work.notes.get(spot) is some(note) {
      (char, style) = palette.note_glyph(work, note)
      put_beside(edit frame, spot, char, style)
    }
  }

  if work.hose is some(patch) and patch.covers(square) {
    frame.put(2 * square.x, row_over(square), ":", Style { color: palette.wet })
  }

  if work.sees_drip(square) {
    spot = Spot { square, layer: standing_layer(work.level) }
    put_beside(edit frame, spot, '♦', Style { color: palette.wet })
  }
}

// Draws in a square's right-hand cell, as the plan does for findings.
fn put_beside(edit frame: Frame, spot: Spot, char: Char, style: Style) {
  frame.put(2 * spot.square.x + 1, row_of(spot), "{char}", style)
}
