// Draws the house from the south, cut along one row of the plan. Its columns line up with the
// plan's, so that the player can see which way is downhill.
import extra/tui { Color, Frame, Style }
import ./builder
import ./grid { Square }
import ./house { House }
import ./job { Job, Level }
import ./palette
import ./structure { Layer, Spot }

pub const rows = 7

// The roof climbs one row of the screen for every three squares.
const slope_chars = ['_', '-', '‾']
const eave_row = 3

pub fn row_of(spot: Spot) -> Int {
  match spot.layer {
    :roof | :framing => eave_row - builder.rise(spot.square.x) / slope_chars.size
    :plumbing => eave_row + 1
    :ceiling => eave_row + 2
    :floor => eave_row + 3
  }
}

// Where she's drawn on each level.
table standing_layer(level: Level) -> Layer {
  :rooms => :floor
  :attic => :plumbing
  :roof  => :roof
}

pub fn put(edit frame: Frame, spot: Spot, text: Str, color: Color) {
  frame.put(2 * spot.square.x, row_of(spot), text, Style { color })
}

// Draws the house at one square, leaving out the attic's details unless they're known.
pub fn draw_slice(edit frame: Frame, home: House, square: Square, is_attic_known: Bool) {
  overhead = Spot { square, layer: :framing }
  framing = home.structure.at(overhead)
  slope = slope_chars[builder.rise(square.x) % slope_chars.size]
  is_rafter = is_attic_known and framing.material is :rafter
  put(edit frame, overhead, "{slope}{slope}", if is_rafter { palette.timber } else { palette.gray })
  put(edit frame, Spot { square, layer: :ceiling }, "──", palette.gray)
  if home.plan.is_wall(square) {
    put(edit frame, Spot { square, layer: :floor }, "██", palette.slate)
  }

  if not is_attic_known { return }

  if framing.has_nail { put(edit frame, overhead, "•", palette.paper) }
  if framing.material is :board_seam { put(edit frame, overhead, "↕", palette.timber) }
  pipe = Spot { square, layer: :plumbing }
  if home.structure.has(pipe) { put(edit frame, pipe, "━━", palette.steel) }
}

// The cut goes through her own row.
pub fn draw(edit frame: Frame, work: Job) {
  for x in 0..grid.width {
    square = Square { x, y: work.square.y }
    draw_slice(edit frame, work.house, square, work.seen.has((:attic, square)))
    draw_findings(edit frame, work, square)
  }

  put(
    edit frame,
    Spot { square: work.square, layer: standing_layer(work.level) },
    "@",
    palette.brass,
  )
}

fn draw_findings(edit frame: Frame, work: Job, square: Square) {
  if work.has_seen_stain(square) {
    put(edit frame, Spot { square, layer: :ceiling }, "▒▒", palette.timber)
  }

  for layer in Layer.all {
    spot = Spot { square, layer }
    if work.notes.get(spot) is some(note) {
      (char, color) = palette.note_glyph(work, note)
      put_beside(edit frame, spot, char, color)
    }
  }

  if work.hose is some(patch) and patch.covers(square) {
    row = row_of(Spot { square, layer: :roof })
    frame.put(2 * square.x, max(row - 1, 0), ":", Style { color: palette.wet })
  }

  if work.sees_drip(square) {
    put_beside(edit frame, Spot { square, layer: standing_layer(work.level) }, '♦', palette.wet)
  }
}

// Draws in a square's right-hand cell, as the plan does for findings.
fn put_beside(edit frame: Frame, spot: Spot, char: Char, color: Color) {
  frame.put(2 * spot.square.x + 1, row_of(spot), "{char}", Style { color })
}
