// The test storm: the whole attic with every leak's path, and the report beside it.
import extra/term_ui as ui
import extra/tui { Color, Frame, Style }
import ./app { Replay }
import ./grid { Square }
import ./job { Job }
import ./palette
import ./plan_view { Glyph, Tile }
import ./section_view
import ./storm { Merit, Outcome, Report }
import ./structure { Spot, Stop }
import ./words

// The colors of a path: bright for its water, and dark for what's behind it.
fn colors(outcome: Outcome) -> (Color, Color) {
  if outcome.is_fixed { (palette.good, palette.dark_good) } else { (palette.bad, palette.dark_bad) }
}

fn stops_so_far(outcome: Outcome, replay: Replay) -> List<Stop> {
  outcome.leak.route.filter(stop => stop.ticks <= replay.tick)
}

fn has_reached(outcome: Outcome, replay: Replay, square: Square) -> Bool {
  stops_so_far(outcome, replay).any(stop => stop.spot.square == square)
}

pub fn draw_plan(edit frame: Frame, work: Job, replay: Replay) {
  for square in grid.all_squares() {
    // The layers go from the bottom up.
    var shown = Tile.blank(palette.gray, palette.shadow)
    shown.add_attic(work.house, square)
    if work.house.has_stain(square) { shown.add_stain(fills_square: true) }
    shown.add_fittings(work.house, square)
    add_paths(edit shown, replay, square)
    if work.repairs.has(square) { shown.add_repair() }
    if replay.report.outcomes.find_where(outcome => outcome.leak.entry == square) is some(index) {
      shown.right = Glyph { char: Char(u8('1' + index)), color: palette.paper }
    }

    shown.draw(edit frame, square)
  }
}

// Where paths meet, the selected one is on top, and only it has a background.
fn add_paths(edit shown: Tile, replay: Replay, square: Square) {
  for index, outcome in replay.report.outcomes {
    if index != replay.selected and has_reached(outcome, replay, square) {
      shown.right = Glyph { char: '~', color: colors(outcome).0 }
    }
  }

  if has_reached(replay.outcome(), replay, square) {
    (bright, dark) = colors(replay.outcome())
    shown.background = dark
    shown.right = Glyph { char: '≈', color: bright }
  }
}

// The house is cut at the selected leak's hole, and its whole path is drawn on that. Only the top
// of a chimney is drawn, or a path that goes round it would seem to go through.
pub fn draw_section(edit frame: Frame, work: Job, replay: Replay) {
  outcome = replay.outcome()
  for x in 0..grid.width {
    square = Square { x, y: outcome.leak.entry.y }
    section_view.draw_shell(edit frame, work.house, square)
    for row in 0..section_view.row_of(Spot { square, layer: :roof }) {
      if (x + replay.tick - row).floor_mod(3) == 0 {
        frame.put(2 * x + row % 2, row, "'", Style { color: palette.wet })
      }
    }
  }

  section_view.draw_skyline(edit frame, work.house)
  for stop in stops_so_far(outcome, replay) {
    section_view.put(
      edit frame,
      stop.spot,
      if stop.spot.layer is :floor { "♦" } else { "≈≈" },
      colors(outcome).0,
    )
  }

  hole = Spot { square: outcome.leak.entry, layer: :roof }
  section_view.put(edit frame, hole, "{replay.selected + 1}", palette.paper)
}

pub fn sidebar(work: Job, replay: Replay) {
  ui.label("House {work.house.number}", style: palette.heading)
  for index, outcome in replay.report.outcomes {
    pointer = if index == replay.selected { "▸" } else { " " }
    verdict = if outcome.is_fixed { "fixed " } else { "MISSED" }
    room = words.room(work.house, outcome.leak.stain)
    ui.label("{pointer} Leak {index + 1}  {verdict}  {room}", style: Style {
      color: colors(outcome).0,
    })
  }

  ui.label("")
  if replay.is_over() { report_card(replay.report) } else { ui.label("The rain comes down…") }
  ui.spacer()
  ui.label("1 hole   ≈ path   X repair", style: palette.quiet)
  if work.house.has_flashing() {
    ui.label("# chimney   V vent", style: palette.quiet)
  } else {
    ui.separator()
  }

  ui.label("Tab next leak  r replay")
  ui.label("n next house   q quit")
}

fn report_card(report: Report) {
  for merit in Merit.all {
    if report.has_earned(merit) {
      ui.label("★ {merit.title}", style: Style { color: palette.brass })
    } else {
      ui.label("☆ {merit.title}", style: palette.quiet)
    }
  }

  ui.label("")
  ui.label("Wasted repairs: {report.wasted_repairs.size}")
  ui.label("Dripped on floors: {words.time_rounded_up(report.spilled_ticks)}")
  par = words.time_rounded_up(report.par_ticks())
  ui.label("Took {words.time_rounded_up(report.ticks_taken)}, par {par}")
  ui.label("")
  ui.text(words.verdict(report.stars(), report.is_guesswork()), style: palette.heading)
}
