// The column beside the plan while she works.
import extra/term_ui as ui
import extra/tui { Style }
import ./job { Job, Level }
import ./palette
import ./pans
import ./structure { Spot }
import ./words

table legend(level: Level) -> [Str; 3] {
  :rooms => ["", "", "@ you  H ladder  ▒ stain"]
  :attic => ["═ rafter  • nail  H ladder", "━ pipe  o low end  ▒ stain", "↑ board seam  ┄ ceiling seam"]
  :roof  => ["", "@ you  H hatch  ▒ stain", "% worn shingle  : water"]
}

pub fn show(work: Job, sketch: Level) {
  ui.row(() => {
    ui.label("House {work.house.number}", style: palette.heading, width: :fill)
    ui.label(words.clock(work.water.now), style: palette.heading)
  })

  ui.column(height: :fixed(2), () => ui.text("Stained: {words.stained_rooms(work.house)}"))
  if work.hose_minutes_rounded_down() is some(minutes) {
    style = Style { color: palette.wet }
    ui.label("Hose: {minutes} min, since {words.clock(work.test_began)}", style: style)
  } else {
    ui.label("Hose: off")
  }

  for letter in pans.letters { pan_row(work, letter) }
  ui.label("Here", style: palette.heading)
  ui.column(height: :fixed(3), () => {
    for spot in work.spots_in_reach() { surface_row(work, spot) }
  })

  ui.spacer()
  for line in legend(sketch) { ui.label(line, style: palette.quiet) }
  ui.label("≈ wet  ~ damp  · dry  ♦ drip", style: palette.quiet)

  // There's no row to spare, so a flashing house's legend takes the separator's.
  if work.house.has_flashing() {
    ui.label("# chimney  V vent  = flashing", style: palette.quiet)
  } else {
    ui.separator()
  }

  ui.label("arrows move   u d up, down")
  ui.label("t touch       p pan")
  ui.label("h hose        o hose off")
  ui.label("w wait        k keep watch")
  ui.label("x mark        s storm")
  ui.label("Tab sketches  ? help  q quit")
}

fn surface_row(work: Job, spot: Spot) {
  ui.row(() => {
    ui.label(words.surface(work.house, spot), width: :fill)
    if work.notes.get(spot) is some(note) {
      style = Style { color: palette.feel(note.feel).1 }
      ui.label("{note.feel.name} at {words.clock(note.at)}", style: style)
    }
  })
}

fn pan_row(work: Job, letter: Char) {
  pan = work.pans.first_where(each_pan => each_pan.letter == letter)
    else return ui.label("Pan {letter}: in hand", style: palette.quiet)
  spell = pan.spell else return ui.label("Pan {letter}: dry")
  if pan.is_ringing(work.water.now) {
    style = Style { color: palette.wet }
    ui.label("Pan {letter}: ringing since {words.clock(spell.first)}", style: style)
  } else {
    ui.label("Pan {letter}: quiet since {words.clock(spell.latest)}")
  }
}
