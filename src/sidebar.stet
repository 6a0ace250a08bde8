// The column beside the plan while she works.
import extra/term_ui as ui
import ./job { Job, Level }
import ./palette
import ./words

table legend(level: Level) -> [Str; 3] {
  :rooms => ["@ you     H ladder", "▒ stain", ""]
  :attic => ["═ rafter  • nail  ▒ stain", "━ pipe    o its low end", "↑ board seam  ┄ ceiling seam"]
  :roof  => ["@ you     H hatch", "% worn shingle", "▒ over a stain"]
}

pub fn show(work: Job) {
  ui.row(() => {
    ui.label("House {work.house.number}", style: palette.heading, width: :fill)
    ui.label(words.clock(work.water.now), style: palette.heading)
  })

  ui.column(height: :fixed(2), () => ui.text("Stained: {words.stained_rooms(work.house)}"))
  ui.label("Here", style: palette.heading)
  ui.column(height: :fixed(3), () => {
    for spot in work.spots_in_reach() { ui.label(words.surface(work.house, spot)) }
  })

  ui.spacer()
  for line in legend(work.level) { ui.label(line, style: palette.quiet) }
  ui.separator()
  ui.label("arrows move   u d up, down")
  ui.label("q quit")
}
