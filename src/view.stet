// What the screen shows, and what each key does.
import extra/term_ui as ui
import extra/tui { Key }
import ./app { App, Command }
import ./grid { Direction }
import ./palette
import ./plan_view
import ./section_view
import ./sidebar
import ./water { Patch }

const least_columns = 80
const least_rows = 24

const aiming_help =
  "Which patch of roof? The arrows move it, Enter or h starts the water, and Esc cancels."

const arrow_keys: List<(Key, Direction)> = [
  (:up, :north),
  (:right, :east),
  (:down, :south),
  (:left, :west),
]

const command_keys: List<(Char, Command)> = [
  ('u', :climb_up),
  ('d', :climb_down),
  ('t', :touch),
  ('o', :stop_hose),
  ('w', :wait),
  ('p', :toggle_pan),
]

// This runs again after every key or timer, so the state only changes inside a handler.
pub fn show(edit state: App) {
  ui.with_size((columns, rows) => {
    if columns < least_columns or rows < least_rows {
      ui.text("Make the terminal at least {least_columns} by {least_rows}, or press q to quit.")
      if ui.is_pressed(:char('q')) { ui.quit() }
      return
    }

    margins = ((columns - least_columns) / 2, (rows - least_rows) / 2)
    ui.column(height: :fill, padding: margins, style: palette.screen, () => work_screen(state))
    if ui.is_pressed(:tab) { state.flip_sketch() }
    match state.mode {
      :working => work_keys(edit state)
      :aiming(patch) => aiming_keys(edit state, patch)
    }
  })
}

fn work_screen(state: App) {
  work = state.job
  aim = if state.mode is :aiming(patch) { patch } else { none }
  title = if state.sketch == work.level { "" } else { " (your sketch)" }
  ui.row(height: :fixed(least_rows - 2), gap: 1, () => {
    ui.column(width: :fixed(plan_view.columns + 2), () => {
      ui.panel(state.sketch.title + title, height: :fixed(grid.depth + 2), () => {
        ui.canvas((edit frame) => plan_view.draw(edit frame, work, state.sketch, aim))
      })

      ui.column(height: :fixed(section_view.rows), padding: (1, 0), () => {
        ui.canvas((edit frame) => section_view.draw(edit frame, work))
      })
    })

    ui.column(width: :fill, () => sidebar.show(work, state.sketch))
  })

  ui.text(if aim is none { state.message } else { aiming_help })
}

fn work_keys(edit state: App) {
  for (key, direction) in arrow_keys {
    if ui.is_pressed(key) { state.perform(:walk(direction)) }
  }

  for (letter, command) in command_keys {
    if ui.is_pressed(:char(letter)) { state.perform(command) }
  }

  if ui.is_pressed(:char('h')) { state.start_aiming() }
  if ui.is_pressed(:char('q')) { ui.quit() }
}

fn aiming_keys(edit state: App, patch: Patch) {
  for (key, direction) in arrow_keys {
    if ui.is_pressed(key) { state.move_aim(direction) }
  }

  if ui.is_pressed(:enter) or ui.is_pressed(:char('h')) { state.perform(:start_hose(patch)) }
  if ui.is_pressed(:escape) or ui.is_pressed(:char('q')) { state.mode = :working }
}
