// What the screen shows, and what each key does.
import extra/term_ui as ui
import extra/tui { Key }
import ./app { App, Command }
import ./grid { Direction }
import ./palette
import ./plan_view
import ./sidebar

const least_columns = 80
const least_rows = 24

const arrow_keys: List<(Key, Direction)> = [
  (:up, :north),
  (:right, :east),
  (:down, :south),
  (:left, :west),
]

const command_keys: List<(Char, Command)> = [('u', :climb_up), ('d', :climb_down)]

// This runs again after every key or timer, so the state only changes inside a handler.
pub fn show(edit state: App) {
  ui.with_size((columns, rows) => {
    if columns < least_columns or rows < least_rows {
      ui.text("Make the terminal at least {least_columns} by {least_rows}, or press q to quit.")
      if ui.is_pressed(:char('q')) { ui.quit() }
      return
    }

    margins = ((columns - least_columns) / 2, (rows - least_rows) / 2)
    ui.column(height: :fill, padding: margins, style: palette.screen, () => work_screen(state))
    work_keys(edit state)
  })
}

fn work_screen(state: App) {
  work = state.job
  ui.row(height: :fixed(least_rows - 2), gap: 1, () => {
    ui.column(width: :fixed(plan_view.columns + 2), () => {
      ui.panel(work.level.title, height: :fixed(grid.depth + 2), () => {
        ui.canvas((edit frame) => plan_view.draw(edit frame, work, work.level))
      })
    })

    ui.column(width: :fill, () => sidebar.show(work))
  })

  ui.text(state.message)
}

fn work_keys(edit state: App) {
  for (key, direction) in arrow_keys {
    if ui.is_pressed(key) { state.perform(:walk(direction)) }
  }

  for (letter, command) in command_keys {
    if ui.is_pressed(:char(letter)) { state.perform(command) }
  }

  if ui.is_pressed(:char('q')) { ui.quit() }
}
