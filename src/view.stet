// What the screen shows, and what each key does.
import extra/term_ui as ui
import extra/tui { Event, Frame, Key, Style }
import ./app { App, Command, Ending, Replay }
import ./grid { Direction }
import ./job { Job }
import ./palette
import ./plan_view
import ./section_view
import ./sidebar
import ./storm_view
import ./water { Patch }
import ./words

const least_columns = 80
const least_rows = 24

// How long one tick of the storm is shown.
pub const storm_beat = 80ms

const arrow_keys: List<(Key, Direction)> = [
  (:up, :north),
  (:right, :east),
  (:down, :south),
  (:left, :west),
]

const command_keys: List<(Char, Command)> = [
  ('u', :climb_up),
  ('d', :climb_down),
  ('t', :touch),
  ('o', :stop_hose),
  ('w', :wait),
  ('k', :keep_watch),
  ('p', :toggle_pan),
  ('x', :toggle_repair),
]

// This runs again after every key or timer, so the state only changes inside a handler.
pub fn show(edit state: App) {
  // Until the storm, no key swaps the house or dries anything early, and only x changes a mark.
  claim if old state.mode is not :storm(_) {
    state.job.continues(old state.job)
      and (state.job.repairs == old state.job.repairs or ui.is_pressed(:char('x')) returned true)
  }

  claim if (old state).reports_truly() { state.reports_truly() }

  ui.with_size((columns, rows) => {
    if columns < least_columns or rows < least_rows {
      ui.text(words.too_small(least_columns, least_rows))
      if ui.is_pressed(:char('q')) { ui.quit() }
      return
    }

    margins = ((columns - least_columns) / 2, (rows - least_rows) / 2)
    ui.column(height: :fill, padding: margins, style: palette.screen, () => {
      if state.mode is :storm(replay) {
        storm_screen(state.job, replay)
      } else {
        work_screen(state)
      }
    })

    match state.mode {
      :working => work_keys(edit state)
      :aiming(patch) => aiming_keys(edit state, patch)
      :reading_help => help_dialog(edit state)
      :confirming(ending) => confirm_dialog(edit state, ending)
      :storm(_) => storm_keys(edit state)
    }
  })
}

fn layout(title: Str, message: Str, plan: fn(edit Frame), section: fn(edit Frame), side: fn()) {
  ui.row(height: :fixed(least_rows - 2), gap: 1, () => {
    ui.column(width: :fixed(plan_view.columns + 2), () => {
      ui.panel(title, height: :fixed(grid.depth + 2), () => ui.canvas(plan))
      ui.column(height: :fixed(section_view.rows), padding: (1, 0), () => ui.canvas(section))
    })

    ui.column(width: :fill, side)
  })

  ui.text(message)
}

fn work_screen(state: App) {
  work = state.job
  aim = if state.mode is :aiming(patch) { patch } else { none }
  layout(
    words.plan_title(
      work.house,
      state.sketch.title + if state.sketch == work.level { "" } else { " (your sketch)" },
    ),
    if aim is none { state.message } else { words.aiming },
    (edit frame) => plan_view.draw(edit frame, work, state.sketch, aim),
    (edit frame) => section_view.draw(edit frame, work),
    () => sidebar.show(work, state.sketch),
  )
}

fn storm_screen(work: Job, replay: Replay) {
  layout(
    words.plan_title(work.house, "Test storm"),
    words.debrief(work, replay.outcome(), replay.report.wasted_repairs),
    (edit frame) => storm_view.draw_plan(edit frame, work, replay),
    (edit frame) => storm_view.draw_section(edit frame, work, replay),
    () => storm_view.sidebar(work, replay),
  )
}

fn work_keys(edit state: App) {
  proved require state.mode is :working
  claim state.job.continues(old state.job) and state.mode is not :storm(_)
  claim state.job.repairs == old state.job.repairs or ui.is_pressed(:char('x')) returned true

  for (key, direction) in arrow_keys {
    // This invariant is only here to keep the proof short.
    invariant state.job.continues(old state.job) and state.mode is :working

    if ui.is_pressed(key) { state.perform(:walk(direction)) }
  }

  for (letter, command) in command_keys {
    // So is this one.
    invariant state.job.continues(old state.job) and state.mode is :working

    if ui.is_pressed(:char(letter)) { state.perform(command) }
  }

  if ui.is_pressed(:char('h')) { state.start_aiming() }
  if ui.is_pressed(:char('s')) { state.mode = :confirming(:storm) }
  if ui.is_pressed(:char('?')) { state.mode = :reading_help }
  if ui.is_pressed(:tab) { state.flip_sketch() }
  if ui.is_pressed(:char('q')) { state.mode = :confirming(:quit) }
}

fn aiming_keys(edit state: App, patch: Patch) {
  proved require state.mode is :aiming(_)
  claim state.job.continues(old state.job) and state.mode is not :storm(_)
  claim state.job.repairs == old state.job.repairs

  for (key, direction) in arrow_keys {
    if ui.is_pressed(key) { state.move_aim(direction) }
  }

  if ui.is_pressed(:tab) { state.flip_sketch() }
  if ui.is_pressed(:enter) or ui.is_pressed(:char('h')) { state.perform(:start_hose(patch)) }
  if ui.is_pressed(:escape) or ui.is_pressed(:char('q')) { state.mode = :working }
}

fn storm_keys(edit state: App) {
  if edit state.mode is :storm(replay) {
    if not replay.is_over() and ui.every("rain", storm_beat) { replay.tick += 1 }
    if ui.is_pressed(:tab) { replay.select_next() }
    if ui.is_pressed(:char('r')) { replay.tick = 0 }
    if ui.is_pressed(:char('q')) { ui.quit() }
    if ui.is_pressed(:char('n')) { state = App.new(state.next_house(replay.report)) }
  }
}

fn help_dialog(edit state: App) {
  ui.dialog("help", "Follow the Drip Uphill", width: :fixed(least_columns - 2), () => {
    has_flashing = state.job.house.has_flashing()
    ui.text(words.help(has_flashing))
    if not has_flashing { ui.label("") }  // A flashing house's help fills the screen.
    ui.label("Press any key.", style: Style { bold: true })
    ui.on_event(event => {
      if not closes_help(event) { return false }
      state.mode = :working
      true
    })
  })
}

// Ctrl-C and Ctrl-Z keep their usual meanings. A key with no name, such as the middle one of the
// keypad, arrives as `unknown`.
table closes_help(event: Event) -> Bool {
  :key(:char('c' | 'z'), :ctrl) => false
  :key(_, _) or :unknown(_)     => true
  else                          => false
}

fn confirm_dialog(edit state: App, ending: Ending) {
  question = match ending {
    :storm => words.storm_question(state.job.repairs.size)
    :quit => words.quit_question
  }

  ui.dialog("confirm", "Are you sure?", gap: 1, () => {
    ui.text(question)
    ui.key_help()
    if ui.is_pressed(:char('y'), help: "yes") {
      match ending {
        :storm => state.start_storm()
        :quit => ui.quit()
      }
    }

    if ui.is_pressed(:char('n'), help: "no") or ui.is_pressed(:escape) { state.mode = :working }
  })
}
