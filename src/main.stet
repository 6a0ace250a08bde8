// drip [--house NUMBER] [--leaks COUNT] [--flashing]
//
// Takes over the terminal, and runs the trainer until the player quits.
import cli
import io
import screen_io { ScreenIo }
import terminal
import extra/term_ui as ui
import ./app { App }
import ./house { LeakCount }
import ./view

// Follow the Drip Uphill: a trainer for finding roof leaks.
data Options {
  house: u32?,           // which house to work on, instead of a random one
  leaks: LeakCount = 1,  // how many leaks it has
  flashing: Bool,        // give it a chimney and vents, whose flashing leaks only after a soak
}

Options is cli.Cli { house as "--house NUMBER", leaks as "--leaks COUNT" }

// A random house's number is short, so that it's easy to pass on.
const random_houses = 100_000

// How long the program has to finish after a signal such as SIGTERM.
const time_to_stop = 5s

// Takes over the terminal, runs the view until it ends, and then puts the terminal back.
fn run_on_screen(edit app: App) -> ui.Ending {
  (ending, received) = terminal.full_screen(time_to_stop, screen => with ScreenIo = screen.io() {
    ui.run(edit app, (edit draft, edit provider) => with ui.View = edit provider {
      view.show(edit draft)
    })
  })

  // If a signal stopped the program, it exits by that signal once main has returned.
  if received is some(signal) { Signals.exit_with_signal(signal) }
  ending
}

fn main() -> u8 {
  options = cli.read<Options>("drip") catch e { return cli.report(e) }
  number = options.house else u32(Random.below(random_houses))
  home = house.generate(number, options.leaks, options.flashing)
  var app = App { ..App.new(home), mode: :reading_help }
  ending = run_on_screen(edit app) catch e {
    return io.report(1, "drip: can't use the terminal: {e}")
  }

  match ending {
    :quit => 0
    :interrupted => 130  // as a shell reports Ctrl-C
  }
}
