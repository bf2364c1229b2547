// dawn_auction [--seed N]
//
// Plays a week at the fish auction, on the whole terminal.
import cli
import io
import screen_io { ScreenIo }
import terminal
import extra/term_ui as ui
import ./app { App }
import ./view
import ./week { Seed }

// Buy fish for your shop as the price ticks down.
data Options {
  seed: Seed?,  // play the week that has this number
}

Options is cli.Cli

// A week that's drawn at random has a number that's short enough to pass on to a friend.
const random_weeks = 1_000_000

// How long the program has to finish after a signal such as SIGTERM.
const time_to_stop = 5s

// Takes over the terminal, runs the view until it ends, and then puts the terminal back.
fn run_on_screen(edit app: App) -> ui.Ending {
  (ending, received) = terminal.full_screen(time_to_stop, screen => with ScreenIo = screen.io() {
    ui.run(
      edit app,
      ui.Options { uses_mouse: false, uses_alt: false },
      (edit draft, edit provider) => with ui.View = edit provider { view.show(edit draft) },
    )
  })

  // If a signal stopped the program, it exits by that signal once main has returned.
  if received is some(signal) { Signals.exit_with_signal(signal) }
  ending
}

fn main() -> u8 {
  options = cli.read<Options>("dawn_auction") catch e { return cli.report(e) }
  var app = App.new(options.seed else Random.below(random_weeks))
  ending = run_on_screen(edit app) catch e {
    return io.report(1, "dawn_auction: can't use the terminal: {e}")
  }

  match ending {
    :quit => 0
    :interrupted => 130  // as a shell reports Ctrl-C
  }
}
