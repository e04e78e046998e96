// waited [--seed N]
//
// Who Should Have Waited, a driving theory game for the terminal.
import cli
import io
import screen_io { ScreenIo }
import terminal
import extra/term_ui as ui
import ./app { App }
import ./pages
import ./view

// Watch the traffic, and stop it when somebody takes another's right of way.
data Options {
  seed: Int?,  // play the same scenes each time
}

Options is cli.Cli { seed as "--seed N" }

// How long the program has to finish after a signal such as SIGTERM.
const time_to_stop = 5s

// Takes over the terminal, runs the view until it ends, and then puts the terminal back.
fn run_on_screen(edit app: App) -> ui.Ending {
  (ending, received) = terminal.full_screen(time_to_stop, screen => with ScreenIo = screen.io() {
    ui.run(
      edit app,
      ui.Options { uses_mouse: false, uses_alt: false },
      (edit draft, edit provider) => with ui.View = edit provider { view.show(edit draft) },
    )
  })

  // If a signal stopped the program, it exits by that signal once main has returned.
  if received is some(signal) { Signals.exit_with_signal(signal) }
  ending
}

fn main() -> u8 {
  options = cli.read<Options>("waited") catch e { return cli.report(e) }
  var app = App.new(options.seed else Random.below(Int.max_value()))
  ending = run_on_screen(edit app) catch e {
    return io.report(1, "waited: can't use the terminal: {e}")
  }

  // A lesson lasts for as long as mistakes are missed, so someone who stops early gets a report
  // too.
  if ending is :quit and not app.lesson.outcomes.is_empty() {
    for runs in pages.report(app.lesson) { Console.print(runs.map(run => run.text).join("")) }
  }

  match ending {
    :quit => 0
    :interrupted => 130  // as a shell reports Ctrl-C
  }
}
