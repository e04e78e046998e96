// waited [--seed N] [--record FILE]
//
// Who Should Have Waited, a driving theory game for the terminal.
import cli
import io
import screen_io { ScreenIo }
import terminal
import extra/term_ui as ui
import ./app { App }
import ./pages
import ./record { Record }
import ./record_file { Saved }
import ./view

// Watch the traffic, and stop it when somebody takes another's right of way.
data Options {
  seed: Int?,         // play the same scenes each time
  record: cli.File?,  // keep one learner's record in this file
}

Options is cli.Cli { seed as "--seed N", record as "--record FILE" }

// How long the program has to finish after a signal such as SIGTERM.
const time_to_stop = 5s

data Sitting { app: App, saved: Saved }

fn Sitting.is_saved(self, file: Path?) -> Bool { file is none or @saved.record == @app.record }

fn Sitting.save(edit self, file: Path?) {
  if file is some(path) and not @is_saved(file) { record_file.save(path, @app.record, edit @saved) }
}

// A frame is only painted after this returns, so a result is saved before it's shown.
fn Sitting.show(edit self, file: Path?) {
  before = copy @app.record
  view.show(edit @app, pages.Keeping { file: file?.display(), is_saved: @is_saved(file) })
  if @app.record != before {
    @save(file) catch _ {}  // The screen says so, and it's tried again.
  }
}

// Takes over the terminal, runs the view until it ends, and then puts the terminal back.
fn run_on_screen(edit sitting: Sitting, file: Path?) -> ui.Ending {
  (ending, received) = terminal.full_screen(time_to_stop, screen => with ScreenIo = screen.io() {
    ui.run(
      edit sitting,
      ui.Options { uses_mouse: false, uses_alt: false },
      (edit draft, edit provider) => with ui.View = edit provider { draft.show(file) },
    )
  })

  // If a signal stopped the program, it exits by that signal once main has returned.
  if received is some(signal) { Signals.exit_with_signal(signal) }
  ending
}

fn main() -> u8 {
  options = cli.read<Options>("waited") catch e { return cli.report(e) }
  file = options.record?.path()
  var kept = Record.new()
  if file is some(path) {
    kept = record_file.open(path) catch e {
      return io.report(1, "waited: can't use the record {e}")
    }
  }

  app = App.new(options.seed else Random.below(Int.max_value()), kept)
  var sitting = Sitting { app, saved: Saved(kept) }
  ending = run_on_screen(edit sitting, file) catch e {
    return io.report(1, "waited: can't use the terminal: {e}")
  }

  var code: u8 = match ending {
    :quit => 0
    :interrupted => 130  // as a shell reports Ctrl-C
  }

  sitting.save(file) catch e { code = io.report(1, "waited: couldn't save the record {e}") }

  // A lesson lasts for as long as mistakes are missed, so someone who stops early gets a report
  // too.
  lesson = sitting.app.lesson
  if ending is :quit and not lesson.outcomes.is_empty() {
    for runs in pages.report(lesson) { Console.print(runs.map(run => run.text).join("")) }
  }

  code
}
