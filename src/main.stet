// waited [--seed N] [--record FILE]
//
// Who Should Have Waited, a driving theory game for the terminal.
import cli
import io
import screen_io { ScreenIo }
import terminal
import extra/term_ui as ui
import ./app { App }
import ./pages
import ./record { Record }
import ./record_file { RecordFile }
import ./view

// Watch the traffic, and stop it when somebody takes another's right of way.
data Options {
  seed: Int?,         // play the same scenes each time
  record: cli.File?,  // keep one learner's record in this file
}

Options is cli.Cli { seed as "--seed N", record as "--record FILE" }

// How long the program has to finish after a signal such as SIGTERM.
const time_to_stop = 5s

// `file` is none without --record.
data Sitting { app: App, file: RecordFile? }

fn Sitting.is_saved(self) -> Bool { @file is not some(file) or file.record == @app.record }

fn Sitting.save(edit self) {
  if not @is_saved() and edit @file is some(file) { file.save(@app.record) }
}

// A frame is only painted after this returns, so a result is saved before it's shown.
fn Sitting.show(edit self) {
  before = copy @app.record
  view.show(edit @app, pages.Keeping { file: @file?.path.display(), is_saved: @is_saved() })
  if @app.record != before {
    @save() catch _ {}  // The screen says so, and it's tried again.
  }
}

// Takes over the terminal, runs the view until it ends, and then puts the terminal back.
fn run_on_screen(edit sitting: Sitting) -> ui.Ending {
  (ending, received) = terminal.full_screen(time_to_stop, screen => with ScreenIo = screen.io() {
    ui.run(
      edit sitting,
      ui.Options { uses_mouse: false, uses_alt: false },
      (edit draft, edit provider) => with ui.View = edit provider { draft.show() },
    )
  })

  // If a signal stopped the program, it exits by that signal once main has returned.
  if received is some(signal) { Signals.exit_with_signal(signal) }
  ending
}

fn main() -> u8 {
  options = cli.read<Options>("waited") catch e { return cli.report(e) }
  var file: RecordFile? = none
  if options.record is some(named) {
    file = record_file.open(named.path()) catch e {
      return io.report(1, "waited: can't use the record {e}")
    }
  }

  app = App.new(options.seed else Random.below(Int.max_value()), file?.record else Record.new())
  var sitting = Sitting { app, file }
  ending = run_on_screen(edit sitting) catch e {
    return io.report(1, "waited: can't use the terminal: {e}")
  }

  var code: u8 = match ending {
    :quit => 0
    :interrupted => 130  // as a shell reports Ctrl-C
  }

  sitting.save() catch e { code = io.report(1, "waited: couldn't save the record {e}") }

  // A lesson lasts for as long as mistakes are missed, so someone who stops early gets a report
  // too.
  lesson = sitting.app.lesson
  if ending is :quit and not lesson.outcomes.is_empty() {
    for runs in pages.report(lesson) { Console.print(runs.map(run => run.text).join("")) }
  }

  code
}
