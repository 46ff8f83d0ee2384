// chains FOLDER
//
// Shows a housing association's vacancies as an outline of offers.
import cli
import io
import screen_io { ScreenIo }
import system
import terminal
import time { Date }
import zone { Zone }
import extra/term_ui as ui
import ./app { App }
import ./folder { FileProblem, Folder }
import ./view

// The records are only read once the folder is locked, or another administrator's last decision
// could be overwritten.
claim before folder.load_records(path) { folder.lock(path) returned _ }

// Nothing is written but the records and the letters.
claim never uses files except [files.read, folder.lock, Folder.save_records, Folder.save_letters]

// Every decision looks at the files again first, apart from recording letters that are written.
claim never uses Folder.save_records except [App.check_sources_and_save, App.record_post]

// Plans the offers for the housing association whose files are in FOLDER.
data Options { folder: cli.File }

Options is cli.Cli { folder as "FOLDER" }

// How long the program has to finish after a signal such as SIGTERM.
const time_to_stop = 5s

// Takes over the terminal, runs the view until it ends, and then puts the terminal back.
fn run_on_screen(edit app: App, local: Zone) -> ui.Ending {
  // Loading a file again would hide that it has changed.
  claim never uses folder.load_records
  claim never uses folder.load_register

  (ending, received) = terminal.full_screen(time_to_stop, screen => with ScreenIo = screen.io() {
    ui.run(edit app, (edit draft, edit provider) => with ui.View = edit provider {
      view.show(edit draft, today(local))
    })
  })

  // If a signal stopped the program, it exits by that signal once main has returned.
  if received is some(signal) { Signals.exit_with_signal(signal) }
  ending
}

fn today(local: Zone) -> Date { local.to_local(Clock.now()).date }

fn run(path: Path, local: Zone) -> u8 {
  _lock = folder.lock(path)
  var app = App.new(folder.load(path), today(local))
  ending = run_on_screen(edit app, local) catch e {
    return io.report(1, "chains: can't use the terminal: {e}")
  }

  match ending {
    :quit => 0
    :interrupted => 130  // as a shell reports Ctrl-C
  }
}

fn main() -> u8 {
  options = cli.read<Options>("chains") catch e { return cli.report(e) }
  local = zone.local(system.time_zone()) catch e { return io.report(1, "chains: {e}") }
  run(options.folder.path(), local) catch FileProblem(problem) {
    io.report(1, "chains: {system.unquoted_line(problem.message)}")
  }
}
