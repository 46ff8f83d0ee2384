// A desk runs the view with no terminal, on a fake disk. Each file of tests that uses one provides
// that disk, as this one does.
import json
import system { FakeDisk }
import time { Date }
import extra/term_ui as ui
import ../app { App }
import ../folder
import ../records { Records }
import ../samples { Files, date, example_applicants, example_homes }
import ../view

with Fs, Disk, FileInfo, FileControl = FakeDisk.new()

pub const up = "\x1b[A"
pub const down = "\x1b[B"
pub const escape = "\x1b"
pub const backspace = "\x7f"

pub data Desk { app: App, session: ui.Session, today: Date }

// Starts on these files on 7 Jan 2027. The size is in columns and rows.
pub fn Desk.start(files: Files = Files {}, size: (Int, Int) = (80, 24)) -> Desk {
  today = date("2027-01-07")
  Desk { app: start_app(files, today), session: ui.Session.new(size), today }
}

// Quits, and starts again on these files and the decisions that have been saved.
pub fn Desk.restart(edit self, files: Files) { @app = start_app(files, @today) }

// Writes the files, and loads them as main does.
fn start_app(files: Files, today: Date) -> App {
  write_files(files)
  App.new(folder.load("."), today)
}

// Returns the screen after these keys.
pub fn Desk.press(edit self, keys: Str) -> Text {
  @session.send_keys(keys)
  edit app = @app
  today = @today
  @session
    .render((edit provider) => with ui.View = edit provider { view.show(edit app, today) })
    .text()
}

pub fn Desk.selected_home(self) -> Text { Text(@app.rows[@app.selected].home) }

// Returns the screen's rows without the panels' sides.
pub fn inside(screen: Str) -> Text {
  screen.lines().map(line => line.trim_prefix("│").trim_suffix("│").trim_end()).join("\n")
}

// Makes each run of spaces one space, so that a test needn't know the columns' widths.
pub fn squeezed(screen: Str) -> Text { screen.words().list().join(" ") }

// Both sheets have just their headers.
pub fn empty_files() -> Files {
  Files { homes: example_homes.lines()[0], applicants: example_applicants.lines()[0] }
}

pub fn write_files(files: Files) {
  for (name, text) in files.by_name() { Fs.write_file(name, text) }
}

pub fn contents(name: Str) -> List<u8>? { Fs.files.get(name) }

pub fn saved_records() -> Records {
  saved = contents("offers.json") else return Records { offers: [], exclusions: [], history: [] }
  json.decode_saved<Records>(saved)
}

pub fn printed() -> Text {
  letters = contents("letters.txt") else panic("letters have been written")
  letters.utf8_lossy()
}

// Returns whom each printed letter is to.
pub fn printed_names() -> List<Text> {
  printed().split('\x0c').map(page => Text(page.cut_text(" (").0))
}
