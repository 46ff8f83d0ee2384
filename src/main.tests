// Runs the real main on a simulated machine, whose folder "a" has the example's files. The tests in
// program_tests/ share these helpers.
import json
import extra/tui
import server/scenarios {
  HostProcess, becomes_true, move_clock, read_file, start_command, write_file,
}
import ./records { Records }
import ./samples { Files, date, example_applicants, example_homes, example_rules }

// Two rows of the example's applicants.csv.
pub const holm = "101,Familien Holm,2012-05-14,5,B-03,children,5,,12000,,"
pub const juhl = "110,Poul Erik Juhl,2025-04-04,1,,urgent,1,1,3400,Møllegården,"

pub fn with_example(scene: fn()) {
  scenarios.run(
    main,
    autostart: false,
    files: [
      ("a/homes.csv", example_homes),
      ("a/applicants.csv", example_applicants),
      ("a/rules.txt", example_rules),
    ],
    scene,
  )
}

pub fn write_files(files: Files) {
  for (name, text) in files.by_name() { write_file("a/{name}", text) }
}

pub fn screen(program: HostProcess) -> Text {
  var pane = tui.Pane.new(80, 24, 0)
  _ = pane.push(program.terminal_output().bytes)
  pane.frame(0).text()
}

// Types the keys, and waits for the screen to show the text.
pub fn press(program: HostProcess, keys: Str, expected: Str) {
  program.type_text(keys)
  expect becomes_true(5s, () => screen(program).contains(expected))
}

pub fn start(expected: Str) -> HostProcess {
  program = start_command("a", has_terminal: true)
  expect becomes_true(5s, () => screen(program).contains(expected))
  program
}

pub fn quit(program: HostProcess) {
  program.type_text("q")
  expect program.wait_for_exit(5s) == 0
}

pub fn kill(program: HostProcess) {
  program.signal(:kill)
  _ = program.wait_for_exit(1m)
}

// Starts the program, types each step's keys until one's text isn't shown, and kills it. Returns
// how many were shown. Unlike `start` and `press`, this allows for a fault.
pub fn type_and_kill(steps: [(Text, Text)]) -> Size {
  program = start_command("a", has_terminal: true)
  var shown = 0
  for (keys, expected) in steps {
    program.type_text(keys)
    if not becomes_true(5s, () => screen(program).contains(expected)) { break }
    shown += 1
  }

  kill(program)
  shown
}

// Returns the number of offers that are saved, and of refusals and pass-overs.
pub fn saved_counts() -> (Int, Int) {
  if read_file("a/offers.json") is none { return (0, 0) }
  saved = saved_records()
  (saved.offers.size, saved.exclusions.size)
}

// Moves the machine's clock from one day to another. It starts on 1 Mar 2027, at about 09:00.
pub fn change_day(to: Str, from: Str = "2027-03-01") {
  move_clock(24h * (date(to).day_number() - date(from).day_number()))
}

pub fn saved_records() -> Records {
  json.decode_saved<Records>(read_file("a/offers.json") else panic("a decision has been saved"))
}

// Starts the program on 7 Jan 2027, makes the decisions and quits.
pub fn decide_on_7_jan(keys: Str, expected: Str) {
  change_day("2027-01-07")
  program = start("Birkevej 12")
  press(program, keys, expected)
  quit(program)
}

// Says whether the queue has Familien Nguyen in this place, with this standing.
pub fn has_nguyen(program: HostProcess, place: Int, standing: Str) -> Bool {
  screen(program).lines().any(line => {
    line.contains("{place} Familien Nguyen (") and line.contains(" {standing} ")
  })
}

pub fn printed() -> Text {
  read_file("a/letters.txt") else panic("letters have been written")
}
