// These tests run the real main on a simulated machine, whose folder "a" has the example's files.
import extra/tui
import server/scenarios { HostProcess, becomes_true, run_command, start_command, write_file }

const homes: [u8] = embed "../example/homes.csv"
const applicants: [u8] = embed "../example/applicants.csv"
const rules: [u8] = embed "../example/rules.txt"

fn with_example(scene: fn()) {
  scenarios.run(
    main,
    autostart: false,
    files: [("a/homes.csv", homes), ("a/applicants.csv", applicants), ("a/rules.txt", rules)],
    scene,
  )
}

fn screen(program: HostProcess) -> Text {
  var pane = tui.Pane.new(80, 24, 0)
  _ = pane.push(program.terminal_output().bytes)
  pane.frame(0).text()
}

// Types the keys, and waits for the screen to show the text.
fn press(program: HostProcess, keys: Str, expected: Str) {
  program.type_text(keys)
  expect becomes_true(5s, () => screen(program).contains(expected))
}

fn start(expected: Str) -> HostProcess {
  program = start_command("a", has_terminal: true)
  expect becomes_true(5s, () => screen(program).contains(expected))
  program
}

fn quit(program: HostProcess) {
  program.type_text("q")
  expect program.wait_for_exit(5s) == 0
}

test "only the vacant homes are listed, and q quits" with scenarios {
  with_example(() => {
    program = start("Birkevej 12")
    press(program, "\x1b[B", "Søgade 3, st.")
    expect not screen(program).contains("Møllevænget")
    quit(program)
  })
}

test "Ctrl-C isn't a success" with scenarios {
  with_example(() => {
    program = start("Birkevej 12")
    program.type_text("\x03")
    expect program.wait_for_exit(5s) == 130
  })
}

test "it says why it can't start" with scenarios {
  with_example(() => {
    expect run_command("a").stderr.contains("can't use the terminal")
    expect run_command("b").stderr == "chains: b/rules.txt: no such file or folder\n"

    write_file("a/homes.csv", concat([homes, "B-01,Vej 1,Nord,1,1,,,\n"]))
    refused = run_command("a")
    expect refused.stderr == "chains: homes.csv: the id B-01 is used twice, on line 12\n"
    expect refused.exit_code == 1
  })
}
