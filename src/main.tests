// These tests run the real main on a simulated machine, whose folder "a" has the example's files.
import json
import extra/tui
import server/scenarios {
  HostProcess, becomes_true, move_clock, power_loss, main_host, read_file, read_file_bytes,
  remove_file, run_command, start_command, write_file,
}
import ./records { Records }
import ./samples { Files, date, example_applicants, example_homes, example_rules, finished_move }

pub const holm = "101,Familien Holm,2012-05-14,5,B-03,children,5,,12000,,"
pub const juhl = "110,Poul Erik Juhl,2025-04-04,1,,urgent,1,1,3400,Møllegården,"

pub fn with_example(scene: fn()) {
  scenarios.run(
    main,
    autostart: false,
    files: [
      ("a/homes.csv", example_homes),
      ("a/applicants.csv", example_applicants),
      ("a/rules.txt", example_rules),
    ],
    scene,
  )
}

pub fn write_files(files: Files) {
  for (name, text) in files.by_name() { write_file("a/{name}", text) }
}

pub fn screen(program: HostProcess) -> Text {
  var pane = tui.Pane.new(80, 24, 0)
  _ = pane.push(program.terminal_output().bytes)
  pane.frame(0).text()
}

// Types the keys, and waits for the screen to show the text.
pub fn press(program: HostProcess, keys: Str, expected: Str) {
  program.type_text(keys)
  expect becomes_true(5s, () => screen(program).contains(expected))
}

pub fn start(expected: Str) -> HostProcess {
  program = start_command("a", has_terminal: true)
  expect becomes_true(5s, () => screen(program).contains(expected))
  program
}

pub fn quit(program: HostProcess) {
  program.type_text("q")
  expect program.wait_for_exit(5s) == 0
}

pub fn kill(program: HostProcess) {
  program.signal(:kill)
  _ = program.wait_for_exit(1m)
}

// Starts the program, types each step's keys until one's text isn't shown, and kills it. Returns
// how many were shown. Unlike `start` and `press`, this allows for a fault.
pub fn type_and_kill(steps: [(Text, Text)]) -> Size {
  program = start_command("a", has_terminal: true)
  var shown = 0
  for (keys, expected) in steps {
    program.type_text(keys)
    if not becomes_true(5s, () => screen(program).contains(expected)) { break }
    shown += 1
  }

  kill(program)
  shown
}

test "offers that an edit would end are only withdrawn once the administrator agrees"
    with scenarios {
  with_example(() => {
    first = start("Birkevej 12")
    press(first, "\r\r", "Offered: Familien Nguyen")
    quit(first)
    saved = read_file("a/offers.json")

    write_file("a/homes.csv", example_homes.replace("2027-03-01", "2072-03-01"))
    second = start("The files have changed")
    press(second, "\r\rs", "B-03 · Familien Nguyen · offer withdrawn")
    quit(second)
    expect read_file("a/offers.json") == saved

    third = start("The files have changed")
    press(third, "y", "Proposed: Familien Holm · could move 15 Mar 2072")
    quit(third)
    quit(start("Proposed: Familien Holm · could move 15 Mar 2072"))
  })
}

// Returns the number of offers that are saved, and of refusals and pass-overs.
pub fn saved_counts() -> (Int, Int) {
  if read_file("a/offers.json") is none { return (0, 0) }
  saved = saved_records()
  (saved.offers.size, saved.exclusions.size)
}

// Moves the machine's clock from one day to another. It starts on 1 Mar 2027, at about 09:00.
pub fn change_day(to: Str, from: Str = "2027-03-01") {
  move_clock(24h * (date(to).day_number() - date(from).day_number()))
}

pub fn saved_records() -> Records {
  json.decode_saved<Records>(read_file("a/offers.json") else panic("a decision has been saved"))
}

test "an offer that's made after midnight counts its notice from the new day" with scenarios {
  with_example(() => {
    change_day("2027-02-22")
    program = start("Proposed: Familien Holm · could move 15 Mar 2027")
    move_clock(15h + 5m)
    press(program, "\r", "Offered B-04 to Familien Holm, to move in on 1 Apr 2027.")
    press(program, "h", "23 Feb 2027 B-04 · Familien Holm · offered")
  })
}

test "every kind of decision has the day on which it's made, if its dialog was open overnight"
    with scenarios {
  with_example(() => {
    program = start("Birkevej 12")
    steps: List<(Str, Str, Str, Str)> = [
      ("s", "Pass over Familien Holm?", "In arrears\r", "Passed over"),
      ("\t\x1b[A", "u put back", "u", "back in the queue"),
      ("\tf", "Make these offers?", "y", "Made 5 offers"),
      ("a", "accepted B-04?", "y", "is accepted"),
      ("w", "Withdraw the offer", "Water damage\r", "Recorded the withdrawal"),
      ("\r\x1b[Ar", "refused B-04?", "y", "Recorded the refusal"),
    ]

    for nights, (opening, question, answer, notice) in steps {
      press(program, opening, question)
      move_clock(24h)
      press(program, answer, notice)
      expect saved_records().history.last()?.date == date("2027-03-02").plus_days(nights)
    }
  })
}

// Starts the program on 7 Jan 2027, makes the decisions and quits.
pub fn decide_on_7_jan(keys: Str, expected: Str) {
  change_day("2027-01-07")
  program = start("Birkevej 12")
  press(program, keys, expected)
  quit(program)
}

test "a newcomer doesn't get the offer that was made under their id" with scenarios {
  with_example(() => {
    decide_on_7_jan("fy", "Made 5 offers")
    write_file(
      "a/applicants.csv",
      example_applicants.replace(juhl, "110,Familien Berg,2027-01-05,6,,,4,,,,"),
    )

    program = start("M-02 · Poul Erik Juhl · offer withdrawn")
    press(program, "y", "Proposed: Oskar Bech")
    expect saved_counts() == (4, 0)
  })
}

test "a correction to the name or to the date leaves every offer standing" with scenarios {
  with_example(() => {
    decide_on_7_jan("fy", "Made 5 offers")
    corrected = each(juhl.replace("Erik", "E."), juhl.replace("04-04", "04-05"))
    write_file("a/applicants.csv", example_applicants.replace(juhl, corrected))

    program = start("Birkevej 12")
    press(program, "P", "Wrote 5 letters")
    press(program, "h", "M-02 · {corrected.split(',').list()[1]} · offered")
  })
}

test "a newcomer isn't bound by a pass-over under their id, or named in it" with scenarios {
  with_example(() => {
    decide_on_7_jan("sIn arrears\r", "Passed over Familien Holm")
    write_file(
      "a/applicants.csv",
      example_applicants.replace(holm, "101,Familien Berg,2027-01-05,6,,urgent,4,,,,"),
    )

    program = start("Proposed: Familien Berg")
    expect not screen(program).contains("passed over")
    press(program, "h", "B-04 · Familien Holm · passed over (In arrears)")
  })
}

// Says whether the queue has Familien Nguyen in this place, with this standing.
pub fn has_nguyen(program: HostProcess, place: Int, standing: Str) -> Bool {
  screen(program).lines().any(line => {
    line.contains("{place} Familien Nguyen (") and line.contains(" {standing} ")
  })
}

test "a pass-over lapses after 365 days, once the administrator agrees" with scenarios {
  with_example(() => {
    decide_on_7_jan("\rsAbroad until May\r\x1b[AwWater damage\r", "Recorded the withdrawal")
    saved = read_file("a/offers.json")
    change_day("2028-01-07", from: "2027-01-07")
    quit(start("enter offer"))
    expect read_file("a/offers.json") == saved and saved_counts() == (0, 1)

    change_day("2028-01-08", from: "2028-01-07")
    quit(start("8 Jan 2028 B-03 · Familien Nguyen · pass-over lapsed"))
    expect read_file("a/offers.json") == saved

    program = start("B-03 · Familien Nguyen · pass-over lapsed")
    expect not screen(program).contains("files have changed")
    press(program, "y\r", "Proposed: Familien Nguyen")
    quit(program)
    quit(start("Proposed: Familien Nguyen"))
  })
}

test "if the letters can't be written, o doesn't ask, and they stay due" with scenarios {
  with_example(() => {
    write_file("a/letters.txt/note", "This makes it a folder.")
    program = start("Birkevej 12")
    press(program, "\ro", "Couldn't write the letters")
    expect not screen(program).contains("been posted")
    program.type_text("y")
    quit(program)
    quit(start("1 letter due"))
  })
}

pub fn printed() -> Text {
  read_file("a/letters.txt") else panic("letters have been written")
}

test "a date that has been sent outlasts a restart with other answer days" with scenarios {
  with_example(() => {
    decide_on_7_jan("fyoy", "Recorded 5 letters as sent.")
    write_file("a/rules.txt", example_rules.replace("answer days: 7", "answer days: 3"))
    program = start("0 letters due")
    expect screen(program).count("answer by 14 Jan 2027") == 5
    press(program, "P", "Wrote 5 letters")
    expect printed().count("Please answer by 14 Jan 2027") == 5
    press(program, "o", "No letters are due.")
    expect printed() == ""
  })
}

test "a household whose row was replaced is owed a letter until it's sent" with scenarios {
  with_example(() => {
    decide_on_7_jan("fyoy", "Recorded 5 letters as sent.")
    write_file(
      "a/applicants.csv",
      example_applicants.replace(juhl, "110,Familien Berg,2027-01-05,6,,,4,,,,"),
    )
    first = start("The files have changed")
    press(first, "y", "Proposed: Oskar Bech")
    expect screen(first).contains("1 letter due")
    quit(first)

    second = start("1 letter due")
    press(second, "o", "Withdrawal of M-02 to Poul Erik Juhl, who has left the list")
    expect printed().starts_with("Poul Erik Juhl") and not printed().contains("seniority")
    press(second, "yh", "M-02 · Poul Erik Juhl · withdrawal letter sent")
    press(second, "h", "0 letters due")
    quit(second)
    quit(start("0 letters due"))
  })
}

test "whatever fails, letters are recorded as sent all together, and only once they're written"
    with scenarios {
  with_example(() => {
    decide_on_7_jan("fyoy/M-01\rwOops\rfy", "4 letters due")
    was_shown = simulate(() => type_and_kill([("oy", "Recorded 4 letters as sent.")])) == 1
    power_loss()
    saved = saved_records()
    due = (saved.withdrawals.size, saved.offers.count(offer => offer.mailing is :unsent))
    expect due == (0, 0) and printed().count("WITHDRAWAL") == 2 or due == (2, 2) and not was_shown
  })
}

test "a silent household's offer is closed, and it can be put back" with scenarios {
  with_example(() => {
    decide_on_7_jan("fyoy/B-04\ray/S-02\ray/S-01\r\r", "Offered S-01 to Inger Mortensen")
    change_day("2027-01-14", from: "2027-01-07")
    early = start("answer by 14 Jan 2027")
    press(early, "x", "No offer has passed its answer date")
    quit(early)

    change_day("2027-01-15", from: "2027-01-14")
    program = start("1 letter due")
    expect screen(program).count("no answer") == 3 and saved_counts() == (6, 0)
    press(program, "x", "S-02 to Mette og Jonas Krogh, who had accepted · withdrawn")
    press(program, "y", "Proposed: Familien Østergaard")
    expect has_nguyen(program, 1, "no answer") and screen(program).contains("5 letters due")
    expect saved_records().offers.map(offer => Text(offer.home)).sorted() == ["B-04", "S-01"]

    press(program, "h", "B-03 · Familien Nguyen · no answer")
    expect screen(program).count("no answer") == 1 and screen(program).count("offer withdrawn") == 3
    press(program, "ho", "Offer of S-01 to Inger Mortensen")
    expect printed().count("no answer came") == 1 and printed().count("fell through") == 3

    press(program, "n\t\x1b[Hu\tf", "Make these offers?")
    for offer in ["B-03 to Familien Nguyen", "S-02 to Mette", "M-01 to Freja", "M-02 to Poul"] {
      expect screen(program).contains(offer)
    }
  })
}

test "no answer lapses after a year, which isn't called an edit to the files" with scenarios {
  with_example(() => {
    decide_on_7_jan("\roy", "Recorded 1 letter as sent.")
    change_day("2027-01-15", from: "2027-01-07")
    first = start("no answer")
    press(first, "xy", "Proposed: Familien Nguyen")
    quit(first)

    change_day("2028-01-16", from: "2027-01-15")
    second = start("B-04 · Familien Holm · no answer lapsed")
    expect screen(second).contains("Old decisions end")
    press(second, "y", "Proposed: Familien Holm")
  })
}

test "a move that was put off is the same after a restart, which asks nothing" with scenarios {
  with_example(() => {
    (post, due_if_withdrawn) = each(("", "0 letters due"), ("oy", "1 letter due"))
    decide_on_7_jan("\r{post}\x1b[Ad2027-04-01\r", "Put off the move")
    program = start("Offered: Familien Holm · moves 1 Apr 2027 · not sent")
    for part in ["1 letter due", "ready 27 Apr 2027", "Familien Nguyen · could move 1 May 2027"] {
      expect screen(program).contains(part)
    }

    press(program, "wWater damage\r", "Recorded the withdrawal")
    expect screen(program).contains(due_if_withdrawn)
  })
}

test "a tenant keeps their last day if the moving days are cut and the move is put off"
    with scenarios {
  with_example(() => {
    write_file("a/rules.txt", example_rules.replace("moving days: 5", "moving days: 30"))
    decide_on_7_jan("\roy", "Recorded 1 letter as sent.")
    expect printed().contains("present home will be 13 Apr 2027.")

    write_file("a/rules.txt", example_rules)
    program = start("ready 5 May 2027")
    for (typed, moving, last_day, ready) in [
      ("2027-04-01", "1 Apr 2027", "13 Apr 2027", "5 May 2027"),
      ("2027-04-15", "15 Apr 2027", "19 Apr 2027", "11 May 2027"),
    ] {
      press(program, "d{typed}\r", "until {moving}.")
      press(program, "oy", "Recorded 1 letter as sent.")
      expect printed().contains("Moving date:  {moving}")
      expect printed().contains("present home will be {last_day}.")
      expect screen(program).contains("4 rooms · ready {ready}")
    }
  })
}

test "a tie goes to the shorter id, even if it has a Danish letter" with scenarios {
  with_example(() => {
    tied = "B10,Bo Berg,2020-01-01,1,,urgent,,,,,\nØ9,Ida Dam,2020-01-01,1,,urgent,,,,,\n"
    write_file("a/applicants.csv", example_applicants + tied)
    press(start("Proposed: Ida Dam"), "\r", "Offered B-04 to Ida Dam")
  })
}
