// These tests run the real main on a simulated machine, whose folder "a" has the example's files.
import json
import extra/tui
import server/scenarios {
  HostProcess, becomes_true, move_clock, power_loss, main_host, read_file, read_file_bytes,
  remove_file, run_command, start_command, write_file,
}
import ./records { Records }
import ./samples { Files, date, example_applicants, example_homes, example_rules, finished_move }

pub const holm = "101,Familien Holm,2012-05-14,5,B-03,children,5,,12000,,"
pub const juhl = "110,Poul Erik Juhl,2025-04-04,1,,urgent,1,1,3400,Møllegården,"

pub fn with_example(scene: fn()) {
  scenarios.run(
    main,
    autostart: false,
    files: [
      ("a/homes.csv", example_homes),
      ("a/applicants.csv", example_applicants),
      ("a/rules.txt", example_rules),
    ],
    scene,
  )
}

pub fn write_files(files: Files) {
  for (name, text) in files.by_name() { write_file("a/{name}", text) }
}

pub fn screen(program: HostProcess) -> Text {
  var pane = tui.Pane.new(80, 24, 0)
  _ = pane.push(program.terminal_output().bytes)
  pane.frame(0).text()
}

// Types the keys, and waits for the screen to show the text.
pub fn press(program: HostProcess, keys: Str, expected: Str) {
  program.type_text(keys)
  expect becomes_true(5s, () => screen(program).contains(expected))
}

pub fn start(expected: Str) -> HostProcess {
  program = start_command("a", has_terminal: true)
  expect becomes_true(5s, () => screen(program).contains(expected))
  program
}

pub fn quit(program: HostProcess) {
  program.type_text("q")
  expect program.wait_for_exit(5s) == 0
}

pub fn kill(program: HostProcess) {
  program.signal(:kill)
  _ = program.wait_for_exit(1m)
}

// Starts the program, types each step's keys until one's text isn't shown, and kills it. Returns
// how many were shown. Unlike `start` and `press`, this allows for a fault.
pub fn type_and_kill(steps: [(Text, Text)]) -> Size {
  program = start_command("a", has_terminal: true)
  var shown = 0
  for (keys, expected) in steps {
    program.type_text(keys)
    if not becomes_true(5s, () => screen(program).contains(expected)) { break }
    shown += 1
  }

  kill(program)
  shown
}

test "offers that an edit would end are only withdrawn once the administrator agrees"
    with scenarios {
  with_example(() => {
    first = start("Birkevej 12")
    press(first, "\r\r", "Offered: Familien Nguyen")
    quit(first)
    saved = read_file("a/offers.json")

    write_file("a/homes.csv", example_homes.replace("2027-03-01", "2072-03-01"))
    second = start("The files have changed")
    press(second, "\r\rs", "B-03 · Familien Nguyen · offer withdrawn")
    quit(second)
    expect read_file("a/offers.json") == saved

    third = start("The files have changed")
    press(third, "y", "Proposed: Familien Holm · could move 15 Mar 2072")
    quit(third)
    quit(start("Proposed: Familien Holm · could move 15 Mar 2072"))
  })
}

test "a finished move is recorded, with a reminder to list the home that was left" with scenarios {
  with_example(() => {
    first = start("Birkevej 12")
    press(first, "\r", "Offered: Familien Holm")
    quit(first)

    write_files(finished_move("B-03", lists_old_home: false))
    second = start("B-04 · Familien Holm · moved in")
    expect screen(second).contains("only stays in the outline")
    quit(second)
  })
}

// Returns the number of offers that are saved, and of refusals and pass-overs.
pub fn saved_counts() -> (Int, Int) {
  if read_file("a/offers.json") is none { return (0, 0) }
  saved = saved_records()
  (saved.offers.size, saved.exclusions.size)
}

// Moves the machine's clock from one day to another. It starts on 1 Mar 2027, at about 09:00.
pub fn change_day(to: Str, from: Str = "2027-03-01") {
  move_clock(24h * (date(to).day_number() - date(from).day_number()))
}

pub fn saved_records() -> Records {
  json.decode_saved<Records>(read_file("a/offers.json") else panic("a decision has been saved"))
}

test "an offer that's made after midnight counts its notice from the new day" with scenarios {
  with_example(() => {
    change_day("2027-02-22")
    program = start("Proposed: Familien Holm · could move 15 Mar 2027")
    move_clock(15h + 5m)
    press(program, "\r", "Offered B-04 to Familien Holm, to move in on 1 Apr 2027.")
    press(program, "h", "23 Feb 2027 B-04 · Familien Holm · offered")
  })
}

test "every kind of decision has the day on which it's made, if its dialog was open overnight"
    with scenarios {
  with_example(() => {
    program = start("Birkevej 12")
    steps: List<(Str, Str, Str, Str)> = [
      ("s", "Pass over Familien Holm?", "In arrears\r", "Passed over"),
      ("\t\x1b[A", "u put back", "u", "back in the queue"),
      ("\tf", "Make these offers?", "y", "Made 5 offers"),
      ("a", "accepted B-04?", "y", "is accepted"),
      ("w", "Withdraw the offer", "Water damage\r", "Recorded the withdrawal"),
      ("\r\x1b[Ar", "refused B-04?", "y", "Recorded the refusal"),
    ]

    for nights, (opening, question, answer, notice) in steps {
      press(program, opening, question)
      move_clock(24h)
      press(program, answer, notice)
      expect saved_records().history.last()?.date == date("2027-03-02").plus_days(nights)
    }
  })
}

test "a household that has left the list is only recorded as moved in from its moving date"
    with scenarios {
  with_example(() => {
    change_day("2027-01-07")
    first = start("Birkevej 12")
    press(first, "\r\x1b[Aay", "Accepted: Familien Holm · moves 15 Mar 2027")
    quit(first)

    moved = finished_move("B-03", lists_old_home: false)
    write_files(Files { ..moved, applicants: example_applicants.replace(holm, "") })
    change_day("2027-03-14", from: "2027-01-07")
    quit(start("14 Mar 2027 B-04 · Familien Holm · offer withdrawn"))
    change_day("2027-03-15", from: "2027-03-14")
    quit(start("15 Mar 2027 B-04 · Familien Holm · moved in"))
  })
}

// Starts the program on 7 Jan 2027, makes the decisions and quits.
pub fn decide_on_7_jan(keys: Str, expected: Str) {
  change_day("2027-01-07")
  program = start("Birkevej 12")
  press(program, keys, expected)
  quit(program)
}

test "a newcomer doesn't get the offer that was made under their id" with scenarios {
  with_example(() => {
    decide_on_7_jan("fy", "Made 5 offers")
    write_file(
      "a/applicants.csv",
      example_applicants.replace(juhl, "110,Familien Berg,2027-01-05,6,,,4,,,,"),
    )

    program = start("M-02 · Poul Erik Juhl · offer withdrawn")
    press(program, "y", "Proposed: Oskar Bech")
    expect saved_counts() == (4, 0)
  })
}

test "a correction to the name or to the date leaves every offer standing" with scenarios {
  with_example(() => {
    decide_on_7_jan("fy", "Made 5 offers")
    corrected = each(juhl.replace("Erik", "E."), juhl.replace("04-04", "04-05"))
    write_file("a/applicants.csv", example_applicants.replace(juhl, corrected))

    program = start("Birkevej 12")
    press(program, "P", "Wrote 5 letters")
    press(program, "h", "M-02 · {corrected.split(',').list()[1]} · offered")
  })
}

// An offer and a pass-over, as the program saved them before it recorded identities.
const old_records = """
  \{"offers":[\{"home":"B-04","household":"107","made_on":"2027-01-07","move_in":"2027-03-15",
  "frees":\{"home":"S-02","vacant_from":"2027-03-20"},"is_accepted":false}],
  "exclusions":[\{"home":"B-04","household":"101","cause":\{"passed_over":"In arrears"}}],
  "history":[
  \{"date":"2027-01-07","home":"B-04","household":"101","event":\{"passed_over":"In arrears"}},
  \{"date":"2027-01-07","home":"B-04","household":"107","event":\{"offered":"2027-03-15"}}]}
  """

test "decisions that were saved without names go by the id alone" with scenarios {
  with_example(() => {
    write_file("a/offers.json", old_records)
    write_file(
      "a/applicants.csv",
      example_applicants.replace("Holm,2012", "Berg,2011").replace("Nguyen,2014", "Tran,2013"),
    )

    program = start("Offered: Familien Tran")
    expect screen(program).contains("passed over: In")
    quit(program)

    write_file("a/applicants.csv", example_applicants.replace("107,", "117,"))
    quit(start("B-04 · applicant 107 · offer withdrawn"))
  })
}

test "a newcomer isn't bound by a pass-over under their id, or named in it" with scenarios {
  with_example(() => {
    decide_on_7_jan("sIn arrears\r", "Passed over Familien Holm")
    write_file(
      "a/applicants.csv",
      example_applicants.replace(holm, "101,Familien Berg,2027-01-05,6,,urgent,4,,,,"),
    )

    program = start("Proposed: Familien Berg")
    expect not screen(program).contains("passed over")
    press(program, "h", "B-04 · Familien Holm · passed over (In arrears)")
  })
}

// Returns files that show that Familien Nguyen has moved from S-02 to B-04.
fn nguyens_move(since: Str = "2014-03-27") -> Files {
  moved = finished_move("S-02")
  Files { ..moved, applicants: moved.applicants.replace("2014-03-27", since) }
}

// Says whether the queue has Familien Nguyen in this place, with this standing.
pub fn has_nguyen(program: HostProcess, place: Int, standing: Str) -> Bool {
  screen(program).lines().any(line => {
    line.contains("{place} Familien Nguyen (") and line.contains(" {standing} ")
  })
}

test "a household that has moved waits until it has applied again" with scenarios {
  with_example(() => {
    decide_on_7_jan("sIn arrears\r\r", "Offered: Familien Nguyen")
    write_files(nguyens_move())
    first = start("B-04 · Familien Nguyen · moved in")
    press(first, "y/S-01\r\r", "Queue for S-03")
    expect screen(first).contains("Proposed: Familien Østergaard")
    expect has_nguyen(first, 1, "has moved")
    first.type_text("\t\x1b[Hu")
    quit(first)

    for (since, place) in [("2014-03-27", 1), ("2027-01-07", 2)] {
      write_files(nguyens_move(since))
      again = start("Vacancy chains")
      press(again, "/S-03\r", "Queue for S-03")
      expect has_nguyen(again, place, "has moved")
      quit(again)
    }

    change_day("2027-01-08", from: "2027-01-07")
    write_files(nguyens_move("2027-01-08"))
    last = start("Vacancy chains")
    press(last, "/S-03\r", "Queue for S-03")
    expect has_nguyen(last, 2, "free")
  })
}

test "a move counts in a history that was saved without names, and u doesn't change that"
    with scenarios {
  with_example(() => {
    // The first offer was withdrawn, so the move was on the one of 7 Jan.
    write_file(
      "a/offers.json",
      """
        \{"offers":[],"exclusions":[\{"home":"S-02","household":"107","cause":"refused"}],"history":[
        \{"date":"2026-12-01","home":"S-02","household":"107","event":"refused"},
        \{"date":"2027-01-02","home":"B-04","household":"107","event":\{"offered":"2027-03-15"}},
        \{"date":"2027-01-03","home":"B-04","household":"107","event":\{"withdrawn":"Oops"}},
        \{"date":"2027-01-07","home":"B-04","household":"107","event":\{"offered":"2027-03-15"}},
        \{"date":"2027-02-20","home":"B-04","household":"107","event":"moved_in"}]}
        """,
    )

    // With a fourth room, the home that they've left would suit them.
    homes = nguyens_move().homes.replace("3,7600", "4,7600")
    write_files(Files { ..nguyens_move("2027-01-07"), homes })
    first = start("Queue for S-02")
    press(first, "\t\x1b[Fu", "They have moved, so they aren't free.")
    expect has_nguyen(first, 2, "has moved")
    quit(first)

    write_files(Files { ..nguyens_move("2027-01-08"), homes })
    expect has_nguyen(start("Queue for S-02"), 2, "free")
  })
}

test "a pass-over lapses after 365 days, once the administrator agrees" with scenarios {
  with_example(() => {
    decide_on_7_jan("\rsAbroad until May\r\x1b[AwWater damage\r", "Recorded the withdrawal")
    saved = read_file("a/offers.json")
    change_day("2028-01-07", from: "2027-01-07")
    quit(start("enter offer"))
    expect read_file("a/offers.json") == saved and saved_counts() == (0, 1)

    change_day("2028-01-08", from: "2028-01-07")
    quit(start("8 Jan 2028 B-03 · Familien Nguyen · pass-over lapsed"))
    expect read_file("a/offers.json") == saved

    program = start("B-03 · Familien Nguyen · pass-over lapsed")
    expect not screen(program).contains("files have changed")
    press(program, "y\r", "Proposed: Familien Nguyen")
    quit(program)
    quit(start("Proposed: Familien Nguyen"))
  })
}

test "a pass-over that was saved without a name lapses too, and the offer made since stands"
    with scenarios {
  with_example(() => {
    write_file("a/offers.json", old_records)
    change_day("2032-01-07")
    program = start("B-04 · Familien Holm · pass-over lapsed")
    expect screen(program).contains("1 refusal or pass-over is more than a year old.")
    press(program, "y", "Overdue: Familien Nguyen")
    expect saved_counts() == (1, 0)
  })
}

test "what has lapsed and what an edit has ended are confirmed together" with scenarios {
  with_example(() => {
    write_file("a/offers.json", old_records)
    write_file("a/homes.csv", example_homes.replace("2027-03-01", "2032-03-01"))
    change_day("2032-01-07")
    program = start("The files have changed")
    expect screen(program).contains("B-04 · Familien Holm · pass-over lapsed")
    expect screen(program).contains("B-04 · Familien Nguyen · offer withdrawn")
    press(program, "y", "Proposed: Familien Holm")
    expect saved_counts() == (0, 0)
  })
}

test "a reason that can't be seen still opens, if it has been saved" with scenarios {
  with_example(() => {
    write_file("a/offers.json", old_records.replace("In arrears", "\u{200b}"))
    press(start("Offered: Familien Nguyen"), "h", "Familien Holm · passed over (")
  })
}

test "if the letters can't be written, o doesn't ask, and they stay due" with scenarios {
  with_example(() => {
    write_file("a/letters.txt/note", "This makes it a folder.")
    program = start("Birkevej 12")
    press(program, "\ro", "Couldn't write the letters")
    expect not screen(program).contains("been posted")
    program.type_text("y")
    quit(program)
    quit(start("1 letter due"))
  })
}

pub fn printed() -> Text {
  read_file("a/letters.txt") else panic("letters have been written")
}

test "a date that has been sent outlasts a restart with other answer days" with scenarios {
  with_example(() => {
    decide_on_7_jan("fyoy", "Recorded 5 letters as sent.")
    write_file("a/rules.txt", example_rules.replace("answer days: 7", "answer days: 3"))
    program = start("0 letters due")
    expect screen(program).count("answer by 14 Jan 2027") == 5
    press(program, "P", "Wrote 5 letters")
    expect printed().count("Please answer by 14 Jan 2027") == 5
    press(program, "o", "No letters are due.")
    expect printed() == ""
  })
}

test "a household whose row was replaced is owed a letter until it's sent" with scenarios {
  with_example(() => {
    decide_on_7_jan("fyoy", "Recorded 5 letters as sent.")
    write_file(
      "a/applicants.csv",
      example_applicants.replace(juhl, "110,Familien Berg,2027-01-05,6,,,4,,,,"),
    )
    first = start("The files have changed")
    press(first, "y", "Proposed: Oskar Bech")
    expect screen(first).contains("1 letter due")
    quit(first)

    second = start("1 letter due")
    press(second, "o", "Withdrawal of M-02 to Poul Erik Juhl, who has left the list")
    expect printed().starts_with("Poul Erik Juhl") and not printed().contains("seniority")
    press(second, "yh", "M-02 · Poul Erik Juhl · withdrawal letter sent")
    press(second, "h", "0 letters due")
    quit(second)
    quit(start("0 letters due"))
  })
}

test "a finished move needs no letter" with scenarios {
  with_example(() => {
    decide_on_7_jan("fyoy", "Recorded 5 letters as sent.")
    write_files(finished_move("B-03"))
    program = start("B-04 · Familien Holm · moved in")
    press(program, "yo", "No letters are due.")
  })
}

test "whatever fails, letters are recorded as sent all together, and only once they're written"
    with scenarios {
  with_example(() => {
    decide_on_7_jan("fyoy/M-01\rwOops\rfy", "4 letters due")
    was_shown = simulate(() => type_and_kill([("oy", "Recorded 4 letters as sent.")])) == 1
    power_loss()
    saved = saved_records()
    due = (saved.withdrawals.size, saved.offers.count(offer => offer.mailing is :unsent))
    expect due == (0, 0) and printed().count("WITHDRAWAL") == 2 or due == (2, 2) and not was_shown
  })
}

test "a silent household's offer is closed, and it can be put back" with scenarios {
  with_example(() => {
    decide_on_7_jan("fyoy/B-04\ray/S-02\ray/S-01\r\r", "Offered S-01 to Inger Mortensen")
    change_day("2027-01-14", from: "2027-01-07")
    early = start("answer by 14 Jan 2027")
    press(early, "x", "No offer has passed its answer date")
    quit(early)

    change_day("2027-01-15", from: "2027-01-14")
    program = start("1 letter due")
    expect screen(program).count("no answer") == 3 and saved_counts() == (6, 0)
    press(program, "x", "S-02 to Mette og Jonas Krogh, who had accepted · withdrawn")
    press(program, "y", "Proposed: Familien Østergaard")
    expect has_nguyen(program, 1, "no answer") and screen(program).contains("5 letters due")
    expect saved_records().offers.map(offer => Text(offer.home)).sorted() == ["B-04", "S-01"]

    press(program, "h", "B-03 · Familien Nguyen · no answer")
    expect screen(program).count("no answer") == 1 and screen(program).count("offer withdrawn") == 3
    press(program, "ho", "Offer of S-01 to Inger Mortensen")
    expect printed().count("no answer came") == 1 and printed().count("fell through") == 3

    press(program, "n\t\x1b[Hu\tf", "Make these offers?")
    for offer in ["B-03 to Familien Nguyen", "S-02 to Mette", "M-01 to Freja", "M-02 to Poul"] {
      expect screen(program).contains(offer)
    }
  })
}

test "no answer lapses after a year, which isn't called an edit to the files" with scenarios {
  with_example(() => {
    decide_on_7_jan("\roy", "Recorded 1 letter as sent.")
    change_day("2027-01-15", from: "2027-01-07")
    first = start("no answer")
    press(first, "xy", "Proposed: Familien Nguyen")
    quit(first)

    change_day("2028-01-16", from: "2027-01-15")
    second = start("B-04 · Familien Holm · no answer lapsed")
    expect screen(second).contains("Old decisions end")
    press(second, "y", "Proposed: Familien Holm")
  })
}

// As the program saved it before it recorded the post: B-04's chain, and S-01 offered and
// withdrawn.
const unposted_records = """
  \{"offers":[
  \{"home":"B-04","household":"101","identity":\{"name":"Familien Holm","since":"2012-05-14"},
  "made_on":"2027-01-07","move_in":"2027-03-15","frees":\{"home":"B-03","vacant_from":"2027-03-20"},
  "is_accepted":false},
  \{"home":"B-03","household":"107","identity":\{"name":"Familien Nguyen","since":"2014-03-27"},
  "made_on":"2027-01-07","move_in":"2027-04-15","frees":\{"home":"S-02","vacant_from":"2027-04-20"},
  "is_accepted":false},
  \{"home":"S-02","household":"103","identity":\{"name":"Mette og Jonas Krogh","since":"2018-02-20"},
  "made_on":"2027-01-07","move_in":"2027-05-15","frees":\{"home":"M-01","vacant_from":"2027-05-20"},
  "is_accepted":false},
  \{"home":"M-01","household":"104","identity":\{"name":"Freja Lund","since":"2021-08-09"},
  "made_on":"2027-01-07","move_in":"2027-06-15","frees":\{"home":"M-02","vacant_from":"2027-06-20"},
  "is_accepted":false},
  \{"home":"M-02","household":"110","identity":\{"name":"Poul Erik Juhl","since":"2025-04-04"},
  "made_on":"2027-01-07","move_in":"2027-07-15","is_accepted":false}],"exclusions":[],"history":[
  \{"date":"2027-01-07","home":"B-04","household":"101",
  "identity":\{"name":"Familien Holm","since":"2012-05-14"},"event":\{"offered":"2027-03-15"}},
  \{"date":"2027-01-07","home":"B-03","household":"107",
  "identity":\{"name":"Familien Nguyen","since":"2014-03-27"},"event":\{"offered":"2027-04-15"}},
  \{"date":"2027-01-07","home":"S-02","household":"103",
  "identity":\{"name":"Mette og Jonas Krogh","since":"2018-02-20"},"event":\{"offered":"2027-05-15"}},
  \{"date":"2027-01-07","home":"M-01","household":"104",
  "identity":\{"name":"Freja Lund","since":"2021-08-09"},"event":\{"offered":"2027-06-15"}},
  \{"date":"2027-01-07","home":"M-02","household":"110",
  "identity":\{"name":"Poul Erik Juhl","since":"2025-04-04"},"event":\{"offered":"2027-07-15"}},
  \{"date":"2027-01-07","home":"S-01","household":"106",
  "identity":\{"name":"Inger Mortensen","since":"1998-11-02"},"event":\{"offered":"2027-04-15"}},
  \{"date":"2027-01-07","home":"S-01","household":"106",
  "identity":\{"name":"Inger Mortensen","since":"1998-11-02"},"event":\{"withdrawn":"Oops"}}]}
  """

test "offers that were saved before the post was recorded count as sent, with no date"
    with scenarios {
  with_example(() => {
    write_file("a/offers.json", unposted_records)
    change_day("2027-02-01")
    program = start("0 letters due")
    expect not ["not sent", "answer"].any(label => screen(program).contains(label))
    press(program, "x", "No offer has passed its answer date")
    press(program, "/M-01\rwOops\r", "2 letters due")
    press(program, "o", "Withdrawal of M-01 to Freja Lund")
    expect screen(program).contains("Withdrawal of M-02 to Poul Erik Juhl")
  })
}

test "a household that left before its name was recorded gets its letter by its id" with scenarios {
  with_example(() => {
    write_file("a/offers.json", old_records)
    write_file("a/applicants.csv", example_applicants.replace("107,", "117,"))
    press(start("The files have changed"), "yo", "Withdrawal of B-04 to applicant 107")
    expect printed().starts_with("Applicant 107\nSøgade 3, 2. tv\n")
  })
}

test "a move that was put off is the same after a restart, which asks nothing" with scenarios {
  with_example(() => {
    (post, due_if_withdrawn) = each(("", "0 letters due"), ("oy", "1 letter due"))
    decide_on_7_jan("\r{post}\x1b[Ad2027-04-01\r", "Put off the move")
    program = start("Offered: Familien Holm · moves 1 Apr 2027 · not sent")
    for part in ["1 letter due", "ready 27 Apr 2027", "Familien Nguyen · could move 1 May 2027"] {
      expect screen(program).contains(part)
    }

    press(program, "wWater damage\r", "Recorded the withdrawal")
    expect screen(program).contains(due_if_withdrawn)
  })
}

// Edits the files to show a move from B-03 to B-04, by a row that has another name and `since`.
fn finish_as_holm_berg(id: Str, on: Str) {
  row = "{id},Familien Holm-Berg,2027-03-14,5,B-04,children,5,,12000,,"
  write_files(Files { ..finished_move("B-03"), applicants: example_applicants.replace(holm, row) })
  change_day(on, from: "2027-01-07")
}

test "a family that has moved in gets no withdrawal letter for a new name and since"
    with scenarios {
  with_example(() => {
    decide_on_7_jan("\roy\x1b[Aay", "Accepted: Familien Holm")
    finish_as_holm_berg("101", on: "2027-03-15")
    program = start("B-04 · Familien Holm · moved in")
    press(program, "yo", "No letters are due.")
  })
}

test "a new name and since only show a move with an acceptance, its date and the same id"
    with scenarios {
  with_example(() => {
    (accept, id, on) =
      each(("ay", "101", "2027-03-14"), ("", "101", "2027-03-15"), ("ay", "201", "2027-03-15"))
    decide_on_7_jan("\roy\x1b[A{accept}", "{if accept == "" { "Offered" } else { "Accepted" }}:")
    finish_as_holm_berg(id, on)
    program = start("B-04 · Familien Holm · offer withdrawn")
    press(program, "yo", "Withdrawal of B-04 to Familien Holm")
  })
}

test "a tenant keeps their last day if the moving days are cut and the move is put off"
    with scenarios {
  with_example(() => {
    write_file("a/rules.txt", example_rules.replace("moving days: 5", "moving days: 30"))
    decide_on_7_jan("\roy", "Recorded 1 letter as sent.")
    expect printed().contains("present home will be 13 Apr 2027.")

    write_file("a/rules.txt", example_rules)
    program = start("ready 5 May 2027")
    for (typed, moving, last_day, ready) in [
      ("2027-04-01", "1 Apr 2027", "13 Apr 2027", "5 May 2027"),
      ("2027-04-15", "15 Apr 2027", "19 Apr 2027", "11 May 2027"),
    ] {
      press(program, "d{typed}\r", "until {moving}.")
      press(program, "oy", "Recorded 1 letter as sent.")
      expect printed().contains("Moving date:  {moving}")
      expect printed().contains("present home will be {last_day}.")
      expect screen(program).contains("4 rooms · ready {ready}")
    }
  })
}

test "a tie goes to the shorter id, even if it has a Danish letter" with scenarios {
  with_example(() => {
    tied = "B10,Bo Berg,2020-01-01,1,,urgent,,,,,\nØ9,Ida Dam,2020-01-01,1,,urgent,,,,,\n"
    write_file("a/applicants.csv", example_applicants + tied)
    press(start("Proposed: Ida Dam"), "\r", "Offered B-04 to Ida Dam")
  })
}
