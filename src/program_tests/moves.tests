// Finished moves, which a start finds in the files.
import server/scenarios
import ../main {
  change_day, decide_on_7_jan, has_nguyen, holm, press, quit, screen, start, with_example,
  write_files,
}
import ../samples { Files, example_applicants, finished_move }

test "a finished move is recorded, with a reminder to list the home that was left" with scenarios {
  with_example(() => {
    first = start("Birkevej 12")
    press(first, "\r", "Offered: Familien Holm")
    quit(first)

    write_files(finished_move("B-03", lists_old_home: false))
    second = start("B-04 · Familien Holm · moved in")
    expect screen(second).contains("only stays in the outline")
    quit(second)
  })
}

test "a finished move needs no letter" with scenarios {
  with_example(() => {
    decide_on_7_jan("fyoy", "Recorded 5 letters as sent.")
    write_files(finished_move("B-03"))
    program = start("B-04 · Familien Holm · moved in")
    press(program, "yo", "No letters are due.")
  })
}

test "a household that has left the list is only recorded as moved in from its moving date"
    with scenarios {
  with_example(() => {
    change_day("2027-01-07")
    first = start("Birkevej 12")
    press(first, "\r\x1b[Aay", "Accepted: Familien Holm · moves 15 Mar 2027")
    quit(first)

    moved = finished_move("B-03", lists_old_home: false)
    write_files(Files { ..moved, applicants: example_applicants.replace(holm, "") })
    change_day("2027-03-14", from: "2027-01-07")
    quit(start("14 Mar 2027 B-04 · Familien Holm · offer withdrawn"))
    change_day("2027-03-15", from: "2027-03-14")
    quit(start("15 Mar 2027 B-04 · Familien Holm · moved in"))
  })
}

// Edits the files to show a move from B-03 to B-04, by a row that has another name and `since`.
fn finish_as_holm_berg(id: Str, on: Str) {
  row = "{id},Familien Holm-Berg,2027-03-14,5,B-04,children,5,,12000,,"
  write_files(Files { ..finished_move("B-03"), applicants: example_applicants.replace(holm, row) })
  change_day(on, from: "2027-01-07")
}

test "a family that has moved in gets no withdrawal letter for a new name and since"
    with scenarios {
  with_example(() => {
    decide_on_7_jan("\roy\x1b[Aay", "Accepted: Familien Holm")
    finish_as_holm_berg("101", on: "2027-03-15")
    program = start("B-04 · Familien Holm · moved in")
    press(program, "yo", "No letters are due.")
  })
}

test "a new name and since only show a move with an acceptance, its date and the same id"
    with scenarios {
  with_example(() => {
    (accept, id, on) =
      each(("ay", "101", "2027-03-14"), ("", "101", "2027-03-15"), ("ay", "201", "2027-03-15"))
    decide_on_7_jan("\roy\x1b[A{accept}", "{if accept == "" { "Offered" } else { "Accepted" }}:")
    finish_as_holm_berg(id, on)
    program = start("B-04 · Familien Holm · offer withdrawn")
    press(program, "yo", "Withdrawal of B-04 to Familien Holm")
  })
}

// Returns files that show that Familien Nguyen has moved from S-02 to B-04.
pub fn nguyens_move(since: Str = "2014-03-27") -> Files {
  moved = finished_move("S-02")
  Files { ..moved, applicants: moved.applicants.replace("2014-03-27", since) }
}

test "a household that has moved waits until it has applied again" with scenarios {
  with_example(() => {
    decide_on_7_jan("sIn arrears\r\r", "Offered: Familien Nguyen")
    write_files(nguyens_move())
    first = start("B-04 · Familien Nguyen · moved in")
    press(first, "y/S-01\r\r", "Queue for S-03")
    expect screen(first).contains("Proposed: Familien Østergaard")
    expect has_nguyen(first, 1, "has moved")
    first.type_text("\t\x1b[Hu")
    quit(first)

    for (since, place) in [("2014-03-27", 1), ("2027-01-07", 2)] {
      write_files(nguyens_move(since))
      again = start("Vacancy chains")
      press(again, "/S-03\r", "Queue for S-03")
      expect has_nguyen(again, place, "has moved")
      quit(again)
    }

    change_day("2027-01-08", from: "2027-01-07")
    write_files(nguyens_move("2027-01-08"))
    last = start("Vacancy chains")
    press(last, "/S-03\r", "Queue for S-03")
    expect has_nguyen(last, 2, "free")
  })
}
