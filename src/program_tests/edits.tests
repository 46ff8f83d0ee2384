// Edits to the files between one run and the next.
import server/scenarios { read_file, write_file }
import ../main {
  decide_on_7_jan, holm, juhl, press, quit, saved_counts, screen, start, with_example,
}
import ../samples { example_applicants, example_homes }

test "offers that an edit would end are only withdrawn once the administrator agrees"
    with scenarios {
  with_example(() => {
    first = start("Birkevej 12")
    press(first, "\r\r", "Offered: Familien Nguyen")
    quit(first)
    saved = read_file("a/offers.json")

    write_file("a/homes.csv", example_homes.replace("2027-03-01", "2072-03-01"))
    second = start("The files have changed")
    press(second, "\r\rs", "B-03 · Familien Nguyen · offer withdrawn")
    quit(second)
    expect read_file("a/offers.json") == saved

    third = start("The files have changed")
    press(third, "y", "Proposed: Familien Holm · could move 15 Mar 2072")
    quit(third)
    quit(start("Proposed: Familien Holm · could move 15 Mar 2072"))
  })
}

test "a newcomer doesn't get the offer that was made under their id" with scenarios {
  with_example(() => {
    decide_on_7_jan("fy", "Made 5 offers")
    write_file(
      "a/applicants.csv",
      example_applicants.replace(juhl, "110,Familien Berg,2027-01-05,6,,,4,,,,"),
    )

    program = start("M-02 · Poul Erik Juhl · offer withdrawn")
    press(program, "y", "Proposed: Oskar Bech")
    expect saved_counts() == (4, 0)
  })
}

test "a newcomer isn't bound by a pass-over under their id, or named in it" with scenarios {
  with_example(() => {
    decide_on_7_jan("sIn arrears\r", "Passed over Familien Holm")
    write_file(
      "a/applicants.csv",
      example_applicants.replace(holm, "101,Familien Berg,2027-01-05,6,,urgent,4,,,,"),
    )

    program = start("Proposed: Familien Berg")
    expect not screen(program).contains("passed over")
    press(program, "h", "B-04 · Familien Holm · passed over (In arrears)")
  })
}

test "a correction to the name or to the date leaves every offer standing" with scenarios {
  with_example(() => {
    decide_on_7_jan("fy", "Made 5 offers")
    corrected = each(juhl.replace("Erik", "E."), juhl.replace("04-04", "04-05"))
    write_file("a/applicants.csv", example_applicants.replace(juhl, corrected))

    program = start("Birkevej 12")
    press(program, "P", "Wrote 5 letters")
    press(program, "h", "M-02 · {corrected.split(',').list()[1]} · offered")
  })
}

test "a tie goes to the shorter id, even if it has a Danish letter" with scenarios {
  with_example(() => {
    tied = "B10,Bo Berg,2020-01-01,1,,urgent,,,,,\nØ9,Ida Dam,2020-01-01,1,,urgent,,,,,\n"
    write_file("a/applicants.csv", example_applicants + tied)
    press(start("Proposed: Ida Dam"), "\r", "Offered B-04 to Ida Dam")
  })
}
