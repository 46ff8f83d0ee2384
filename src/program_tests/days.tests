// Days that pass: midnight, answer dates and lapses.
import server/scenarios { move_clock, read_file }
import ../main {
  change_day, decide_on_7_jan, has_nguyen, press, printed, quit, saved_counts, saved_records,
  screen, start, with_example,
}
import ../samples { date }

test "an offer that's made after midnight counts its notice from the new day" with scenarios {
  with_example(() => {
    change_day("2027-02-22")
    program = start("Proposed: Familien Holm · could move 15 Mar 2027")
    move_clock(15h + 5m)
    press(program, "\r", "Offered B-04 to Familien Holm, to move in on 1 Apr 2027.")
    press(program, "h", "23 Feb 2027 B-04 · Familien Holm · offered")
  })
}

test "every kind of decision has the day on which it's made, if its dialog was open overnight"
    with scenarios {
  with_example(() => {
    program = start("Birkevej 12")
    steps: List<(Str, Str, Str, Str)> = [
      ("s", "Pass over Familien Holm?", "In arrears\r", "Passed over"),
      ("\t\x1b[A", "u put back", "u", "back in the queue"),
      ("\tf", "Make these offers?", "y", "Made 5 offers"),
      ("a", "accepted B-04?", "y", "is accepted"),
      ("w", "Withdraw the offer", "Water damage\r", "Recorded the withdrawal"),
      ("\r\x1b[Ar", "refused B-04?", "y", "Recorded the refusal"),
    ]

    for nights, (opening, question, answer, notice) in steps {
      press(program, opening, question)
      move_clock(24h)
      press(program, answer, notice)
      expect saved_records().history.last()?.date == date("2027-03-02").plus_days(nights)
    }
  })
}

test "a silent household's offer is closed, and it can be put back" with scenarios {
  with_example(() => {
    decide_on_7_jan("fyoy/B-04\ray/S-02\ray/S-01\r\r", "Offered S-01 to Inger Mortensen")
    change_day("2027-01-14", from: "2027-01-07")
    early = start("answer by 14 Jan 2027")
    press(early, "x", "No offer has passed its answer date")
    quit(early)

    change_day("2027-01-15", from: "2027-01-14")
    program = start("1 letter due")
    expect screen(program).count("no answer") == 3 and saved_counts() == (6, 0)
    press(program, "x", "S-02 to Mette og Jonas Krogh, who had accepted · withdrawn")
    press(program, "y", "Proposed: Familien Østergaard")
    expect has_nguyen(program, 1, "no answer") and screen(program).contains("5 letters due")
    expect saved_records().offers.map(offer => Text(offer.home)).sorted() == ["B-04", "S-01"]

    press(program, "h", "B-03 · Familien Nguyen · no answer")
    expect screen(program).count("no answer") == 1 and screen(program).count("offer withdrawn") == 3
    press(program, "ho", "Offer of S-01 to Inger Mortensen")
    expect printed().count("no answer came") == 1 and printed().count("fell through") == 3

    press(program, "n\t\x1b[Hu\tf", "Make these offers?")
    for offer in ["B-03 to Familien Nguyen", "S-02 to Mette", "M-01 to Freja", "M-02 to Poul"] {
      expect screen(program).contains(offer)
    }
  })
}

test "a pass-over lapses after 365 days, once the administrator agrees" with scenarios {
  with_example(() => {
    decide_on_7_jan("\rsAbroad until May\r\x1b[AwWater damage\r", "Recorded the withdrawal")
    saved = read_file("a/offers.json")
    change_day("2028-01-07", from: "2027-01-07")
    quit(start("enter offer"))
    expect read_file("a/offers.json") == saved and saved_counts() == (0, 1)

    change_day("2028-01-08", from: "2028-01-07")
    quit(start("8 Jan 2028 B-03 · Familien Nguyen · pass-over lapsed"))
    expect read_file("a/offers.json") == saved

    program = start("B-03 · Familien Nguyen · pass-over lapsed")
    expect not screen(program).contains("files have changed")
    press(program, "y\r", "Proposed: Familien Nguyen")
    quit(program)
    quit(start("Proposed: Familien Nguyen"))
  })
}

test "no answer lapses after a year, which isn't called an edit to the files" with scenarios {
  with_example(() => {
    decide_on_7_jan("\roy", "Recorded 1 letter as sent.")
    change_day("2027-01-15", from: "2027-01-07")
    first = start("no answer")
    press(first, "xy", "Proposed: Familien Nguyen")
    quit(first)

    change_day("2028-01-16", from: "2027-01-15")
    second = start("B-04 · Familien Holm · no answer lapsed")
    expect screen(second).contains("Old decisions end")
    press(second, "y", "Proposed: Familien Holm")
  })
}
