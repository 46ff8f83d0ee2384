// An offers.json that an earlier version of the program saved.
import server/scenarios { write_file }
import ../main {
  change_day, has_nguyen, press, printed, quit, saved_counts, screen, start, with_example,
  write_files,
}
import ../samples { Files, example_applicants, example_homes }
import ./moves { nguyens_move }

// An offer and a pass-over, as the program saved them before it recorded identities.
const old_records = """
  \{"offers":[\{"home":"B-04","household":"107","made_on":"2027-01-07","move_in":"2027-03-15",
  "frees":\{"home":"S-02","vacant_from":"2027-03-20"},"is_accepted":false}],
  "exclusions":[\{"home":"B-04","household":"101","cause":\{"passed_over":"In arrears"}}],
  "history":[
  \{"date":"2027-01-07","home":"B-04","household":"101","event":\{"passed_over":"In arrears"}},
  \{"date":"2027-01-07","home":"B-04","household":"107","event":\{"offered":"2027-03-15"}}]}
  """

test "decisions that were saved without names go by the id alone" with scenarios {
  with_example(() => {
    write_file("a/offers.json", old_records)
    write_file(
      "a/applicants.csv",
      example_applicants.replace("Holm,2012", "Berg,2011").replace("Nguyen,2014", "Tran,2013"),
    )

    program = start("Offered: Familien Tran")
    expect screen(program).contains("passed over: In")
    quit(program)

    write_file("a/applicants.csv", example_applicants.replace("107,", "117,"))
    quit(start("B-04 · applicant 107 · offer withdrawn"))
  })
}

test "a household that left before its name was recorded gets its letter by its id" with scenarios {
  with_example(() => {
    write_file("a/offers.json", old_records)
    write_file("a/applicants.csv", example_applicants.replace("107,", "117,"))
    press(start("The files have changed"), "yo", "Withdrawal of B-04 to applicant 107")
    expect printed().starts_with("Applicant 107\nSøgade 3, 2. tv\n")
  })
}

test "a reason that can't be seen still opens, if it has been saved" with scenarios {
  with_example(() => {
    write_file("a/offers.json", old_records.replace("In arrears", "\u{200b}"))
    press(start("Offered: Familien Nguyen"), "h", "Familien Holm · passed over (")
  })
}

test "a pass-over that was saved without a name lapses too, and the offer made since stands"
    with scenarios {
  with_example(() => {
    write_file("a/offers.json", old_records)
    change_day("2032-01-07")
    program = start("B-04 · Familien Holm · pass-over lapsed")
    expect screen(program).contains("1 refusal or pass-over is more than a year old.")
    press(program, "y", "Overdue: Familien Nguyen")
    expect saved_counts() == (1, 0)
  })
}

test "what has lapsed and what an edit has ended are confirmed together" with scenarios {
  with_example(() => {
    write_file("a/offers.json", old_records)
    write_file("a/homes.csv", example_homes.replace("2027-03-01", "2032-03-01"))
    change_day("2032-01-07")
    program = start("The files have changed")
    expect screen(program).contains("B-04 · Familien Holm · pass-over lapsed")
    expect screen(program).contains("B-04 · Familien Nguyen · offer withdrawn")
    press(program, "y", "Proposed: Familien Holm")
    expect saved_counts() == (0, 0)
  })
}

test "a move counts in a history that was saved without names, and u doesn't change that"
    with scenarios {
  with_example(() => {
    // The first offer was withdrawn, so the move was on the one of 7 Jan.
    write_file(
      "a/offers.json",
      """
        \{"offers":[],"exclusions":[\{"home":"S-02","household":"107","cause":"refused"}],"history":[
        \{"date":"2026-12-01","home":"S-02","household":"107","event":"refused"},
        \{"date":"2027-01-02","home":"B-04","household":"107","event":\{"offered":"2027-03-15"}},
        \{"date":"2027-01-03","home":"B-04","household":"107","event":\{"withdrawn":"Oops"}},
        \{"date":"2027-01-07","home":"B-04","household":"107","event":\{"offered":"2027-03-15"}},
        \{"date":"2027-02-20","home":"B-04","household":"107","event":"moved_in"}]}
        """,
    )

    // With a fourth room, the home that they've left would suit them.
    homes = nguyens_move().homes.replace("3,7600", "4,7600")
    write_files(Files { ..nguyens_move("2027-01-07"), homes })
    first = start("Queue for S-02")
    press(first, "\t\x1b[Fu", "They have moved, so they aren't free.")
    expect has_nguyen(first, 2, "has moved")
    quit(first)

    write_files(Files { ..nguyens_move("2027-01-08"), homes })
    expect has_nguyen(start("Queue for S-02"), 2, "free")
  })
}

// As the program saved it before it recorded the post: B-04's chain, and S-01 offered and
// withdrawn.
const unposted_records = """
  \{"offers":[
  \{"home":"B-04","household":"101","identity":\{"name":"Familien Holm","since":"2012-05-14"},
  "made_on":"2027-01-07","move_in":"2027-03-15","frees":\{"home":"B-03","vacant_from":"2027-03-20"},
  "is_accepted":false},
  \{"home":"B-03","household":"107","identity":\{"name":"Familien Nguyen","since":"2014-03-27"},
  "made_on":"2027-01-07","move_in":"2027-04-15","frees":\{"home":"S-02","vacant_from":"2027-04-20"},
  "is_accepted":false},
  \{"home":"S-02","household":"103","identity":\{"name":"Mette og Jonas Krogh","since":"2018-02-20"},
  "made_on":"2027-01-07","move_in":"2027-05-15","frees":\{"home":"M-01","vacant_from":"2027-05-20"},
  "is_accepted":false},
  \{"home":"M-01","household":"104","identity":\{"name":"Freja Lund","since":"2021-08-09"},
  "made_on":"2027-01-07","move_in":"2027-06-15","frees":\{"home":"M-02","vacant_from":"2027-06-20"},
  "is_accepted":false},
  \{"home":"M-02","household":"110","identity":\{"name":"Poul Erik Juhl","since":"2025-04-04"},
  "made_on":"2027-01-07","move_in":"2027-07-15","is_accepted":false}],"exclusions":[],"history":[
  \{"date":"2027-01-07","home":"B-04","household":"101",
  "identity":\{"name":"Familien Holm","since":"2012-05-14"},"event":\{"offered":"2027-03-15"}},
  \{"date":"2027-01-07","home":"B-03","household":"107",
  "identity":\{"name":"Familien Nguyen","since":"2014-03-27"},"event":\{"offered":"2027-04-15"}},
  \{"date":"2027-01-07","home":"S-02","household":"103",
  "identity":\{"name":"Mette og Jonas Krogh","since":"2018-02-20"},"event":\{"offered":"2027-05-15"}},
  \{"date":"2027-01-07","home":"M-01","household":"104",
  "identity":\{"name":"Freja Lund","since":"2021-08-09"},"event":\{"offered":"2027-06-15"}},
  \{"date":"2027-01-07","home":"M-02","household":"110",
  "identity":\{"name":"Poul Erik Juhl","since":"2025-04-04"},"event":\{"offered":"2027-07-15"}},
  \{"date":"2027-01-07","home":"S-01","household":"106",
  "identity":\{"name":"Inger Mortensen","since":"1998-11-02"},"event":\{"offered":"2027-04-15"}},
  \{"date":"2027-01-07","home":"S-01","household":"106",
  "identity":\{"name":"Inger Mortensen","since":"1998-11-02"},"event":\{"withdrawn":"Oops"}}]}
  """

test "offers that were saved before the post was recorded count as sent, with no date"
    with scenarios {
  with_example(() => {
    write_file("a/offers.json", unposted_records)
    change_day("2027-02-01")
    program = start("0 letters due")
    expect not ["not sent", "answer"].any(label => screen(program).contains(label))
    press(program, "x", "No offer has passed its answer date")
    press(program, "/M-01\rwOops\r", "2 letters due")
    press(program, "o", "Withdrawal of M-01 to Freja Lund")
    expect screen(program).contains("Withdrawal of M-02 to Poul Erik Juhl")
  })
}
