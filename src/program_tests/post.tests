// The letters that are due, through restarts and failures.
import server/scenarios { power_loss, write_file }
import ../main {
  decide_on_7_jan, juhl, press, printed, quit, saved_records, screen, start, type_and_kill,
  with_example,
}
import ../samples { example_applicants, example_rules }

test "if the letters can't be written, o doesn't ask, and they stay due" with scenarios {
  with_example(() => {
    write_file("a/letters.txt/note", "This makes it a folder.")
    program = start("Birkevej 12")
    press(program, "\ro", "Couldn't write the letters")
    expect not screen(program).contains("been posted")
    program.type_text("y")
    quit(program)
    quit(start("1 letter due"))
  })
}

test "whatever fails, letters are recorded as sent all together, and only once they're written"
    with scenarios {
  with_example(() => {
    decide_on_7_jan("fyoy/M-01\rwOops\rfy", "4 letters due")
    was_shown = simulate(() => type_and_kill([("oy", "Recorded 4 letters as sent.")])) == 1
    power_loss()
    saved = saved_records()
    due = (saved.withdrawals.size, saved.offers.count(offer => offer.mailing is :unsent))
    expect due == (0, 0) and printed().count("WITHDRAWAL") == 2 or due == (2, 2) and not was_shown
  })
}

test "a date that has been sent outlasts a restart with other answer days" with scenarios {
  with_example(() => {
    decide_on_7_jan("fyoy", "Recorded 5 letters as sent.")
    write_file("a/rules.txt", example_rules.replace("answer days: 7", "answer days: 3"))
    program = start("0 letters due")
    expect screen(program).count("answer by 14 Jan 2027") == 5
    press(program, "P", "Wrote 5 letters")
    expect printed().count("Please answer by 14 Jan 2027") == 5
    press(program, "o", "No letters are due.")
    expect printed() == ""
  })
}

test "a household whose row was replaced is owed a letter until it's sent" with scenarios {
  with_example(() => {
    decide_on_7_jan("fyoy", "Recorded 5 letters as sent.")
    write_file(
      "a/applicants.csv",
      example_applicants.replace(juhl, "110,Familien Berg,2027-01-05,6,,,4,,,,"),
    )
    first = start("The files have changed")
    press(first, "y", "Proposed: Oskar Bech")
    expect screen(first).contains("1 letter due")
    quit(first)

    second = start("1 letter due")
    press(second, "o", "Withdrawal of M-02 to Poul Erik Juhl, who has left the list")
    expect printed().starts_with("Poul Erik Juhl") and not printed().contains("seniority")
    press(second, "yh", "M-02 · Poul Erik Juhl · withdrawal letter sent")
    press(second, "h", "0 letters due")
    quit(second)
    quit(start("0 letters due"))
  })
}
