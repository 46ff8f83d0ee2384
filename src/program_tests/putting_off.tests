// A move that has been put off, after a restart.
import server/scenarios { write_file }
import ../main { decide_on_7_jan, press, printed, screen, start, with_example }
import ../samples { example_rules }

test "a move that was put off is the same after a restart, which asks nothing" with scenarios {
  with_example(() => {
    (post, due_if_withdrawn) = each(("", "0 letters due"), ("oy", "1 letter due"))
    decide_on_7_jan("\r{post}\x1b[Ad2027-04-01\r", "Put off the move")
    program = start("Offered: Familien Holm · moves 1 Apr 2027 · not sent")
    for part in ["1 letter due", "ready 27 Apr 2027", "Familien Nguyen · could move 1 May 2027"] {
      expect screen(program).contains(part)
    }

    press(program, "wWater damage\r", "Recorded the withdrawal")
    expect screen(program).contains(due_if_withdrawn)
  })
}

test "a tenant keeps their last day if the moving days are cut and the move is put off"
    with scenarios {
  with_example(() => {
    write_file("a/rules.txt", example_rules.replace("moving days: 5", "moving days: 30"))
    decide_on_7_jan("\roy", "Recorded 1 letter as sent.")
    expect printed().contains("present home will be 13 Apr 2027.")

    write_file("a/rules.txt", example_rules)
    program = start("ready 5 May 2027")
    for (typed, moving, last_day, ready) in [
      ("2027-04-01", "1 Apr 2027", "13 Apr 2027", "5 May 2027"),
      ("2027-04-15", "15 Apr 2027", "19 Apr 2027", "11 May 2027"),
    ] {
      press(program, "d{typed}\r", "until {moving}.")
      press(program, "oy", "Recorded 1 letter as sent.")
      expect printed().contains("Moving date:  {moving}")
      expect printed().contains("present home will be {last_day}.")
      expect screen(program).contains("4 rooms · ready {ready}")
    }
  })
}
