import ./samples { date, home, usual_rules }

test "a home's own time for repainting replaces the usual one" {
  vacant = date("2028-02-20")
  expect ready_date(usual_rules(), home("A", 2), vacant) == date("2028-03-05")
  expect ready_date(usual_rules(), Home { ..home("A", 2), repaint_days: 0 }, vacant) == vacant
}

test "the moving date is the first lease day after the repainting and the notice" {
  today = date("2027-01-07")
  expect moving_date(usual_rules(), date("2027-03-15"), today) == date("2027-03-15")
  expect moving_date(usual_rules(), date("2027-03-16"), today) == date("2027-04-01")
  expect moving_date(usual_rules(), date("2020-01-01"), today) == date("2027-02-01")
}

test "a lease day that a month lacks is looked for in the next" {
  rules = Rules { ..usual_rules(), move_in_days: [31] }
  expect moving_date(rules, date("2027-02-01"), date("2027-01-07")) == date("2027-03-31")
}

test "with no lease days, any day will do" {
  rules = Rules { ..usual_rules(), move_in_days: [] }
  expect moving_date(rules, date("2027-01-09"), date("2027-01-07")) == date("2027-01-28")
}

test "there are no dates after the calendar's end" {
  expect ready_date(usual_rules(), home("A", 2), date("9999-12-31")) is none
  expect moving_date(usual_rules(), date("9999-12-16"), date("2027-01-07")) is none
  endless = Rules { ..usual_rules(), notice_days: Int.max_value() }
  expect moving_date(endless, date("2027-01-07"), date("2027-01-07")) is none
}

expect short(date("2027-03-01")) == "1 Mar 2027"

test "an answer is due after the answer days, or on the moving date if that's sooner" {
  rules = Rules { ..usual_rules(), answer_days: 7 }
  move_in = date("2027-03-15")
  expect answer_date(rules, date("2027-03-07"), move_in) == date("2027-03-14")
  expect answer_date(rules, date(each("2027-03-08", "2027-03-09", "2027-03-15")), move_in)
    == move_in
  expect answer_date(rules, date("9999-12-30"), date("9999-12-31")) == date("9999-12-31")
  expect answer_date(usual_rules(), date("2027-03-07"), move_in) is none
}
