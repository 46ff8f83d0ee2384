import system { FakeDisk }
import ./screen_tests/desk {
  Desk, backspace, contents, down, empty_files, escape, inside, printed, printed_names,
  saved_records, squeezed, up, write_files,
}
import ./samples { Files, date, example_applicants, example_homes, example_rules }

with Fs, Disk, FileInfo, FileControl = FakeDisk.new()

test "each vacancy starts with a proposal" {
  var desk = Desk.start()
  expect inside(desk.press("")).contains("""
    B-04 Birkevej 12 · 5 rooms · ready 15 Mar 2027
    └ Proposed: Familien Holm · could move 15 Mar 2027
    S-01 Søgade 3, st. · 2 rooms · ready 8 Apr 2027
    └ Proposed: Inger Mortensen · could move 15 Apr 2027
    """)
}

test "Enter nests the applicant, and goes on to the home that opens beneath" {
  var desk = Desk.start()
  screen = desk.press("\r\r")
  expect inside(screen).contains("""
    B-04 Birkevej 12 · 5 rooms · ready 15 Mar 2027
    └ Offered: Familien Holm · moves 15 Mar 2027 · not sent
      └ B-03 Birkevej 5, 1. tv · 4 rooms · ready 10 Apr 2027
        └ Offered: Familien Nguyen · moves 15 Apr 2027 · not sent
          └ S-02 Søgade 3, 2. tv · 3 rooms · ready 4 May 2027
            └ Proposed: Mette og Jonas Krogh · could move 15 May 2027
    """)
  expect screen.contains("Offered B-03 to Familien Nguyen, to move in on 15 Apr 2027.")
}

test "holding Enter stops at the end of the chain" {
  var desk = Desk.start()
  expect desk.press("\r".repeat(9)).contains("Poul Erik Juhl · moves 15 Jul 2027 · chain ends")
  expect desk.app.plan.offers.size == 5
}

test "an offer in one chain changes the proposal in another" {
  var desk = Desk.start()
  expect desk.press("\r{down}\r").count("Proposed: Familien Nguyen") == 2
  expect desk.press("\r{up}{up}{up}").contains("Proposed: Familien Østergaard")
}

test "an offer that's unanswered on its moving date is overdue" {
  var desk = Desk.start()
  _ = desk.press("\r")
  desk.today = date("2027-03-15")
  expect desk.press("").contains("Overdue: Familien Holm")
}

test "a home beneath a missed move has no date until that offer has been made again" {
  var desk = Desk.start()
  _ = desk.press("\r")
  desk.today = date("2027-04-24")
  expect desk.press("").contains("Proposed: Familien Nguyen · waits for an overdue answer")
  expect desk.press(each("\r", "f")).contains("An offer above is overdue.")
  expect desk.app.plan.offers.size == 1

  screen = desk.press("{up}wNo answer in time\r\r")
  expect screen.contains("Proposed: Familien Nguyen · could move 15 Jun 2027")
}

test "a late acceptance warns that it keeps the moving date" {
  var desk = Desk.start()
  _ = desk.press("\r{up}")
  desk.today = date("2027-03-15")
  expect not desk.press("a").contains("has passed")
  desk.today = date("2027-03-16")
  expect desk.press("").contains("This keeps the moving date, which has passed.")
  expect desk.press("y").contains("Proposed: Familien Nguyen · could move 15 Apr 2027")
}

test "the screen says when there's nothing to offer" {
  unwanted = example_homes.replace("11200", "20000").replace("2027-04-01", "9999-12-31")
  var desk = Desk.start(Files { homes: unwanted })
  expect desk.press("\r").contains("No eligible applicant is free")
  expect desk.press("{down}\r").contains("That move would fall after the year 9999.")

  var idle = Desk.start(empty_files())
  expect idle.press("\r").contains("Nothing is vacant.")
}

test "nobody is passed over without a reason" {
  var desk = Desk.start()
  expect desk.press("s").contains("Pass over Familien Holm?")
  expect desk.press("  \r").contains("A reason is required.")
  expect desk.press(escape).contains("Proposed: Familien Holm") and desk.app.plan.history.is_empty()

  screen = desk.press("s quarrel with a neighbor \r")
  expect screen.contains("Passed over Familien Holm. Next is Familien Nguyen.")
  expect desk.app.plan.history[0].event == :passed_over("quarrel with a neighbor")
  expect desk.press("s\r").contains("A reason is required.")
}

test "a zero-width space is no reason to pass someone over, or to withdraw their offer" {
  var desk = Desk.start()
  _ = desk.press(each("s", "\r{up}w"))
  saved = saved_records()
  expect desk.press("\u{200b}\r").contains("A reason is required.")
  expect saved_records() == saved and desk.app.plan.records() == saved
}

test "an applicant can be passed over for a home whose date isn't known" {
  homes = example_homes.replace("2027-03-01", "9999-12-31")
  var desk = Desk.start(Files { homes })
  expect desk.press("{down}").contains("Proposed: Familien Holm")
  expect desk.press("sIn arrears\r").contains("Passed over Familien Holm.")
}

test "a refusal says what it will unravel, and then proposes a replacement" {
  var desk = Desk.start()
  expect desk.press("\r\r\r\r\ray").contains("Accepted: Poul Erik Juhl")

  question = desk.press("{up}{up}r")
  expect question.contains("Has Mette og Jonas Krogh refused S-02?")
  expect question.contains("M-01 to Freja Lund ")
  expect question.contains("M-02 to Poul Erik Juhl, who had accepted")
  expect desk.press("\rn").contains("Offered: Freja Lund")

  screen = desk.press("ry")
  expect screen.contains("Recorded the refusal, and withdrew 2 offers below. Next is Karim Haddad.")
  expect screen.contains("Proposed: Karim Haddad") and not screen.contains("M-01")
}

test "a withdrawal needs a reason, and the household is still first in line" {
  var desk = Desk.start()
  expect desk.press("\r\r{up}{up}w\r").contains("A reason is required.")
  screen = desk.press("Water damage\r")
  expect screen.contains("Recorded the withdrawal, and withdrew 1 offer below.")
  expect screen.contains("Proposed: Familien Holm")
}

test "the history has every decision, with its date and reason" {
  var desk = Desk.start(size: (100, 24))
  expect desk.press("h").contains("Nothing has been decided yet.")
  _ = desk.press("hsIn arrears\r\r\r{up}{up}ay")
  desk.today = date("2027-01-12")
  screen = desk.press("ry\rwWrong date\rh")
  for line in [
    " 7 Jan 2027 B-04 · Familien Holm · passed over (In arrears)",
    " 7 Jan 2027 B-04 · Familien Nguyen · offered, to move in on 15 Mar 2027",
    " 7 Jan 2027 B-04 · Familien Nguyen · accepted",
    "12 Jan 2027 B-04 · Familien Nguyen · refused",
    "S-02 · Mette og Jonas Krogh · offer withdrawn (the chain broke at B-04)",
    "12 Jan 2027 B-04 · Familien Østergaard · offer withdrawn (Wrong date)",
  ] {
    expect screen.contains(line)
  }
}

test "a decision that can't be saved isn't made, and can be tried again" {
  var desk = Desk.start()
  Fs.free_bytes = 0
  screen = desk.press("\r")
  expect screen.contains("Couldn't save") and screen.contains("Proposed: Familien Holm")
  expect desk.press("sIn arrears\r").contains("Couldn't save") and desk.app.plan.history.is_empty()

  Fs.free_bytes = 1 << 20
  expect desk.press("\r").contains("Passed over Familien Holm.")
}

test "the queue shows why each applicant ranks where they do, and who isn't free" {
  var desk = Desk.start(size: (100, 30))
  screen = squeezed(desk.press("\r{down}\r\r{up}{up}{up}sAbroad\r"))
  expect screen.contains("Queue for B-03 · Birkeparken · 8,900 kr")
  expect screen.contains("1 Familien Nguyen (107) children 27 Mar 2014 has the offer for S-03")
  expect screen.contains("2 Familien Østergaard (111) children 22 Jan 2015 passed over: Abroad")
  expect screen.contains("3 Amina og Yusuf Demir (102) children 1 Sep 2016 proposed")
}

test "u puts back someone who was passed over, or who refused" {
  var desk = Desk.start()
  expect desk.press(each("sOops\r", "\r{up}ry")).contains("Proposed: Familien Nguyen")
  expect desk.press("\t{up}u").contains("Proposed: Familien Holm")
}

test "putting someone back doesn't take away the offer that has been made since" {
  var desk = Desk.start(size: (100, 24))
  screen = desk.press("sOops\r\r{up}\t{up}u")
  expect screen.contains(
    "Put Familien Holm back in the queue. The offer that has been made stands."
  )
  expect screen.contains("Offered: Familien Nguyen")
  expect desk.press("h").contains("B-04 · Familien Holm · put back in the queue")
}

test "Enter in the queue doesn't offer the home to anyone" {
  var desk = Desk.start()
  _ = desk.press("\t{down}\ru")
  expect desk.app.plan.history.is_empty()
  expect desk.press("\t\r").contains("Offered: Familien Holm")
}

test "after a refusal, f proposes a whole new chain, and makes it only after y" {
  var desk = Desk.start()
  expect desk.press("fy").contains("Made 5 offers.")

  question = desk.press("{down}ryf")
  expect question.contains("15 Apr 2027  B-03 to Familien Østergaard")
  expect desk.press("n").contains("Proposed: Familien Østergaard")
  expect desk.app.plan.offers.size == 1

  expect desk.press("sAbroad\rf").contains("15 May 2027  B-02 to Karim Haddad")
  expect desk.press("y").contains("Made 3 offers.")
}

test "a long chain is filled ten moves at a time, and stops where nobody is left" {
  var homes = example_homes.lines()[0] + "\nH0,Vej,Nord,1,1,,2027-03-01,"
  var applicants = Text(example_applicants.lines()[0])
  for number in 1..=12 {
    homes += "\nH{number},Vej,Nord,1,1,,,"
    applicants += "\n{number},Name {number},2020-01-01,1,H{number},,,,,,"
  }

  var desk = Desk.start(Files { homes, applicants })
  expect desk.press("f").contains("That leaves H10 open.")
  expect desk.press("y").contains("Proposed: Name 11")
  screen = desk.press("fy")
  expect screen.contains("Made 2 offers.") and screen.contains("No eligible applicant is free")
}

test "n goes round the homes that have no offer" {
  var desk = Desk.start()
  _ = desk.press("\rn")
  expect desk.selected_home() == "S-01"
  _ = desk.press("fyn")
  expect desk.selected_home() == "B-03"
  expect desk.press("fyn").contains("Every vacancy has an offer.")
}

test "/ finds a row by a name or an address, in any case" {
  var desk = Desk.start()
  _ = desk.press("fy/freja\r")
  expect desk.selected_home() == "M-01"
  _ = desk.press("/SØGADE\r")
  expect desk.selected_home() == "S-01"
  expect desk.press("/Nobody\r").contains("No vacancy or offer matches that.")
}

test "the keys fit on a small terminal" {
  var desk = Desk.start()
  expect desk.press("").contains("? keys  q quit")
  expect desk.press("\r{up}").contains("? keys  q quit")
  expect desk.press("?").contains("which unravels the chain below")
}

test "? shows every key at 80 columns by 24 rows" {
  var desk = Desk.start()
  screen = desk.press("?")
  for key in "↓ n / Enter f s a r w d x Tab u o P h q".words() {
    expect screen.contains(" {key}  ")
  }

  expect screen.contains("d  Put off its move") and screen.contains("escape close")
}

test "after any keys and clicks, on any screen, what's shown is what's saved" (
  choices: List<u8>,
  columns: u8,
  rows: u8,
  is_empty: Bool,
) {
  run_as_written()  // A save that fails has its own test.
  files = if is_empty { empty_files() } else { Files {} }
  var desk = Desk.start(files, size: (Int(columns), Int(rows)))
  _ = desk.press("")
  for choice in choices {
    events = desk.session.active_events().filter(event => event != :key(:char('q'), :plain))
    desk.session.send_event(events[choice % events.size])
    _ = desk.press("")

    expect saved_records() == desk.app.plan.records()
    expect desk.app.rows.count(row => row.offer is not none) == desk.app.plan.offers.size
    if copy desk.app.row() is some(row) {
      // The dialogs name this applicant, so it has to be the one that the decision is about.
      expect desk.app.applicant == (row.offer?.household else desk.app.plan.proposal(row.home))
    }
  }

  for row in copy desk.app.rows.value {
    if row.offer is none {
      expect desk.app.applicant_in(row) == desk.app.plan.proposal(row.home)
    }
  }
}

test "d puts off a move, and the home beneath and the letter follow" {
  var desk = Desk.start()
  expect desk.press("\r{up}d").contains("Their moving date for B-04 is 15 Mar 2027.")
  screen = desk.press(each("2027-04-01\r", " 2027-04-01 \r"))
  expect inside(screen).contains("""
    └ Offered: Familien Holm · moves 1 Apr 2027 · not sent
      └ B-03 Birkevej 5, 1. tv · 4 rooms · ready 27 Apr 2027
        └ Proposed: Familien Nguyen · could move 1 May 2027
    """)
  expect screen.contains("Put off the move into B-04 until 1 Apr 2027. Its letter is due.")
  expect screen.contains("1 letter due") and desk.app.plan.history.size == 2

  expect desk.app.plan.history[1].event == :put_off(date("2027-03-15"), date("2027-04-01"))
  expect desk.press("h").contains("B-04 · Familien Holm · move put off from 15 Mar 2027 to")
  _ = desk.press("ho")
  expect printed().contains("Your last day in your present home will be 5 Apr 2027.")
}

test "a date that's refused says why, saves nothing and leaves the question open" {
  var desk = Desk.start()
  _ = desk.press("\r{up}d")
  saved = copy Fs.files["offers.json"]
  (typed, why) = each(
    ("2027-03-15", "later than the present moving date"),
    ("2027-03-01", "later than the present moving date"),
    ("2027-03-20", "Leases don't begin on that day"),
    ("2027-06-15", "at most 90 days"),
    ("2027-04-31", "That isn't a date."),
    ("soon", "That isn't a date."),
    ("", "That isn't a date."),
  )
  expect desk.press("{typed}\r").contains(why) and Fs.files["offers.json"] == saved
  expect desk.press("{backspace.repeat(typed.size)}2027-06-01\r").contains("moves 1 Jun 2027")
}

test "an accepted move can be put off twice, and needs one letter" {
  var desk = Desk.start(size: (100, 24))
  screen = desk.press("fyoy/M-02\rayd2027-08-01\rd2027-08-15\r")
  expect screen.contains("Accepted: Poul Erik Juhl · moves 15 Aug 2027 · chain ends · not sent")
  expect screen.contains("1 letter due")

  history = desk.press("h")
  expect history.count("put off") == 2
  expect history.contains("M-02 · Poul Erik Juhl · move put off from 15 Jul 2027 to 1 Aug 2027")
  expect history.contains("M-02 · Poul Erik Juhl · move put off from 1 Aug 2027 to 15 Aug 2027")

  _ = desk.press("hP")
  expect printed().count("DRAFT") == 1
  _ = desk.press("o")
  expect printed_names() == ["Poul Erik Juhl"] and printed().contains("Moving date:  15 Aug 2027")
  expect printed().contains("You have accepted this offer.") and not printed().contains("DRAFT")
}

test "an unanswered offer that's put off gets a new answer date when it's sent again" {
  var desk = Desk.start()
  _ = desk.press("{down}\roy{up}")
  desk.today = date("2027-01-12")
  expect desk.press("d2027-05-01\r").contains("Inger Mortensen · moves 1 May 2027 · not sent")
  _ = desk.press("oy")
  for part in ["made on 7 Jan 2027", "will be 5 May 2027", "answer by 19 Jan 2027"] {
    expect printed().contains(part)
  }

  desk.today = date("2027-01-19")
  expect desk.press("x").contains("No offer has passed its answer date")
  desk.today = date("2027-01-20")
  expect desk.press("x").contains("S-01 to Inger Mortensen · no answer")
}

test "an answer date that has passed no longer counts once the move is put off" {
  var desk = Desk.start()
  _ = desk.press("\roy{up}")
  desk.today = date("2027-01-20")
  expect desk.press("").contains("no answer")
  expect desk.press("d2027-04-01\rx").contains("No offer has passed its answer date")
}

test "an overdue move can be put off to any lease day after today, without notice" {
  var desk = Desk.start()
  _ = desk.press("\r{up}")
  if each(true, false) {
    desk.today = date("2027-03-20")
    before = desk.press("")
    expect before.contains("Overdue: Familien Holm") and before.contains("waits for an overdue")
    expect desk.press("d2027-04-01\r").contains("Offered: Familien Holm · moves 1 Apr 2027")
    expect desk.press("{down}\r").contains("Offered: Familien Nguyen · moves 1 May 2027")
  } else {
    desk.today = date("2027-04-01")
    expect desk.press("d2027-04-01\r").contains("must be later than today")
    expect desk.press("{backspace.repeat(2)}15\r").contains("Holm · moves 15 Apr 2027")
  }
}

test "d does nothing without an offer, and nor does Esc or a date that can't be saved" {
  var desk = Desk.start()
  before = desk.press("")
  expect desk.press("d") == before

  _ = desk.press("\r{up}")
  saved = saved_records()
  expect desk.press("d2027-04-01{escape}").contains("moves 15 Mar 2027") and desk.app.dialog is none
  Fs.free_bytes = 0
  expect desk.press("d2027-04-01\r").contains("Couldn't save")
  expect saved_records() == saved and desk.app.plan.records() == saved
}

test "d names the offer that's in the way, whose own new letter waits for an overdue move" {
  var desk = Desk.start()
  _ = desk.press("\r\roy{up}{up}")
  saved = saved_records()
  desk.today = date("2027-03-20")
  refused = desk.press("d2027-04-01\r")
  expect refused.contains("The offer below, B-03 to Familien Nguyen, is for 15 Apr 2027.")
  expect refused.contains("wouldn't be ready") and saved_records() == saved

  _ = desk.press(escape)
  expect desk.press("{down}d2027-05-01\r").contains("Its letter is held back")
  expect desk.press("{up}d2027-04-01\r").contains("2 letters due")
}

test "a household whose offer ends before its new date is sent gets just a withdrawal" {
  var desk = Desk.start()
  expect desk.press("\roy{up}d2027-04-01\rwWater damage\r").contains("1 letter due")
  _ = desk.press("o")
  expect printed().contains("Canceled moving date:  1 Apr 2027")
}
