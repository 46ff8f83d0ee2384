import system { FakeDisk }
import ./screen_tests/desk {
  Desk, backspace, contents, down, empty_files, escape, inside, printed, printed_names,
  saved_records, squeezed, up, write_files,
}
import ./samples { Files, date, example_applicants, example_homes, example_rules }

with Fs, Disk, FileInfo, FileControl = FakeDisk.new()

test "each vacancy starts with a proposal" {
  var desk = Desk.start()
  expect inside(desk.press("")).contains("""
    B-04 Birkevej 12 · 5 rooms · ready 15 Mar 2027
    └ Proposed: Familien Holm · could move 15 Mar 2027
    S-01 Søgade 3, st. · 2 rooms · ready 8 Apr 2027
    └ Proposed: Inger Mortensen · could move 15 Apr 2027
    """)
}

test "Enter nests the applicant, and goes on to the home that opens beneath" {
  var desk = Desk.start()
  screen = desk.press("\r\r")
  expect inside(screen).contains("""
    B-04 Birkevej 12 · 5 rooms · ready 15 Mar 2027
    └ Offered: Familien Holm · moves 15 Mar 2027 · not sent
      └ B-03 Birkevej 5, 1. tv · 4 rooms · ready 10 Apr 2027
        └ Offered: Familien Nguyen · moves 15 Apr 2027 · not sent
          └ S-02 Søgade 3, 2. tv · 3 rooms · ready 4 May 2027
            └ Proposed: Mette og Jonas Krogh · could move 15 May 2027
    """)
  expect screen.contains("Offered B-03 to Familien Nguyen, to move in on 15 Apr 2027.")
}

test "holding Enter stops at the end of the chain" {
  var desk = Desk.start()
  expect desk.press("\r".repeat(9)).contains("Poul Erik Juhl · moves 15 Jul 2027 · chain ends")
  expect desk.app.plan.offers.size == 5
}

test "an offer in one chain changes the proposal in another" {
  var desk = Desk.start()
  expect desk.press("\r{down}\r").count("Proposed: Familien Nguyen") == 2
  expect desk.press("\r{up}{up}{up}").contains("Proposed: Familien Østergaard")
}

test "an offer that's unanswered on its moving date is overdue" {
  var desk = Desk.start()
  _ = desk.press("\r")
  desk.today = date("2027-03-15")
  expect desk.press("").contains("Overdue: Familien Holm")
}

test "a home beneath a missed move has no date until that offer has been made again" {
  var desk = Desk.start()
  _ = desk.press("\r")
  desk.today = date("2027-04-24")
  expect desk.press("").contains("Proposed: Familien Nguyen · waits for an overdue answer")
  expect desk.press(each("\r", "f")).contains("An offer above is overdue.")
  expect desk.app.plan.offers.size == 1

  screen = desk.press("{up}wNo answer in time\r\r")
  expect screen.contains("Proposed: Familien Nguyen · could move 15 Jun 2027")
}

test "a late acceptance warns that it keeps the moving date" {
  var desk = Desk.start()
  _ = desk.press("\r{up}")
  desk.today = date("2027-03-15")
  expect not desk.press("a").contains("has passed")
  desk.today = date("2027-03-16")
  expect desk.press("").contains("This keeps the moving date, which has passed.")
  expect desk.press("y").contains("Proposed: Familien Nguyen · could move 15 Apr 2027")
}

test "the screen says when there's nothing to offer" {
  unwanted = example_homes.replace("11200", "20000").replace("2027-04-01", "9999-12-31")
  var desk = Desk.start(Files { homes: unwanted })
  expect desk.press("\r").contains("No eligible applicant is free")
  expect desk.press("{down}\r").contains("That move would fall after the year 9999.")

  var idle = Desk.start(empty_files())
  expect idle.press("\r").contains("Nothing is vacant.")
}

test "a refusal says what it will unravel, and then proposes a replacement" {
  var desk = Desk.start()
  expect desk.press("\r\r\r\r\ray").contains("Accepted: Poul Erik Juhl")

  question = desk.press("{up}{up}r")
  expect question.contains("Has Mette og Jonas Krogh refused S-02?")
  expect question.contains("M-01 to Freja Lund ")
  expect question.contains("M-02 to Poul Erik Juhl, who had accepted")
  expect desk.press("\rn").contains("Offered: Freja Lund")

  screen = desk.press("ry")
  expect screen.contains("Recorded the refusal, and withdrew 2 offers below. Next is Karim Haddad.")
  expect screen.contains("Proposed: Karim Haddad") and not screen.contains("M-01")
}

test "a withdrawal needs a reason, and the household is still first in line" {
  var desk = Desk.start()
  expect desk.press("\r\r{up}{up}w\r").contains("A reason is required.")
  screen = desk.press("Water damage\r")
  expect screen.contains("Recorded the withdrawal, and withdrew 1 offer below.")
  expect screen.contains("Proposed: Familien Holm")
}

test "the history has every decision, with its date and reason" {
  var desk = Desk.start(size: (100, 24))
  expect desk.press("h").contains("Nothing has been decided yet.")
  _ = desk.press("hsIn arrears\r\r\r{up}{up}ay")
  desk.today = date("2027-01-12")
  screen = desk.press("ry\rwWrong date\rh")
  for line in [
    " 7 Jan 2027 B-04 · Familien Holm · passed over (In arrears)",
    " 7 Jan 2027 B-04 · Familien Nguyen · offered, to move in on 15 Mar 2027",
    " 7 Jan 2027 B-04 · Familien Nguyen · accepted",
    "12 Jan 2027 B-04 · Familien Nguyen · refused",
    "S-02 · Mette og Jonas Krogh · offer withdrawn (the chain broke at B-04)",
    "12 Jan 2027 B-04 · Familien Østergaard · offer withdrawn (Wrong date)",
  ] {
    expect screen.contains(line)
  }
}

test "a decision that can't be saved isn't made, and can be tried again" {
  var desk = Desk.start()
  Fs.free_bytes = 0
  screen = desk.press("\r")
  expect screen.contains("Couldn't save") and screen.contains("Proposed: Familien Holm")
  expect desk.press("sIn arrears\r").contains("Couldn't save") and desk.app.plan.history.is_empty()

  Fs.free_bytes = 1 << 20
  expect desk.press("\r").contains("Passed over Familien Holm.")
}

test "after a refusal, f proposes a whole new chain, and makes it only after y" {
  var desk = Desk.start()
  expect desk.press("fy").contains("Made 5 offers.")

  question = desk.press("{down}ryf")
  expect question.contains("15 Apr 2027  B-03 to Familien Østergaard")
  expect desk.press("n").contains("Proposed: Familien Østergaard")
  expect desk.app.plan.offers.size == 1

  expect desk.press("sAbroad\rf").contains("15 May 2027  B-02 to Karim Haddad")
  expect desk.press("y").contains("Made 3 offers.")
}

test "a long chain is filled ten moves at a time, and stops where nobody is left" {
  var homes = example_homes.lines()[0] + "\nH0,Vej,Nord,1,1,,2027-03-01,"
  var applicants = Text(example_applicants.lines()[0])
  for number in 1..=12 {
    homes += "\nH{number},Vej,Nord,1,1,,,"
    applicants += "\n{number},Name {number},2020-01-01,1,H{number},,,,,,"
  }

  var desk = Desk.start(Files { homes, applicants })
  expect desk.press("f").contains("That leaves H10 open.")
  expect desk.press("y").contains("Proposed: Name 11")
  screen = desk.press("fy")
  expect screen.contains("Made 2 offers.") and screen.contains("No eligible applicant is free")
}

test "n goes round the homes that have no offer" {
  var desk = Desk.start()
  _ = desk.press("\rn")
  expect desk.selected_home() == "S-01"
  _ = desk.press("fyn")
  expect desk.selected_home() == "B-03"
  expect desk.press("fyn").contains("Every vacancy has an offer.")
}

test "/ finds a row by a name or an address, in any case" {
  var desk = Desk.start()
  _ = desk.press("fy/freja\r")
  expect desk.selected_home() == "M-01"
  _ = desk.press("/SØGADE\r")
  expect desk.selected_home() == "S-01"
  expect desk.press("/Nobody\r").contains("No vacancy or offer matches that.")
}

test "the keys fit on a small terminal" {
  var desk = Desk.start()
  expect desk.press("").contains("? keys  q quit")
  expect desk.press("\r{up}").contains("? keys  q quit")
  expect desk.press("?").contains("which unravels the chain below")
}

test "? shows every key at 80 columns by 24 rows" {
  var desk = Desk.start()
  screen = desk.press("?")
  for key in "↓ n / Enter f s a r w d x Tab u o P h q".words() {
    expect screen.contains(" {key}  ")
  }

  expect screen.contains("d  Put off its move") and screen.contains("escape close")
}

test "after any keys and clicks, on any screen, what's shown is what's saved" (
  choices: List<u8>,
  columns: u8,
  rows: u8,
  is_empty: Bool,
) {
  run_as_written()  // A save that fails has its own test.
  files = if is_empty { empty_files() } else { Files {} }
  var desk = Desk.start(files, size: (Int(columns), Int(rows)))
  _ = desk.press("")
  for choice in choices {
    events = desk.session.active_events().filter(event => event != :key(:char('q'), :plain))
    desk.session.send_event(events[choice % events.size])
    _ = desk.press("")

    expect saved_records() == desk.app.plan.records()
    expect desk.app.rows.count(row => row.offer is not none) == desk.app.plan.offers.size
    if copy desk.app.row() is some(row) {
      // The dialogs name this applicant, so it has to be the one that the decision is about.
      expect desk.app.applicant == (row.offer?.household else desk.app.plan.proposal(row.home))
    }
  }

  for row in copy desk.app.rows.value {
    if row.offer is none {
      expect desk.app.applicant_in(row) == desk.app.plan.proposal(row.home)
    }
  }
}
