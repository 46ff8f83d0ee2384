// Making offers, and recording what becomes of them.
import system { FakeDisk }
import ../samples { date, one_long_chain }
import ./desk { Desk, down, inside, up }

with Fs, Disk, FileInfo, FileControl = FakeDisk.new()

test "Enter nests the applicant, and goes on to the home that opens beneath" {
  var desk = Desk.start()
  screen = desk.press("\r\r")
  expect inside(screen).contains("""
    B-04 Birkevej 12 · 5 rooms · ready 15 Mar 2027
    └ Offered: Familien Holm · moves 15 Mar 2027 · not sent
      └ B-03 Birkevej 5, 1. tv · 4 rooms · ready 10 Apr 2027
        └ Offered: Familien Nguyen · moves 15 Apr 2027 · not sent
          └ S-02 Søgade 3, 2. tv · 3 rooms · ready 4 May 2027
            └ Proposed: Mette og Jonas Krogh · could move 15 May 2027
    """)
  expect screen.contains("Offered B-03 to Familien Nguyen, to move in on 15 Apr 2027.")
}

test "holding Enter stops at the end of the chain" {
  var desk = Desk.start()
  expect desk.press("\r".repeat(9)).contains("Poul Erik Juhl · moves 15 Jul 2027 · chain ends")
  expect desk.app.plan.offers.size == 5
}

test "an offer in one chain changes the proposal in another" {
  var desk = Desk.start()
  expect desk.press("\r{down}\r").count("Proposed: Familien Nguyen") == 2
  expect desk.press("\r{up}{up}{up}").contains("Proposed: Familien Østergaard")
}

test "after a refusal, f previews a whole new chain, and makes it only after y" {
  var desk = Desk.start()
  expect desk.press("fy").contains("Made 5 offers.")

  question = desk.press("{down}ryf")
  expect question.contains("15 Apr 2027  B-03 to Familien Østergaard")
  expect desk.press("n").contains("Proposed: Familien Østergaard")
  expect desk.app.plan.offers.size == 1

  expect desk.press("sAbroad\rf").contains("15 May 2027  B-02 to Karim Haddad")
  expect desk.press("y").contains("Made 3 offers.")
}

test "a long chain is filled ten moves at a time, and stops where nobody is left" {
  var desk = Desk.start(one_long_chain(tenants: 12))
  expect desk.press("f").contains("That leaves H10 open.")
  expect desk.press("y").contains("Proposed: Name 11")
  screen = desk.press("fy")
  expect screen.contains("Made 2 offers.") and screen.contains("No eligible applicant is free")
}

test "a refusal says what it will unravel, and then proposes a replacement" {
  var desk = Desk.start()
  expect desk.press("\r\r\r\r\ray").contains("Accepted: Poul Erik Juhl")

  question = desk.press("{up}{up}r")
  expect question.contains("Has Mette og Jonas Krogh refused S-02?")
  expect question.contains("M-01 to Freja Lund ")
  expect question.contains("M-02 to Poul Erik Juhl, who had accepted")
  expect desk.press("\rn").contains("Offered: Freja Lund")

  screen = desk.press("ry")
  expect screen.contains("Recorded the refusal, and withdrew 2 offers below. Next is Karim Haddad.")
  expect screen.contains("Proposed: Karim Haddad") and not screen.contains("M-01")
}

test "a withdrawal needs a reason, and the household is still first in line" {
  var desk = Desk.start()
  expect desk.press("\r\r{up}{up}w\r").contains("A reason is required.")
  screen = desk.press("Water damage\r")
  expect screen.contains("Recorded the withdrawal, and withdrew 1 offer below.")
  expect screen.contains("Proposed: Familien Holm")
}

test "an offer that's unanswered on its moving date is marked overdue" {
  var desk = Desk.start()
  _ = desk.press("\r")
  desk.today = date("2027-03-15")
  expect desk.press("").contains("Overdue: Familien Holm")
}

test "a home beneath an overdue offer has no date until that offer has been made again" {
  var desk = Desk.start()
  _ = desk.press("\r")
  desk.today = date("2027-04-24")
  expect desk.press("").contains("Proposed: Familien Nguyen · waits for an overdue answer")
  expect desk.press(each("\r", "f")).contains("An offer above is overdue.")
  expect desk.app.plan.offers.size == 1

  screen = desk.press("{up}wNo answer in time\r\r")
  expect screen.contains("Proposed: Familien Nguyen · could move 15 Jun 2027")
}

test "a late acceptance warns that it keeps the moving date" {
  var desk = Desk.start()
  _ = desk.press("\r{up}")
  desk.today = date("2027-03-15")
  expect not desk.press("a").contains("has passed")
  desk.today = date("2027-03-16")
  expect desk.press("").contains("This keeps the moving date, which has passed.")
  expect desk.press("y").contains("Proposed: Familien Nguyen · could move 15 Apr 2027")
}

test "the history has every decision, with its date and reason" {
  var desk = Desk.start(size: (100, 24))
  expect desk.press("h").contains("Nothing has been decided yet.")
  _ = desk.press("hsIn arrears\r\r\r{up}{up}ay")
  desk.today = date("2027-01-12")
  screen = desk.press("ry\rwWrong date\rh")
  for line in [
    " 7 Jan 2027 B-04 · Familien Holm · passed over (In arrears)",
    " 7 Jan 2027 B-04 · Familien Nguyen · offered, to move in on 15 Mar 2027",
    " 7 Jan 2027 B-04 · Familien Nguyen · accepted",
    "12 Jan 2027 B-04 · Familien Nguyen · refused",
    "S-02 · Mette og Jonas Krogh · offer withdrawn (the chain broke at B-04)",
    "12 Jan 2027 B-04 · Familien Østergaard · offer withdrawn (Wrong date)",
  ] {
    expect screen.contains(line)
  }
}

test "a decision that can't be saved isn't made, and can be tried again" {
  var desk = Desk.start()
  Fs.free_bytes = 0
  screen = desk.press("\r")
  expect screen.contains("Couldn't save") and screen.contains("Proposed: Familien Holm")
  expect desk.press("sIn arrears\r").contains("Couldn't save") and desk.app.plan.history.is_empty()

  Fs.free_bytes = 1 << 20
  expect desk.press("\r").contains("Passed over Familien Holm.")
}

test "only an acceptance below the top of a chain warns that it can still be withdrawn" {
  warning = "The offer will still be withdrawn if one above it falls through."
  var desk = Desk.start(size: (100, 40))
  at_top = desk.press("fya")
  expect at_top.contains("accepted B-04?") and not at_top.contains(warning)
  below = desk.press("n{down}a")
  expect below.contains("accepted B-03?") and below.contains(warning)
}
