// Putting off a move with `d`.
import system { FakeDisk }
import ../samples { date }
import ./desk { Desk, backspace, down, escape, inside, printed, printed_names, saved_records, up }

with Fs, Disk, FileInfo, FileControl = FakeDisk.new()

test "d puts off a move, and the home beneath and the letter follow" {
  var desk = Desk.start()
  expect desk.press("\r{up}d").contains("Their moving date for B-04 is 15 Mar 2027.")
  screen = desk.press(each("2027-04-01\r", " 2027-04-01 \r"))
  expect inside(screen).contains("""
    └ Offered: Familien Holm · moves 1 Apr 2027 · not sent
      └ B-03 Birkevej 5, 1. tv · 4 rooms · ready 27 Apr 2027
        └ Proposed: Familien Nguyen · could move 1 May 2027
    """)
  expect screen.contains("Put off the move into B-04 until 1 Apr 2027. Its letter is due.")
  expect screen.contains("1 letter due") and desk.app.plan.history.size == 2

  expect desk.app.plan.history[1].event == :put_off(date("2027-03-15"), date("2027-04-01"))
  expect desk.press("h").contains("B-04 · Familien Holm · move put off from 15 Mar 2027 to")
  _ = desk.press("ho")
  expect printed().contains("Your last day in your present home will be 5 Apr 2027.")
}

test "a date that's refused says why, saves nothing and leaves the question open" {
  var desk = Desk.start()
  _ = desk.press("\r{up}d")
  saved = copy Fs.files["offers.json"]
  (typed, why) = each(
    ("2027-03-15", "later than the present moving date"),
    ("2027-03-01", "later than the present moving date"),
    ("2027-03-20", "Leases don't begin on that day"),
    ("2027-06-15", "at most 90 days"),
    ("2027-04-31", "That isn't a date."),
    ("soon", "That isn't a date."),
    ("", "That isn't a date."),
  )
  expect desk.press("{typed}\r").contains(why) and Fs.files["offers.json"] == saved
  expect desk.press("{backspace.repeat(typed.size)}2027-06-01\r").contains("moves 1 Jun 2027")
}

test "an accepted move can be put off twice, and needs one letter" {
  var desk = Desk.start(size: (100, 24))
  screen = desk.press("fyoy/M-02\rayd2027-08-01\rd2027-08-15\r")
  expect screen.contains("Accepted: Poul Erik Juhl · moves 15 Aug 2027 · chain ends · not sent")
  expect screen.contains("1 letter due")

  history = desk.press("h")
  expect history.count("put off") == 2
  expect history.contains("M-02 · Poul Erik Juhl · move put off from 15 Jul 2027 to 1 Aug 2027")
  expect history.contains("M-02 · Poul Erik Juhl · move put off from 1 Aug 2027 to 15 Aug 2027")

  _ = desk.press("hP")
  expect printed().count("DRAFT") == 1
  _ = desk.press("o")
  expect printed_names() == ["Poul Erik Juhl"] and printed().contains("Moving date:  15 Aug 2027")
  expect printed().contains("You have accepted this offer.") and not printed().contains("DRAFT")
}

test "an unanswered offer that's put off gets a new answer date when it's sent again" {
  var desk = Desk.start()
  _ = desk.press("{down}\roy{up}")
  desk.today = date("2027-01-12")
  expect desk.press("d2027-05-01\r").contains("Inger Mortensen · moves 1 May 2027 · not sent")
  _ = desk.press("oy")
  for part in ["made on 7 Jan 2027", "will be 5 May 2027", "answer by 19 Jan 2027"] {
    expect printed().contains(part)
  }

  desk.today = date("2027-01-19")
  expect desk.press("x").contains("No offer has passed its answer date")
  desk.today = date("2027-01-20")
  expect desk.press("x").contains("S-01 to Inger Mortensen · no answer")
}

test "an answer date that has passed no longer counts once the move is put off" {
  var desk = Desk.start()
  _ = desk.press("\roy{up}")
  desk.today = date("2027-01-20")
  expect desk.press("").contains("no answer")
  expect desk.press("d2027-04-01\rx").contains("No offer has passed its answer date")
}

test "an overdue move can be put off to any lease day after today, without notice" {
  var desk = Desk.start()
  _ = desk.press("\r{up}")
  if each(true, false) {
    desk.today = date("2027-03-20")
    before = desk.press("")
    expect before.contains("Overdue: Familien Holm") and before.contains("waits for an overdue")
    expect desk.press("d2027-04-01\r").contains("Offered: Familien Holm · moves 1 Apr 2027")
    expect desk.press("{down}\r").contains("Offered: Familien Nguyen · moves 1 May 2027")
  } else {
    desk.today = date("2027-04-01")
    expect desk.press("d2027-04-01\r").contains("must be later than today")
    expect desk.press("{backspace.repeat(2)}15\r").contains("Holm · moves 15 Apr 2027")
  }
}

test "d does nothing without an offer, and nor does Esc or a date that can't be saved" {
  var desk = Desk.start()
  before = desk.press("")
  expect desk.press("d") == before

  _ = desk.press("\r{up}")
  saved = saved_records()
  expect desk.press("d2027-04-01{escape}").contains("moves 15 Mar 2027") and desk.app.dialog is none
  Fs.free_bytes = 0
  expect desk.press("d2027-04-01\r").contains("Couldn't save")
  expect saved_records() == saved and desk.app.plan.records() == saved
}

test "d names the offer that's in the way, whose own new letter waits for an overdue move" {
  var desk = Desk.start()
  _ = desk.press("\r\roy{up}{up}")
  saved = saved_records()
  desk.today = date("2027-03-20")
  refused = desk.press("d2027-04-01\r")
  expect refused.contains("The offer below, B-03 to Familien Nguyen, is for 15 Apr 2027.")
  expect refused.contains("wouldn't be ready") and saved_records() == saved

  _ = desk.press(escape)
  expect desk.press("{down}d2027-05-01\r").contains("Its letter is held back")
  expect desk.press("{up}d2027-04-01\r").contains("2 letters due")
}

test "a household whose offer ends before its new date is sent gets just a withdrawal" {
  var desk = Desk.start()
  expect desk.press("\roy{up}d2027-04-01\rwWater damage\r").contains("1 letter due")
  _ = desk.press("o")
  expect printed().contains("Canceled moving date:  1 Apr 2027")
}
