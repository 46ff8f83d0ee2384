// The queue, and passing over and putting back its applicants.
import system { FakeDisk }
import ../samples { Files, date, example_homes }
import ./desk { Desk, down, escape, saved_records, squeezed, up }

with Fs, Disk, FileInfo, FileControl = FakeDisk.new()

test "the queue shows why each applicant ranks where they do, and who isn't free" {
  var desk = Desk.start(size: (100, 30))
  screen = squeezed(desk.press("\r{down}\r\r{up}{up}{up}sAbroad\r"))
  expect screen.contains("Queue for B-03 · Birkeparken · 8,900 kr")
  expect screen.contains("1 Familien Nguyen (107) children 27 Mar 2014 has the offer for S-03")
  expect screen.contains("2 Familien Østergaard (111) children 22 Jan 2015 passed over: Abroad")
  expect screen.contains("3 Amina og Yusuf Demir (102) children 1 Sep 2016 proposed")
}

test "Enter in the queue doesn't offer the home to anyone" {
  var desk = Desk.start()
  _ = desk.press("\t{down}\ru")
  expect desk.app.plan.history.is_empty()
  expect desk.press("\t\r").contains("Offered: Familien Holm")
}

test "nobody is passed over without a reason" {
  var desk = Desk.start()
  expect desk.press("s").contains("Pass over Familien Holm?")
  expect desk.press("  \r").contains("A reason is required.")
  expect desk.press(escape).contains("Proposed: Familien Holm") and desk.app.plan.history.is_empty()

  screen = desk.press("s quarrel with a neighbor \r")
  expect screen.contains("Passed over Familien Holm. Next is Familien Nguyen.")
  expect desk.app.plan.history[0].event == :passed_over("quarrel with a neighbor")
  expect desk.press("s\r").contains("A reason is required.")
}

test "a zero-width space is no reason to pass someone over, or to withdraw their offer" {
  var desk = Desk.start()
  _ = desk.press(each("s", "\r{up}w"))
  saved = saved_records()
  expect desk.press("\u{200b}\r").contains("A reason is required.")
  expect saved_records() == saved and desk.app.plan.records() == saved
}

test "an applicant can be passed over for a home whose date isn't known" {
  homes = example_homes.replace("2027-03-01", "9999-12-31")
  var desk = Desk.start(Files { homes })
  expect desk.press("{down}").contains("Proposed: Familien Holm")
  expect desk.press("sIn arrears\r").contains("Passed over Familien Holm.")
}

test "u puts back someone who was passed over, or who refused" {
  var desk = Desk.start()
  expect desk.press(each("sOops\r", "\r{up}ry")).contains("Proposed: Familien Nguyen")
  expect desk.press("\t{up}u").contains("Proposed: Familien Holm")
}

test "putting someone back doesn't take away the offer that has been made since" {
  var desk = Desk.start(size: (100, 24))
  screen = desk.press("sOops\r\r{up}\t{up}u")
  expect screen.contains(
    "Put Familien Holm back in the queue. The offer that has been made stands."
  )
  expect screen.contains("Offered: Familien Nguyen")
  expect desk.press("h").contains("B-04 · Familien Holm · put back in the queue")
}

test "the queue has the home's terms and each applicant's priority, and Esc leaves it" {
  var desk = Desk.start(size: (100, 40))
  screen = squeezed(desk.press(down))
  expect screen.contains("Queue for S-01 · Søhusene · 5,900 kr · step-free")
  for line in [
    "1 Inger Mortensen (106) same estate 2 Nov 1998",
    "2 Karim Haddad (108) tenant 11 Jun 2019",
    "3 Bodil og Svend Friis (113) 5 Dec 2003",
    "4 Sofie Aagaard (109) 30 Oct 2009",
  ] {
    expect screen.contains(line)
  }

  expect desk.press("\t").contains("tab outline")
  _ = desk.press(escape)
  expect desk.press("\r").contains("Offered S-01 to Inger Mortensen")
}

test "once everyone has been passed over, the queue still lists them, and no key decides" {
  var desk = Desk.start(size: (100, 40))
  screen = desk.press("sAbroad\r".repeat(3))
  expect screen.contains("Passed over Familien Østergaard. Nobody else is free.")
  expect screen.contains("No eligible applicant is free")
  for applicant in ["Familien Holm (101)", "Familien Nguyen (107)", "Familien Østergaard (111)"] {
    expect screen.contains(applicant)
  }

  for key in ["\r", "f", "s"] { expect desk.press(key) == screen }
  expect saved_records().history.size == 3
}

test "a queue says when nobody is eligible" {
  var desk = Desk.start(Files { homes: example_homes.replace("11200", "20000") }, size: (100, 40))
  expect desk.press("").contains("No applicant is eligible for this home.")
}

test "finding an applicant's id selects their offer, which the queue marks" {
  var desk = Desk.start(size: (100, 40))
  screen = squeezed(desk.press("fy/104\r"))
  expect desk.selected_home() == "M-01"
  expect screen.contains("Freja Lund (104) same estate 9 Aug 2021 has this offer")
}

test "someone can be passed over beneath an overdue offer, though nobody can be offered the home" {
  var desk = Desk.start(size: (100, 40))
  _ = desk.press("\r")
  desk.today = date("2027-03-16")
  screen = desk.press("sAbroad\r")
  expect screen.contains("Passed over Familien Nguyen.")
  expect screen.contains("Proposed: Familien Østergaard · waits for an overdue answer")
  expect desk.press("\r").contains("An offer above is overdue.")
    and saved_records().offers.size == 1
}
