// What a start asks and reports.
import system { FakeDisk }
import ../rules
import ../samples { Files, date, example_applicants, example_rules, without_applicant }
import ./desk { Desk, down, saved_records, up }

with Fs, Disk, FileInfo, FileControl = FakeDisk.new()

test "until y is pressed, no key or click records what an edit to the files has ended" (
  choices: List<u8>,
) {
  run_as_written()  // A save that fails has its own test.
  var desk = Desk.start()
  _ = desk.press("fy")
  saved = saved_records()

  applicants = example_applicants.replace("107,", "117,")
  desk.restart(Files { applicants })
  expect desk.press("").contains("B-03 · Familien Nguyen · offer withdrawn")
  for choice in choices {
    events = desk.session.active_events().filter(event => event is not :key(:char('q' | 'y'), _))
    desk.session.send_event(events[choice % events.size])
    expect desk.press("").contains("The files have changed")
  }

  expect saved_records() == saved
  expect not desk.press("y").contains("The files have changed")
  expect saved_records().offers.size == 1
}

test "a priority that has lost any one character is refused, reported or read the same" {
  line = "priority: group children, from 5 rooms"
  at = each(0..line.size)
  mistyped = example_rules + line[..at] + line[at + 1..]
  read = rules.parse(mistyped) catch _ { return }

  var desk = Desk.start(Files { rules: mistyped })
  expect desk.press("").contains("Nobody is in the group")
    != (read == rules.parse(example_rules + line))
}

test "each empty group is named once, when the outline opens after an edit has been confirmed" {
  var desk = Desk.start()
  _ = desk.press("fy")

  mistyped = example_rules + "priority: group childern\npriority: group Childern, from 2 rooms"
  applicants = example_applicants.replace(
    "110,Poul Erik Juhl,2025-04-04,1,,urgent",
    "114,Else Juhl,2025-04-04,1,,",
  )
  desk.restart(Files { rules: mistyped, applicants })
  expect not desk.press("").contains("Nobody is in")
  expect desk.press("y")
    .contains("Nobody is in the groups urgent, childern, which rules.txt gives priority.")
  expect not desk.press(down).contains("Nobody is in")
}

test "a start lists what has lapsed first, and then what an edit has ended" {
  var desk = Desk.start(size: (100, 40))
  expect desk.press("sIn arrears\r\r{up}ry\r").contains("Offered B-04 to Familien Østergaard")

  desk.today = date("2028-01-08")
  desk.restart(Files { applicants: without_applicant("111") })
  question = desk.press("")
  expect question.contains("2 refusals or pass-overs are more than a year old, and listed first.")
  listed = question.lines().filter(line => line.contains("8 Jan 2028 B-04 · "))
  expect listed.size == 3
  expect listed[0].contains("Familien Holm · pass-over lapsed")
  expect listed[1].contains("Familien Nguyen · refusal lapsed")
  expect listed[2].contains("Familien Østergaard · offer withdrawn")

  screen = desk.press("y")
  expect screen.contains("Proposed: Familien Holm · could move 1 Feb 2028")
  expect screen.contains("0 letters due")
}
