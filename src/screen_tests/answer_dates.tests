// The date to answer by, and closing the offers that have had no answer.
import system { FakeDisk }
import ../samples { Files, date, example_applicants, example_rules }
import ./desk { Desk, escape, inside, saved_records, up }

with Fs, Disk, FileInfo, FileControl = FakeDisk.new()

test "the outline says which offers aren't sent, and when each answer is due" {
  var desk = Desk.start()
  expect desk.press("fy").count("not sent") == 5
  expect inside(desk.press("oy").replace("┃", " ")).contains("""
    B-04 Birkevej 12 · 5 rooms · ready 15 Mar 2027
    └ Offered: Familien Holm · moves 15 Mar 2027 · answer by 14 Jan 2027
      └ B-03 Birkevej 5, 1. tv · 4 rooms · ready 10 Apr 2027
        └ Offered: Familien Nguyen · moves 15 Apr 2027 · answer by 14 Jan 2027
          └ S-02 Søgade 3, 2. tv · 3 rooms · ready 4 May 2027
            └ Offered: Mette og Jonas Krogh · moves 15 May 2027
              answer by 14 Jan 2027
    """)

  desk.today = date("2027-01-14")
  expect desk.press("").count("answer by 14 Jan 2027") == 5

  desk.today = date("2027-01-15")
  screen = desk.press("")
  expect screen.count("no answer") == 5 and not screen.contains("answer by")
  expect desk.press("ay").count("no answer") == 4
}

test "an answer date can be read in full at 80 columns, however long the name is" {
  applicants =
    example_applicants.replace(each("Freja Lund", "Poul Erik Juhl"), "Ø".repeat(each(1..70)))
  var desk = Desk.start(Files { applicants })
  expect desk.press("fyoy").count("answer by 14 Jan 2027") == 5
}

test "without the rule, a sent offer has no date to miss" {
  rules = example_rules.replace("answer days: 7", "")
  var desk = Desk.start(Files { rules })
  _ = desk.press("\roy")
  desk.today = date(each("2027-01-07", "2029-01-07"))
  expect inside(desk.press("")).contains("Familien Holm · moves 15 Mar 2027\n")
  expect desk.press("x").contains("No offer has passed its answer date")
}

test "an offer with no answer can still be accepted, refused or withdrawn" {
  var desk = Desk.start()
  _ = desk.press("\roy{up}")
  desk.today = date("2027-01-15")
  (keys, due) = each(("ay", "0 letters due"), ("ry", "0 letters due"), ("wOops\r", "1 letter due"))
  screen = desk.press(keys)
  expect screen.contains(due) and not screen.contains("no answer")
}

test "x ends the silent offers of all chains as one decision, or none of them" {
  var desk = Desk.start()
  _ = desk.press("fy/S-01\r\r\roy")
  saved = saved_records()
  desk.today = date("2027-01-15")
  question = desk.press("x")
  expect question.count("· no answer  ") == 2 and question.count("· withdrawn") == 5
  expect desk.press(escape).contains("Offered: Inger Mortensen")

  Fs.free_bytes = 0
  expect desk.press("xy").contains("Couldn't save") and desk.app.plan.records() == saved
  Fs.free_bytes = 1 << 20
  expect desk.press("y").contains("Closed 2 offers for no answer, and withdrew 5 offers below.")
  expect desk.selected_home() == "B-04" and saved_records().offers.is_empty()
}

test "x ends no offer that it didn't list, or whose date has no longer passed" {
  var desk = Desk.start()
  _ = desk.press("\roy")
  desk.today = date("2027-01-08")
  _ = desk.press("/S-01\r\roy")
  desk.today = date("2027-01-15")
  expect not desk.press("x").contains("S-01 to")

  desk.today = date("2027-01-16")
  expect desk.press("y").contains("S-01 to Inger Mortensen · no answer")
  desk.today = date("2027-01-14")
  expect desk.press("y").contains("No offer has passed its answer date")
  expect desk.app.plan.offers.size == 2
}
