// Printing offers, and writing and recording the post.
import system { FakeDisk }
import ../register { HomeId }
import ../samples { Files, date }
import ./desk { Desk, down, empty_files, escape, printed, printed_names, saved_records, up }

with Fs, Disk, FileInfo, FileControl = FakeDisk.new()

test "p prints the selected chain's offers, and P prints every chain's" {
  var desk = Desk.start()
  expect desk.press("p").contains("There are no offers to print.")
  expect desk.press("\r\r{down}\r{up}{up}p").contains("Wrote 2 letters to letters.txt.")
  expect printed_names() == ["Familien Holm", "Familien Nguyen"]

  expect desk.press("{up}ryP").contains("Wrote 2 letters")
  expect printed_names() == ["Familien Holm", "Inger Mortensen"]

  Fs.free_bytes = 0
  expect desk.press("P").contains("Couldn't write the letters")
}

test "P doesn't leave the letter of an offer that has been withdrawn" {
  var desk = Desk.start()
  _ = desk.press("\rP")
  expect printed_names() == ["Familien Holm"]

  screen = desk.press("{up}wWater damage\rP")
  expect printed().is_empty()
  expect screen.contains("There are no offers to print. letters.txt is now empty.")
}

test "p and P replace the file with just the offers that stand, even if nothing is vacant" {
  var desk = Desk.start(each(Files {}, empty_files()))
  _ = desk.press(each("", "\r", "\r{down}", "fyry", "fy{down}ry"))
  Fs.files["letters.txt"] = copy "An old letter".bytes

  key = each("p", "P")
  _ = desk.press(key)
  is_elsewhere = key == "p" and desk.app.row()?.home == HomeId("S-01")
  expect printed().count("Moving date:") == if is_elsewhere { 0 } else { desk.app.plan.offers.size }
  expect not printed().contains("An old letter")
}

test "p and P print drafts until the offers are sent, and record nothing" {
  var desk = Desk.start()
  _ = desk.press("fy/S-02\ray")
  key = each("p", "P")
  expect desk.press(key).contains("5 letters due")
  expect printed().count("DRAFT") == 5 and not printed().contains("answer by")

  _ = desk.press("oy")
  posted = printed()
  desk.today = date("2027-01-20")
  _ = desk.press(key)
  expect printed() == posted
}

test "o writes the letters that are due, and only y records them as sent" {
  var desk = Desk.start()
  expect desk.press("fy").contains("5 letters due")
  saved = saved_records()
  expect desk.press("o").contains("Offer of M-02 to Poul Erik Juhl · answer by 14 Jan 2027")
  expect printed_names().size == 5 and printed_names()[0] == "Familien Holm"
  expect printed().count("Please answer by 14 Jan 2027") == 5 and not printed().contains("DRAFT")
  expect desk.press(escape).contains("5 letters due") and saved_records() == saved

  screen = desk.press("oy")
  expect screen.contains("Recorded 5 letters as sent.") and screen.contains("0 letters due")
  expect desk.press("h").count("offer sent, to answer by") == 5
  expect desk.press("ho").contains("No letters are due. letters.txt is now empty.")
  expect printed().is_empty()
}

test "after midnight, y writes the letters afresh and asks again" {
  var desk = Desk.start()
  _ = desk.press("\ro")
  saved = saved_records()
  desk.today = date("2027-01-08")
  expect desk.press("y").contains("The day has changed") and saved_records() == saved
  expect printed().contains("Please answer by 15 Jan 2027")

  _ = desk.press("y")
  expect saved_records().offers[0].mailing == :sent(date("2027-01-15"))
}

test "letters stay due if they can't be saved as sent, or written afresh" {
  var desk = Desk.start()
  _ = desk.press("\ro")
  Fs.free_bytes = 0
  expect desk.press("y").contains("Couldn't save")

  desk.today = date("2027-01-08")
  screen = desk.press("y")
  expect screen.contains("Couldn't write the letters") and screen.contains("1 letter due")
  expect desk.app.dialog is none and desk.app.plan.history.size == 1
}

test "an offer that's unanswered after its moving date is held back, with those beneath it" {
  var desk = Desk.start()
  _ = desk.press("\r\r")
  desk.today = date("2027-03-10")
  _ = desk.press("o")
  [holm, nguyen] = printed().split('\x0c').map(page => Text(page)) else panic("two are due")
  expect holm.contains("answer by 15 Mar 2027") and nguyen.contains("answer by 17 Mar 2027")

  _ = desk.press(escape)
  desk.today = date("2027-03-16")
  screen = desk.press("o")
  expect screen.contains("2 offers are held back") and screen.contains("0 letters due")
  expect printed().is_empty()

  expect desk.press("/B-04\ray").contains("2 letters due")
  _ = desk.press("o")
  expect printed().contains("You have accepted this offer.\n\x0cFamilien Nguyen")
  expect printed().count("answer by") == 1 and printed().contains("answer by 23 Mar 2027")
}

test "an overdue offer that was sent holds back those beneath it, and no other chain's" {
  var desk = Desk.start()
  _ = desk.press("\roy\r/S-01\r\r")
  desk.today = date("2027-03-16")
  expect desk.press("o").contains("1 offer is held back")
  expect printed_names() == ["Inger Mortensen"]
}

test "a letter that midnight has held back is taken out of the file" {
  var desk = Desk.start()
  _ = desk.press("\r")
  desk.today = date("2027-03-15")
  _ = desk.press("o")
  desk.today = date("2027-03-16")
  expect desk.press("y").contains("1 offer is held back") and printed().is_empty()
  expect desk.app.dialog is none and desk.app.plan.history.size == 1
}

test "when a chain breaks, the withdrawals are posted before the new offer" {
  var desk = Desk.start()
  expect desk.press("fyoy/S-02\ray/B-03\rry").contains("3 letters due")
  expect desk.press("\ro").contains("Withdrawal of S-02 to Mette og Jonas Krogh")
  expect printed_names()
    == ["Mette og Jonas Krogh", "Freja Lund", "Poul Erik Juhl", "Familien Østergaard"]
  first = Text(printed().cut('\x0c').0)
  expect ["Søgade 3, 2. tv", "15 May 2027", "keep your seniority"].all(part => first.contains(part))
  expect not printed().contains("Nguyen")

  expect desk.press("y").contains("0 letters due")
  expect desk.press("h").count("withdrawal letter sent") == 3
}

test "of offers that were never sent, only an accepted one needs a withdrawal letter" {
  var desk = Desk.start()
  expect desk.press("fy/S-02\ray/B-04\rwWater damage\r").contains("1 letter due")
  _ = desk.press("o")
  expect printed_names() == ["Mette og Jonas Krogh"] and not printed().contains("Water damage")

  _ = desk.press(escape)
  expect desk.press("fyP").contains("6 letters due") and not printed().contains("WITHDRAWAL")
  _ = desk.press("o")
  expect printed_names()[..2] == ["Mette og Jonas Krogh", "Familien Holm"]
  expect printed().count("OFFER OF A HOME") == 5
}

test "withdrawals are counted and posted when nothing is vacant" {
  var desk = Desk.start()
  _ = desk.press("\roy")
  desk.restart(empty_files())
  screen = desk.press("y")
  expect screen.contains("Nothing is vacant.") and screen.contains("1 letter due")
  expect desk.press("oy").contains("0 letters due") and printed_names() == ["Familien Holm"]
  expect printed().contains("We have withdrawn this offer.")
}
