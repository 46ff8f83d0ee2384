import ./plan { Plan }
import ./register { HomeId }
import ./samples { Files, date, example, example_applicants, example_homes, example_rules }

fn letters_for(take register: Register, homes: [Str]) -> Text {
  var plan = Plan.new(register)
  offers = homes.map(home => plan.offer(HomeId(home), date("2027-01-07")))
  pages(plan.register.value, offers)
}

test "a letter further down a chain has both dates, and says that it's conditional" {
  printed = letters_for(example(), ["B-04", "B-03"]).split('\x0c').list().map(page => Text(page))
  expect printed.size == 2 and not printed[0].contains("depends")
  expect printed[1] == """
    Familien Nguyen (applicant 107)
    Søgade 3, 2. tv

    DRAFT OFFER OF A HOME, made on 7 Jan 2027

      Home:         Birkevej 5, 1. tv, Birkeparken (B-03)
      Rooms:        4
      Rent:         8,900 kr a month
      Moving date:  15 Apr 2027

    Your last day in your present home will be 19 Apr 2027.

    This offer depends on the present tenant's own move. If that falls
    through, we will withdraw the offer, and you will keep your seniority.

    Please tell us whether you accept.

    """
}

test "an applicant from outside has no home to leave, and a name can't control the printer" {
  applicants = example_applicants + "1,\"A\r\nB\x0c\x1b\",1950-01-01,1,,urgent,,,,,\n"
  printed = letters_for(Files { applicants }.register(), ["B-04"])
  expect printed.starts_with("A B\u{fffd}\u{fffd} (applicant 1)\n\n")
  expect not printed.contains("present home")
}

test "a letter only says that an offer is accepted once it has been" {
  var plan = Plan.new(example())
  _ = plan.offer(HomeId("B-04"), date("2027-01-07"))
  plan.accept(HomeId("B-04"), date("2027-01-08"))
  printed = pages(plan.register.value, plan.offers.values())
  expect printed.ends_with("You have accepted this offer.\n") and not printed.contains("Please")
}

// Returns the letter of an offer of B-04 that's sent on 7 Jan, with this line in rules.txt.
fn sent_letter(rule: Str) -> Text {
  rules = example_rules.replace("answer days: 7", rule)
  var plan = Plan.new(Files { rules }.register())
  _ = plan.offer(HomeId("B-04"), date("2027-01-07"))
  sent = plan.send_offer(HomeId("B-04"), date("2027-01-07"))
  pages(plan.register.value, [sent])
}

test "a letter that has been sent is no draft, and has a date to answer by if there's a rule" {
  expect not sent_letter(each("", "answer days: 7")).contains("DRAFT")
  expect sent_letter("answer days: 7")
    .ends_with("\nPlease answer by 14 Jan 2027, and tell us whether you accept.\n")
  expect sent_letter("").ends_with("\nPlease tell us whether you accept.\n")
}

// Returns the letter to Familien Nguyen after B-04 was withdrawn, and then the files were edited.
fn withdrawal_after(homes: Str, applicants: Str) -> Text {
  today = date("2027-01-07")
  var plan = Plan.new(example())
  for home in ["B-04", "B-03"] { _ = plan.offer(HomeId(home), today) }
  plan.accept(HomeId("B-03"), today)
  plan.withdraw(HomeId("B-04"), "Water damage", today)
  restored = Plan.restore(Files { homes, applicants }.register(), plan.records(), today)
  pages(restored.register.value, [], restored.withdrawals)
}

test "a withdrawal letter has the home, the date and why, and no typed reason or other name" {
  expect withdrawal_after(example_homes, example_applicants) == """
    Familien Nguyen (applicant 107)
    Søgade 3, 2. tv

    WITHDRAWAL OF OUR OFFER of 7 Jan 2027

      Home:                  Birkevej 5, 1. tv, Birkeparken (B-03)
      Canceled moving date:  15 Apr 2027

    This offer has ended, because a move that it depended on fell through.

    You keep your seniority, and this doesn't affect any later offer.

    """
}

test "a withdrawal letter follows a correction, and never goes to a newcomer" {
  corrected = example_applicants.replace("Nguyen,2014-03-27,5,S-02", "Ng\x1b,2014-03-27,5,B-01")
  expect withdrawal_after(example_homes, corrected)
    .starts_with("Familien Ng\u{fffd} (applicant 107)\nBirkevej 1, st. tv\n")

  replaced = example_applicants.replace("Nguyen,2014-03-27,5,S-02", "Berg,2027-01-05,5,B-01")
  printed = withdrawal_after(example_homes, each(replaced, example_applicants.lines()[0]))
  expect printed.starts_with("Familien Nguyen (applicant 107)\nSøgade 3, 2. tv\n")
  expect not printed.contains("seniority")
}

test "a withdrawal letter is still written when its homes have left homes.csv" {
  printed = withdrawal_after(example_homes.lines()[0], example_applicants.lines()[0])
  expect printed.starts_with("Familien Nguyen (applicant 107)\n\n") and printed.contains("  B-03\n")
}
