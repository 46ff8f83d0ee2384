import ./samples {
  Files, date, example, example_applicants, example_homes, example_rules, finished_move,
  without_applicant,
}

const today = date("2027-01-07")

fn five_moves() -> Plan {
  var plan = Plan.new(example())
  for home in ["B-04", "B-03", "S-02", "M-01", "M-02"] { _ = plan.offer(HomeId(home), today) }
  plan
}

fn Plan.summary(self) -> List<Text> {
  @offers.values()
    .sorted_by(offer => offer.move_in)
    .map(offer => "{offer.home} {offer.household} {offer.move_in}")
}

test "a refusal withdraws the offers below it, and leaves those above" {
  var plan = five_moves()
  _ = plan.offer(HomeId("S-01"), today)
  plan.accept(HomeId("M-01"), today)
  plan.refuse(HomeId("S-02"), today)
  expect plan.summary() == ["B-04 101 2027-03-15", "B-03 107 2027-04-15", "S-01 106 2027-04-15"]
  expect plan.history.last_items(3).map(entry => (Text(entry.household), entry.event))
    == [("103", :refused), ("104", :unraveled(HomeId("S-02"))), ("110", :unraveled(HomeId("S-02")))]

  expect plan.proposal(HomeId("S-02")) == HouseholdId("108")
  expect plan.ready_date(HomeId("M-01")) fails :not_vacant
}

test "after a withdrawal, the same households get the same offers again" {
  var plan = five_moves()
  plan.withdraw(HomeId("B-04"), "Water damage", today)
  expect plan.offers.is_empty()

  for home in ["B-04", "B-03", "S-02", "M-01", "M-02"] { _ = plan.offer(HomeId(home), today) }
  expect plan.offers == five_moves().offers
}

// Restores the plan's records after an edit to each file, and lists what that adds to the history.
fn Plan.after_edits(self, files: Files, on: Date = today) -> (Plan, List<(Text, Event)>) {
  restored = Plan.restore(files.register(), @records(), on)
  added = restored.history[@history.size..].map(entry => (Text(entry.home), entry.event))
  (restored, added)
}

test "an offer is sent once, and has no answer date if it was accepted first" {
  var plan = five_moves()
  plan.accept(HomeId("S-02"), today)
  expect plan.send_offer(HomeId("B-04"), today).mailing == :sent(date("2027-01-14"))
  expect plan.send_offer(HomeId("S-02"), today).mailing == :sent(none)
  expect plan.send_offer(HomeId(each("B-04", "S-02")), date("2027-01-08")) fails :already_sent
  expect plan.send_offer(HomeId("S-01"), today) fails :no_offer
}

test "an overdue offer is held back, and so are all of those beneath it" {
  var plan = five_moves()
  plan.accept(HomeId("B-03"), today)
  home = HomeId(each("B-04", "B-03", "M-02"))
  expect plan.send_offer(home, date("2027-03-16")) fails :held_back
  _ = plan.send_offer(home, date("2027-03-15"))
}

fn five_sent() -> Plan {
  var plan = five_moves()
  for home in plan.offers.keys() { _ = plan.send_offer(home, today) }
  plan
}

fn Plan.owed(self) -> List<Text> {
  @withdrawals.map(letter => "{letter.offer.household} {letter.ground}")
}

test "a refusal needs no letter, but each offer beneath it does" {
  var plan = five_sent()
  plan.refuse(HomeId("S-02"), today)
  expect plan.owed() == ["104 fell_through", "110 fell_through"]

  plan.withdraw(HomeId("B-03"), "Water damage", today)
  expect plan.owed() == ["104 fell_through", "110 fell_through", "107 withdrawn"]
  expect plan.after_edits(Files { applicants: without_applicant("104") }).0.withdrawals
    == plan.withdrawals
}

test "only those who knew of an offer are owed a letter, even if it's made again" {
  var plan = five_moves()
  plan.accept(HomeId("S-02"), today)
  _ = plan.send_offer(HomeId("M-02"), today)
  for _ in 0..2 {
    plan.withdraw(HomeId("B-04"), "Water damage", today)
    for home in ["B-04", "B-03", "S-02", "M-01", "M-02"] { _ = plan.offer(HomeId(home), today) }
    expect plan.owed() == ["103 fell_through", "110 fell_through"]
  }
}

// Has B-04 offered to Familien Holm, who move on 15 Mar under the example's rules.
fn one_move(rules: Str = example_rules, homes: Str = example_homes) -> Plan {
  var plan = Plan.new(Files { rules, homes }.register())
  _ = plan.offer(HomeId("B-04"), today)
  plan
}

test "with no lease days, a move can be put off by 1 to 90 days, and then again" {
  var plan = one_move(example_rules.replace("move in on: 1, 15", ""))
  home = HomeId("B-04")
  expect plan.put_off(home, date("2027-03-15"), today) fails :not_later
  expect plan.put_off(home, date("2027-06-14"), today) fails :too_much_later
  for later in ["2027-06-13", "2027-06-14", "2027-09-12"] { plan.put_off(home, date(later), today) }
  expect plan.summary() == ["B-04 101 2027-09-12"]
  expect plan.put_off(HomeId("B-03"), date("2027-11-01"), today) fails :no_offer
}

test "a move can only be put off while the tenant's home is ready in time for its offer" {
  var plan = one_move()
  _ = plan.offer(HomeId("B-03"), today)
  any_day = example_rules.replace("move in on: 1, 15", "")
  plan = Plan.restore(Files { rules: any_day }.register(), plan.records(), today)

  // B-03 takes 5 days to leave, and 21 to repaint.
  expect plan.put_off(HomeId("B-04"), date("2027-03-21"), today) fails :blocks_next_move
  plan.put_off(HomeId("B-04"), date("2027-03-20"), today)
  expect plan.summary() == ["B-04 101 2027-03-20", "B-03 107 2027-04-15"]
}

test "a whole chain can be put off from the bottom up, even if its first move is overdue" {
  var plan = five_sent()
  on = each(today, date("2027-03-20"))
  for month, home in reverse ["B-04", "B-03", "S-02", "M-01", "M-02"] {
    if home != "B-04" {
      expect plan.put_off(HomeId("B-04"), date("2027-04-01"), on) fails :blocks_next_move
    }

    plan.put_off(HomeId(home), date("2027-0{4 + month}-01"), on)
  }

  (restored, added) = plan.after_edits(Files {}, on)
  expect restored.offers == plan.offers and plan.offers.size == 5 and added.is_empty()
}

test "a move that's put off gets the present moving days, unless its last day was later" {
  (days_then, vacant_from) =
    each((1, "2027-04-06"), (22, "2027-04-06"), (23, "2027-04-07"), (30, "2027-04-14"))
  saved = one_move(example_rules.replace("moving days: 5", "moving days: {days_then}")).records()
  var plan = Plan.restore(example(), saved, today)
  plan.put_off(HomeId("B-04"), date("2027-04-01"), today)
  expect plan.offers[HomeId("B-04")].frees?.vacant_from == date(vacant_from)
}

test "a move isn't put off so far that it couldn't be finished before the calendar ends" {
  rules = example_rules.replace("moving days: 5", "moving days: 17")
  var plan = one_move(rules, example_homes.replace("2027-03-01", "9999-11-01"))
  expect plan.put_off(HomeId("B-04"), date("9999-12-15"), today) fails :no_date
  plan.put_off(HomeId("B-04"), date("9999-12-01"), today)
}

test "putting off a move doesn't change whether its household is owed a withdrawal letter" {
  was_sent = each(false, true)
  var plan = if was_sent { five_sent() } else { five_moves() }
  for later in ["2027-08-01", "2027-08-15"][..each(1, 2)] {
    plan.put_off(HomeId("M-02"), date(later), today)
  }

  match each("withdrawal", "refusal above", "no answer above", "edit") {
    "withdrawal" => plan.withdraw(HomeId("M-02"), "Water damage", today)
    "refusal above" => plan.refuse(HomeId("M-01"), today)
    "no answer above" => {
      if not was_sent { _ = plan.send_offer(HomeId("M-01"), today) }
      plan.close(HomeId("M-01"), date("2027-01-15"))
    }
    else => plan = plan.after_edits(Files { applicants: without_applicant("110") }).0
  }

  expect plan.owed().count(letter => letter.starts_with("110 ")) == if was_sent { 1 } else { 0 }
}
