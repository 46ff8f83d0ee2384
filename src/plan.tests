import ./samples { date, example, example_applicants, example_homes, example_rules, read_register }

const today = date("2027-01-07")

fn five_moves() -> Plan {
  var plan = Plan.new(example())
  for home in ["B-04", "B-03", "S-02", "M-01", "M-02"] { _ = plan.offer(HomeId(home), today) }
  plan
}

fn Plan.summary(self) -> List<Text> {
  @offers.values()
    .sorted_by(offer => offer.move_in)
    .map(offer => "{offer.home} {offer.household} {offer.move_in}")
}

test "one vacancy sets off five moves, each after the last one's repainting" {
  expect five_moves().summary() == [
    "B-04 101 2027-03-15",
    "B-03 107 2027-04-15",
    "S-02 103 2027-05-15",
    "M-01 104 2027-06-15",
    "M-02 110 2027-07-15",
  ]
}

test "a home can only be offered once it's open, and only once" {
  var plan = Plan.new(example())
  expect plan.offer(HomeId("B-03"), today) fails :not_vacant
  expect plan.offer(HomeId("nowhere"), today) fails :not_vacant
  _ = plan.offer(HomeId("B-04"), today)
  expect plan.offer(HomeId("B-04"), today) fails :already_offered
  expect plan.ready_date(HomeId("B-03")) == date("2027-04-10")
}

test "a household that holds an offer isn't proposed for another home" {
  var plan = Plan.new(example())
  expect plan.proposal(HomeId("B-03")) == HouseholdId("107")
  expect five_moves().proposal(HomeId("B-03")) == HouseholdId("111")

  _ = plan.offer(HomeId("S-01"), today)
  _ = plan.offer(HomeId("S-03"), today)
  expect plan.offers[HomeId("S-03")].household == HouseholdId("107")
  expect plan.proposal(HomeId("B-03")) == HouseholdId("111")
}

test "a home that nobody wants stays open" {
  homes = example_homes.replace("11200", "20000")
  var plan = Plan.new(read_register(example_rules, homes, example_applicants))
  expect plan.offer(HomeId("B-04"), today) fails :nobody_eligible
}

test "a vacancy at the end of the calendar can't be offered" {
  homes = example_homes.replace("2027-03-01", each("9999-12-31", "9999-12-10"))
  var plan = Plan.new(read_register(example_rules, homes, example_applicants))
  expect plan.offer(HomeId("B-04"), today) fails :no_date
}

test "passing over someone records why, and proposes the next for that home only" {
  var plan = Plan.new(example())
  expect plan.pass_over(HomeId("B-04"), "In arrears", today) == HouseholdId("101")
  expect plan.pass_over(HomeId("B-04"), "Abroad", today) == HouseholdId("107")
  expect plan.history.map(entry => entry.event)
    == [:passed_over("In arrears"), :passed_over("Abroad")]
  expect plan.offer(HomeId("B-04"), today).household == HouseholdId("111")
  expect plan.proposal(HomeId("S-03")) == HouseholdId("107")
}

test "only a proposed applicant can be passed over" {
  var plan = five_moves()
  expect plan.pass_over(HomeId("B-04"), "Why", today) fails :already_offered
  expect plan.pass_over(HomeId("B-01"), "Why", today) fails :not_vacant
}

test "a reason can't be blank" { expect Reason.of(each("", " \t", "\u{a0}")) is none }

test "someone who was passed over by mistake gets their place back" {
  var plan = Plan.new(example())
  household = plan.pass_over(HomeId("B-04"), "In arrears", today)
  plan.reinstate(HomeId("B-04"), household, today)
  expect plan.proposal(HomeId("B-04")) == household and plan.history.size == 2
  expect plan.reinstate(HomeId("B-04"), household, today) fails :not_excluded
}

test "a refusal withdraws the offers below it, and leaves those above" {
  var plan = five_moves()
  _ = plan.offer(HomeId("S-01"), today)
  plan.accept(HomeId("M-01"), today)
  plan.refuse(HomeId("S-02"), today)
  expect plan.summary() == ["B-04 101 2027-03-15", "B-03 107 2027-04-15", "S-01 106 2027-04-15"]
  expect plan.history.last_items(3).map(entry => (Text(entry.household), entry.event))
    == [("103", :refused), ("104", :unraveled(HomeId("S-02"))), ("110", :unraveled(HomeId("S-02")))]

  expect plan.proposal(HomeId("S-02")) == HouseholdId("108")
  expect plan.ready_date(HomeId("M-01")) fails :not_vacant
}

test "after a withdrawal, the same households get the same offers again" {
  var plan = five_moves()
  plan.withdraw(HomeId("B-04"), "Water damage", today)
  expect plan.offers.is_empty()

  for home in ["B-04", "B-03", "S-02", "M-01", "M-02"] { _ = plan.offer(HomeId(home), today) }
  expect plan.offers == five_moves().offers
}

test "an offer is accepted once, and can still be refused after that" {
  var plan = five_moves()
  plan.accept(HomeId("M-02"), today)
  expect plan.offers[HomeId("M-02")].is_accepted
  expect plan.accept(HomeId("M-02"), today) fails :already_accepted

  plan.refuse(HomeId("M-02"), today)
  expect plan.accept(HomeId("M-02"), today) fails :no_offer
  expect plan.refuse(HomeId("M-02"), today) fails :no_offer
  expect plan.withdraw(HomeId("M-02"), "Why", today) fails :no_offer
}
