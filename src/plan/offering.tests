import ../samples { Files, date, example, example_homes, example_rules }

test "one vacancy sets off five moves, each after the last one's repainting" {
  expect five_moves().summary() == [
    "B-04 101 2027-03-15",
    "B-03 107 2027-04-15",
    "S-02 103 2027-05-15",
    "M-01 104 2027-06-15",
    "M-02 110 2027-07-15",
  ]
}

test "a home can only be offered once it's open, and only once" {
  var plan = Plan.new(example())
  expect plan.offer(HomeId("B-03"), today) fails :not_vacant
  expect plan.offer(HomeId("nowhere"), today) fails :not_vacant
  _ = plan.offer(HomeId("B-04"), today)
  expect plan.offer(HomeId("B-04"), today) fails :already_offered
  expect plan.ready_date(HomeId("B-03")) == date("2027-04-10")
}

test "a home that nobody wants stays open" {
  homes = example_homes.replace("11200", "20000")
  var plan = Plan.new(Files { homes }.register())
  expect plan.offer(HomeId("B-04"), today) fails :nobody_eligible
}

test "a vacancy at the end of the calendar can't be offered" {
  homes = example_homes.replace("2027-03-01", each("9999-12-31", "9999-12-10"))
  var plan = Plan.new(Files { homes }.register())
  expect plan.offer(HomeId("B-04"), today) fails :no_date
}

test "a tenant isn't offered a move that they couldn't finish before the calendar ends" {
  rules = example_rules.replace("moving days: 5", "moving days: 17")
  homes = example_homes.replace("2027-03-01", "9999-12-01")
  var plan = Plan.new(Files { rules, homes }.register())
  expect plan.offer(HomeId("B-04"), today) fails :no_date
}

test "a home isn't offered while its tenant has let their moving date pass without an answer" {
  var plan = Plan.new(example())
  expect plan.offer(HomeId("B-04"), today).move_in == date("2027-03-15")

  // The notice would allow 15 May, but if they left today, B-03 wouldn't be ready until 20 May.
  expect plan.offer(HomeId("B-03"), date("2027-04-24")) fails :beneath_overdue
}

test "no home is offered beneath an overdue offer, from the day after its moving date" {
  var plan = Plan.new(example())
  _ = plan.offer(HomeId("B-04"), today)
  _ = plan.offer(HomeId("B-03"), date("2027-03-15"))
  plan.accept(HomeId("B-03"), date("2027-03-15"))

  late = date("2027-03-16")
  expect plan.offer(HomeId("S-02"), late) fails :beneath_overdue
  _ = plan.offer(HomeId("S-01"), late)

  plan.accept(HomeId("B-04"), late)
  expect plan.offer(HomeId("S-02"), late).move_in == date("2027-05-15")
}
