import ../samples { example }

test "a household that holds an offer isn't proposed for another home" {
  var plan = Plan.new(example())
  expect plan.proposal(HomeId("B-03")) == HouseholdId("107")
  expect five_moves().proposal(HomeId("B-03")) == HouseholdId("111")

  _ = plan.offer(HomeId("S-01"), today)
  _ = plan.offer(HomeId("S-03"), today)
  expect plan.offers[HomeId("S-03")].household == HouseholdId("107")
  expect plan.proposal(HomeId("B-03")) == HouseholdId("111")
}

test "passing over someone records why, and proposes the next for that home only" {
  var plan = Plan.new(example())
  expect plan.pass_over(HomeId("B-04"), "In arrears", today) == HouseholdId("101")
  expect plan.pass_over(HomeId("B-04"), "Abroad", today) == HouseholdId("107")
  expect plan.history.map(entry => entry.event)
    == [:passed_over("In arrears"), :passed_over("Abroad")]
  expect plan.offer(HomeId("B-04"), today).household == HouseholdId("111")
  expect plan.proposal(HomeId("S-03")) == HouseholdId("107")
}

test "only a proposed applicant can be passed over" {
  var plan = five_moves()
  expect plan.pass_over(HomeId("B-04"), "Why", today) fails :already_offered
  expect plan.pass_over(HomeId("B-01"), "Why", today) fails :not_vacant
}

test "someone who was passed over by mistake gets their place back" {
  var plan = Plan.new(example())
  household = plan.pass_over(HomeId("B-04"), "In arrears", today)
  plan.reinstate(HomeId("B-04"), household, today)
  expect plan.proposal(HomeId("B-04")) == household and plan.history.size == 2
  expect plan.reinstate(HomeId("B-04"), household, today) fails :not_excluded
}

test "a reason can't be blank" { expect Reason.of(each("", " \t", "\u{a0}")) is none }

test "a new reason needs a character that can be seen, in any script" {
  unseen = each(
    " ",
    "\u{200b}",
    "\u{2060}",
    "\u{feff}",
    "\u{ad}",
    "\u{3164}",
    "\u{2800}",
    "\u{301}",
    "\x07",
  )
  expect VisibleReason.of("{unseen}\u{200d}{unseen}") is none
  expect VisibleReason.of("{unseen}{each("x", "ø", "?", "7", "税", "ع", "🔥")}") is not none
}
