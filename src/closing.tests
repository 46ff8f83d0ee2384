import ./history
import ./lapsing
import ./register { HouseholdId }
import ./samples { date, example }

// Has both of the example's chains, sent on 7 Jan.
fn two_chains() -> Plan {
  var plan = Plan.new(example())
  for home in ["B-04", "B-03", "S-02", "M-01", "M-02", "S-01"] {
    _ = plan.offer(HomeId(home), date("2027-01-07"))
    _ = plan.send_offer(HomeId(home), date("2027-01-07"))
  }

  plan
}

test "nothing is closed until the date in its letter has passed" {
  var plan = two_chains()
  today = date(each("2020-01-01", "2027-01-14"))
  close_unanswered(edit plan, today)
  expect plan.close(HomeId("B-04"), today) fails :not_late
  expect plan.records() == two_chains().records()
}

test "only the top silent offer of each chain is closed, whatever lies between" {
  var plan = two_chains()
  for home in ["B-04", "S-02"] { plan.accept(HomeId(home), date("2027-01-08")) }
  close_unanswered(edit plan, date("2027-01-15"))
  expect plan.offers.keys() == [HomeId("B-04")]
  expect plan.exclusions.map(excluded => "{excluded.home} {excluded.household} {excluded.cause}")
    == ["B-03 107 no_answer", "S-01 106 no_answer"]
  expect plan.withdrawals.map(letter => "{letter.offer.household} {letter.ground}") == [
    "107 no_answer", "103 fell_through", "104 fell_through", "110 fell_through", "106 no_answer",
  ]
  expect plan.proposal(HomeId("S-03")) == HouseholdId("107")
}

test "no answer lapses as a refusal does, counted from the day that it was closed" {
  var plan = two_chains()
  plan.close(HomeId("S-01"), date("2027-02-01"))
  expect lapsing.lapse(plan.records(), date("2028-02-01")) == plan.records()

  lapsed = lapsing.lapse(plan.records(), date("2028-02-02"))
  expect lapsed.exclusions.is_empty()
  expect lapsed.history.last_items(2).map(entry => history.describe(example(), entry))
    == ["S-01 · Inger Mortensen · no answer", "S-01 · Inger Mortensen · no answer lapsed"]
}
