import ./history
import ./plan { Plan }
import ./register { HomeId }
import ./samples { date, example }

// Returns the lines that a start on this day adds.
fn lapsing_on(plan: Plan, day: Str) -> List<Text> {
  lapse(plan.records(), date(day)).history[plan.history.size..]
    .map(entry => history.describe(example(), entry))
}

test "a refusal's age counts from the refusal, in days, even over 29 February" {
  var plan = Plan.new(example())
  _ = plan.offer(HomeId("B-04"), date("2027-01-07"))
  plan.refuse(HomeId("B-04"), date("2027-03-01"))
  expect lapsing_on(plan, "2028-02-29").is_empty()
  expect lapsing_on(plan, "2028-03-01") == ["B-04 · Familien Holm · refusal lapsed"]
}

test "a pass-over that was undone and made again counts from the second time" {
  var plan = Plan.new(example())
  (home, first) = (HomeId("B-04"), date("2027-01-07"))
  plan.reinstate(home, plan.pass_over(home, "Abroad", first), first)
  _ = plan.pass_over(home, "Abroad", date("2027-02-01"))
  expect lapsing_on(plan, each("2020-01-01", "2028-02-01")).is_empty()
  expect lapsing_on(plan, "2028-02-02") == ["B-04 · Familien Holm · pass-over lapsed"]
}
