import ./plan { Plan }
import ./register { HomeId }
import ./samples { Files, date, example, example_applicants }

const today = date("2027-01-07")

fn lines(plan: Plan) -> List<Text> {
  plan.history.map(entry => describe(plan.register.value, entry))
}

// Has a line for each kind of decision, and leaves an offer standing.
fn busy_plan() -> Plan {
  var plan = Plan.new(example())
  (top, below) = (HomeId("B-04"), HomeId("B-03"))
  plan.reinstate(top, plan.pass_over(top, "Oops", today), today)
  for home in [top, below] { _ = plan.offer(home, today) }
  plan.accept(below, today)
  plan.refuse(top, today)
  _ = plan.offer(top, today)
  plan.withdraw(top, "Wrong date", today)
  _ = plan.offer(HomeId("S-01"), today)
  plan
}

test "no line changes its name when any row is removed, or its id is reused" {
  plan = busy_plan()
  row = example_applicants.lines()[each(1..example_applicants.lines().size)]
  newcomer = "{row.cut(',').0},Familien Berg,2027-01-05,6,,,4,,,,"
  applicants = example_applicants.replace(row, each("", newcomer))

  restored = Plan.restore(Files { applicants }.register(), plan.records(), today)
  expect lines(restored)[..plan.history.size] == lines(plan)
  expect lines(restored).all(line => not line.contains("Berg") and not line.contains("applicant"))
}
