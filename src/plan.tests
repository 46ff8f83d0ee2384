// The tests of the plan's parts share these helpers.
import ./samples { Files, date, example }

const today = date("2027-01-07")

fn five_moves() -> Plan {
  var plan = Plan.new(example())
  for home in ["B-04", "B-03", "S-02", "M-01", "M-02"] { _ = plan.offer(HomeId(home), today) }
  plan
}

fn Plan.summary(self) -> List<Text> {
  @offers.values()
    .sorted_by(offer => offer.move_in)
    .map(offer => "{offer.home} {offer.household} {offer.move_in}")
}

// Restores the plan's records after an edit to each file, and lists what that adds to the history.
fn Plan.after_edits(self, files: Files, on: Date = today) -> (Plan, List<(Text, Event)>) {
  restored = Plan.restore(files.register(), @records(), on)
  added = restored.history[@history.size..].map(entry => (Text(entry.home), entry.event))
  (restored, added)
}

fn five_sent() -> Plan {
  var plan = five_moves()
  for home in plan.offers.keys() { _ = plan.send_offer(home, today) }
  plan
}

fn Plan.owed(self) -> List<Text> {
  @withdrawals.map(letter => "{letter.offer.household} {letter.ground}")
}

test "an offer is accepted once, and can still be refused after that" {
  var plan = five_moves()
  plan.accept(HomeId("M-02"), today)
  expect plan.offers[HomeId("M-02")].is_accepted
  expect plan.accept(HomeId("M-02"), today) fails :already_accepted

  plan.refuse(HomeId("M-02"), today)
  expect plan.accept(HomeId("M-02"), today) fails :no_offer
  expect plan.refuse(HomeId("M-02"), today) fails :no_offer
  expect plan.withdraw(HomeId("M-02"), "Why", today) fails :no_offer
}
