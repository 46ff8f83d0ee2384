import ../samples { Files, without_applicant }

test "a refusal withdraws the offers below it, and leaves those above" {
  var plan = five_moves()
  _ = plan.offer(HomeId("S-01"), today)
  plan.accept(HomeId("M-01"), today)
  plan.refuse(HomeId("S-02"), today)
  expect plan.summary() == ["B-04 101 2027-03-15", "B-03 107 2027-04-15", "S-01 106 2027-04-15"]
  expect plan.history.last_items(3).map(entry => (Text(entry.household), entry.event))
    == [("103", :refused), ("104", :unraveled(HomeId("S-02"))), ("110", :unraveled(HomeId("S-02")))]

  expect plan.proposal(HomeId("S-02")) == HouseholdId("108")
  expect plan.ready_date(HomeId("M-01")) fails :not_vacant
}

test "after a withdrawal, the same households get the same offers again" {
  var plan = five_moves()
  plan.withdraw(HomeId("B-04"), "Water damage", today)
  expect plan.offers.is_empty()

  for home in ["B-04", "B-03", "S-02", "M-01", "M-02"] { _ = plan.offer(HomeId(home), today) }
  expect plan.offers == five_moves().offers
}

test "a refusal needs no letter, but each offer beneath it does" {
  var plan = five_sent()
  plan.refuse(HomeId("S-02"), today)
  expect plan.owed() == ["104 fell_through", "110 fell_through"]

  plan.withdraw(HomeId("B-03"), "Water damage", today)
  expect plan.owed() == ["104 fell_through", "110 fell_through", "107 withdrawn"]
  expect plan.after_edits(Files { applicants: without_applicant("104") }).0.withdrawals
    == plan.withdrawals
}

test "only those who knew of an offer are owed a letter, even if it's made again" {
  var plan = five_moves()
  plan.accept(HomeId("S-02"), today)
  _ = plan.send_offer(HomeId("M-02"), today)
  for _ in 0..2 {
    plan.withdraw(HomeId("B-04"), "Water damage", today)
    for home in ["B-04", "B-03", "S-02", "M-01", "M-02"] { _ = plan.offer(HomeId(home), today) }
    expect plan.owed() == ["103 fell_through", "110 fell_through"]
  }
}
