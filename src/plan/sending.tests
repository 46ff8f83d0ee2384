import ../samples { date }

test "an offer is sent once, and has no answer date if it was accepted first" {
  var plan = five_moves()
  plan.accept(HomeId("S-02"), today)
  expect plan.send_offer(HomeId("B-04"), today).mailing == :sent(date("2027-01-14"))
  expect plan.send_offer(HomeId("S-02"), today).mailing == :sent(none)
  expect plan.send_offer(HomeId(each("B-04", "S-02")), date("2027-01-08")) fails :already_sent
  expect plan.send_offer(HomeId("S-01"), today) fails :no_offer
}

test "an overdue offer is held back, and so are all of those beneath it" {
  var plan = five_moves()
  plan.accept(HomeId("B-03"), today)
  home = HomeId(each("B-04", "B-03", "M-02"))
  expect plan.send_offer(home, date("2027-03-16")) fails :held_back
  _ = plan.send_offer(home, date("2027-03-15"))
}
