import ../samples {
  Files, date, example, example_applicants, example_homes, example_rules, finished_move,
  without_applicant,
}

test "a new applicant with more seniority doesn't take an offer that has been made" {
  (restored, added) = five_moves()
    .after_edits(Files { applicants: example_applicants + "1,Old,1950-01-01,1,,urgent,,,,,\n" })
  expect restored.offers == five_moves().offers and added.is_empty()
}

test "a change to the moving days applies to new offers, and not to letters that have been sent" {
  var plan = Plan.new(example())
  made = plan.offer(HomeId("B-04"), today)
  expect made.move_in == date("2027-03-15") and made.frees?.vacant_from == date("2027-03-20")

  rules = example_rules.replace("moving days: 5", "moving days: 30")
  plan = Plan.restore(Files { rules }.register(), plan.records(), today)
  expect plan.offers.values() == [made]

  next = plan.offer(HomeId("B-03"), today)
  expect next.move_in == date("2027-04-15") and next.frees?.vacant_from == date("2027-05-15")
}

test "a home that will be ready too late loses its offer, and those below" {
  homes = example_homes.replace("7600,no,,", "7600,no,,26")
  (restored, added) = five_moves().after_edits(Files { homes })
  expect restored.summary() == ["B-04 101 2027-03-15", "B-03 107 2027-04-15"]
  expect added == [
    ("S-02", :withdrawn("The home won't be ready by the moving date")),
    ("M-01", :withdrawn("The home is no longer becoming vacant")),
    ("M-02", :withdrawn("The home is no longer becoming vacant")),
  ]

  expect restored.proposal(HomeId("S-02")) == HouseholdId("103")
  expect five_moves().after_edits(Files { homes: homes.replace(",26", ",25") }).1.is_empty()
}

test "an offer is withdrawn if its household has left the list or moved elsewhere" {
  var plan = five_moves()
  plan.accept(HomeId("M-02"), today)
  expect plan.after_edits(Files { applicants: without_applicant("110") }).1
    == [("M-02", :withdrawn("The household is no longer on the list"))]
  expect plan.after_edits(Files { applicants: example_applicants.replace(",M-02,", ",B-01,") }).1[0]
    == ("M-01", :withdrawn("The household's present home has changed"))
}

test "a saved file that was edited can't give a household two offers" {
  var saved = five_moves().records()
  saved.offers.push(Offer { ..saved.offers[0], home: HomeId("S-01"), move_in: date("2027-05-01") })
  expect Plan.restore(example(), saved, today).offers == five_moves().offers
}

test "a saved file that was edited can't empty a home before its tenant moves" {
  var saved = five_moves().records()
  saved.offers[0].frees = Vacancy { home: HomeId("B-03"), vacant_from: saved.offers[0].move_in }
  restored = Plan.restore(example(), saved, today)
  expect restored.offers.is_empty()
  expect restored.history[saved.history.size].event
    == :withdrawn("The saved dates are out of order")
}

test "a refusal goes by the row as it was at the refusal, and an offer as it was at the offer" {
  renamed = example_applicants.replace("Erik", "E.")
  redated = renamed.replace("2025-04-04", "2025-04-05")
  var plan = five_moves().after_edits(Files { applicants: renamed }).0
  expect plan.after_edits(Files { applicants: redated }).0.offers.size == 4

  plan.refuse(HomeId("M-02"), today)
  expect plan.after_edits(Files { applicants: redated }).0.proposal(HomeId("M-02"))
    == HouseholdId("105")
}

test "an edit withdraws the top offer that it ends, and those beneath it fall through" {
  homes = example_homes.replace("7600,no,,", "7600,no,,26")
  expect five_sent().after_edits(Files { homes }).0.owed()
    == ["103 withdrawn", "104 fell_through", "110 fell_through"]
  expect five_sent().after_edits(Files { applicants: without_applicant("104") }).0.owed()
    == ["104 withdrawn", "110 fell_through"]
  expect five_moves().after_edits(Files { homes }).0.owed().is_empty()
}

test "a finished move leaves the rest of its chain standing" {
  var plan = five_moves()
  plan.withdraw(HomeId("B-04"), "Start again", today)
  _ = plan.pass_over(HomeId("B-04"), "In arrears", today)
  for home in ["B-04", "S-02"] { _ = plan.offer(HomeId(home), today) }
  plan.accept(HomeId("B-04"), today)

  moved = finished_move("S-02")
  files = each(Files { ..moved, applicants: without_applicant("107") }, moved)
  (restored, added) = plan.after_edits(files, date("2027-03-15"))
  expect added == [("B-04", :moved_in)] and restored.exclusions.is_empty()
  expect restored.summary() == ["S-02 103 2027-04-15"]
}

test "a finished move leaves the refusals and pass-overs for other homes" {
  var plan = five_moves()
  plan.refuse(HomeId("M-02"), today)
  _ = plan.pass_over(HomeId("S-01"), "Abroad", today)

  (restored, added) = plan.after_edits(finished_move("B-03"))
  expect added == [("B-04", :moved_in)]
  expect restored.exclusions.size == 2 and restored.exclusions == plan.exclusions
}

test "a finished move needs no letter, and hasn't fallen through if the old home isn't listed" {
  expect five_sent().after_edits(finished_move("B-03")).0.owed().is_empty()
  expect five_sent().after_edits(finished_move("B-03", lists_old_home: false)).0.owed()
    == ["107 withdrawn", "103 fell_through", "104 fell_through", "110 fell_through"]
}

// The history's new lines for this home, after five moves in which just its offer was accepted.
fn events_for(home: Str, files: Files, on: Str) -> List<Event> {
  var plan = five_moves()
  plan.accept(HomeId(home), today)
  plan.after_edits(files, date(on)).1
    .filter_map(((id, event)) => if id == home { event } else { none })
}

test "a household that leaves the list without accepting hasn't moved in" {
  homes = finished_move("B-03", lists_old_home: false).homes
  expect five_moves()
      .after_edits(Files { homes, applicants: without_applicant("101") }, date("2027-03-15")).1[0]
    == ("B-04", :withdrawn("The household is no longer on the list"))
  expect events_for("B-04", Files { homes, applicants: without_applicant("101") }, "2027-03-15")
    == [:moved_in]
}

test "a household that leaves the list hasn't moved into a home that another still lives in" {
  // The delay withdraws the offer to 101, who therefore stays in B-03.
  homes = example_homes.replace("2027-03-01", "2027-09-01")
  expect events_for("B-03", Files { homes, applicants: without_applicant("107") }, "2027-04-15")
    == [:withdrawn("The household is no longer on the list")]
}

test "a household that leaves the list before its moving date hasn't moved in" {
  // Nobody on the list lives in B-03 any more, but 101 never left it.
  applicants = without_applicant("107").replace(example_applicants.lines()[1], "")
  expect events_for("B-03", Files { applicants }, each("2027-01-07", "2027-04-14"))
    == [:withdrawn("The household is no longer on the list")]
}

test "an offer whose id is reused ends as it would if the row had been removed" {
  homes = finished_move("B-03", lists_old_home: false).homes
  replaced = without_applicant("101") + "\n101,Familien Berg,2027-01-05,6,,,4,,,,"
  on = each("2027-03-14", "2027-03-15")
  expect events_for("B-04", Files { homes, applicants: replaced }, on)
    == events_for("B-04", Files { homes, applicants: without_applicant("101") }, on)

  // A row that lives in the home is a sign of the move under that id, and rules it out under
  // another.
  living_there = replaced.replace("6,,,4", "6,B-04,,4")
  expect events_for("B-04", Files { homes, applicants: living_there }, on)
    == events_for("B-04", Files { homes, applicants: replaced }, on)
  expect events_for("B-04", Files { homes, applicants: living_there.replace("101,", "201,") }, on)
    == [:withdrawn("The household is no longer on the list")]
}

test "a row that shows a move under a new name and since is a new household in every other way" {
  var plan = Plan.new(example())
  made = plan.offer(HomeId("B-04"), today)
  plan.accept(HomeId("B-04"), today)

  // This `since` is from before the offer, so it would be no new application for the same
  // household.
  homes = finished_move("B-03").homes
  applicants = without_applicant("101") + "\n101,Familien Berg,2020-01-01,1,B-04,urgent,,,,,"
  (restored, added) = plan.after_edits(Files { homes, applicants }, date("2027-03-15"))
  expect added == [("B-04", :moved_in)] and restored.history.last()?.identity == made.identity
  expect restored.withdrawals.is_empty() and restored.proposal(HomeId("B-03")) == HouseholdId("101")
}

// Has the finished move of 110, who lives nowhere, into M-02. It was offered on 7 Jan.
fn after_move(since_at_offer: Str, row_now: Str) -> Plan {
  applicants = example_applicants.replace("2025-04-04", since_at_offer)
  vacant = example_homes.replace("3300,no,", "3300,no,2027-01-01")
  var plan =
    Plan.new(Files { homes: vacant, applicants: applicants.replace(",M-02,", ",,") }.register())
  _ = plan.offer(HomeId("M-02"), today)
  plan.accept(HomeId("M-02"), date("2027-01-20"))

  others = without_applicant("110").replace(",M-02,", ",,")
  (moved, added) = plan.after_edits(Files { applicants: others }, date("2027-02-01"))
  expect added == [("M-02", :moved_in)]
  moved.after_edits(Files { applicants: "{others}\n110,{row_now},1,,,,,,," }, date("2027-02-02")).0
}

test "a household that left the list by moving can't come back on the same application" {
  id = HouseholdId("110")
  expect after_move("2025-04-04", "Poul Erik Juhl,2025-04-04").moved.has(id)
  expect after_move("2025-04-04", "Poul E. Juhl,2025-04-04").moved.has(id)
  expect after_move("2025-04-04", "Poul Erik Juhl,2027-01-07").moved.has(id)
  expect not after_move("2025-04-04", "Poul Erik Juhl,2027-01-08").moved.has(id)
  expect not after_move("2025-04-04", "Familien Berg,2027-01-05").moved.has(id)
}

test "a move uses up an application that was dated after its offer" {
  expect after_move("2072-04-04", "Poul Erik Juhl,2072-04-04").moved.has(HouseholdId("110"))
  expect after_move("2072-04-04", "Poul Erik Juhl,2027-02-02").moved.is_empty()
}
