import ./samples {
  Files, date, example, example_applicants, example_homes, example_rules, finished_move,
  without_applicant,
}

const today = date("2027-01-07")

fn five_moves() -> Plan {
  var plan = Plan.new(example())
  for home in ["B-04", "B-03", "S-02", "M-01", "M-02"] { _ = plan.offer(HomeId(home), today) }
  plan
}

fn Plan.summary(self) -> List<Text> {
  @offers.values()
    .sorted_by(offer => offer.move_in)
    .map(offer => "{offer.home} {offer.household} {offer.move_in}")
}

test "one vacancy sets off five moves, each after the last one's repainting" {
  expect five_moves().summary() == [
    "B-04 101 2027-03-15",
    "B-03 107 2027-04-15",
    "S-02 103 2027-05-15",
    "M-01 104 2027-06-15",
    "M-02 110 2027-07-15",
  ]
}

test "a home can only be offered once it's open, and only once" {
  var plan = Plan.new(example())
  expect plan.offer(HomeId("B-03"), today) fails :not_vacant
  expect plan.offer(HomeId("nowhere"), today) fails :not_vacant
  _ = plan.offer(HomeId("B-04"), today)
  expect plan.offer(HomeId("B-04"), today) fails :already_offered
  expect plan.ready_date(HomeId("B-03")) == date("2027-04-10")
}

test "a household that holds an offer isn't proposed for another home" {
  var plan = Plan.new(example())
  expect plan.proposal(HomeId("B-03")) == HouseholdId("107")
  expect five_moves().proposal(HomeId("B-03")) == HouseholdId("111")

  _ = plan.offer(HomeId("S-01"), today)
  _ = plan.offer(HomeId("S-03"), today)
  expect plan.offers[HomeId("S-03")].household == HouseholdId("107")
  expect plan.proposal(HomeId("B-03")) == HouseholdId("111")
}

test "a home that nobody wants stays open" {
  homes = example_homes.replace("11200", "20000")
  var plan = Plan.new(Files { homes }.register())
  expect plan.offer(HomeId("B-04"), today) fails :nobody_eligible
}

test "a vacancy at the end of the calendar can't be offered" {
  homes = example_homes.replace("2027-03-01", each("9999-12-31", "9999-12-10"))
  var plan = Plan.new(Files { homes }.register())
  expect plan.offer(HomeId("B-04"), today) fails :no_date
}

test "a tenant isn't offered a move that they couldn't finish before the calendar ends" {
  rules = example_rules.replace("moving days: 5", "moving days: 17")
  homes = example_homes.replace("2027-03-01", "9999-12-01")
  var plan = Plan.new(Files { rules, homes }.register())
  expect plan.offer(HomeId("B-04"), today) fails :no_date
}

test "a home isn't offered while its tenant has let their moving date pass without an answer" {
  var plan = Plan.new(example())
  expect plan.offer(HomeId("B-04"), today).move_in == date("2027-03-15")

  // The notice would allow 15 May, but if they left today, B-03 wouldn't be ready until 20 May.
  expect plan.offer(HomeId("B-03"), date("2027-04-24")) fails :beneath_overdue
}

test "no home is offered beneath an overdue offer, from the day after its moving date" {
  var plan = Plan.new(example())
  _ = plan.offer(HomeId("B-04"), today)
  _ = plan.offer(HomeId("B-03"), date("2027-03-15"))
  plan.accept(HomeId("B-03"), date("2027-03-15"))

  late = date("2027-03-16")
  expect plan.offer(HomeId("S-02"), late) fails :beneath_overdue
  _ = plan.offer(HomeId("S-01"), late)

  plan.accept(HomeId("B-04"), late)
  expect plan.offer(HomeId("S-02"), late).move_in == date("2027-05-15")
}

test "passing over someone records why, and proposes the next for that home only" {
  var plan = Plan.new(example())
  expect plan.pass_over(HomeId("B-04"), "In arrears", today) == HouseholdId("101")
  expect plan.pass_over(HomeId("B-04"), "Abroad", today) == HouseholdId("107")
  expect plan.history.map(entry => entry.event)
    == [:passed_over("In arrears"), :passed_over("Abroad")]
  expect plan.offer(HomeId("B-04"), today).household == HouseholdId("111")
  expect plan.proposal(HomeId("S-03")) == HouseholdId("107")
}

test "only a proposed applicant can be passed over" {
  var plan = five_moves()
  expect plan.pass_over(HomeId("B-04"), "Why", today) fails :already_offered
  expect plan.pass_over(HomeId("B-01"), "Why", today) fails :not_vacant
}

test "a reason can't be blank" { expect Reason.of(each("", " \t", "\u{a0}")) is none }

test "a new reason needs a character that can be seen, in any script" {
  unseen = each(
    " ",
    "\u{200b}",
    "\u{2060}",
    "\u{feff}",
    "\u{ad}",
    "\u{3164}",
    "\u{2800}",
    "\u{301}",
    "\x07",
  )
  expect VisibleReason.of("{unseen}\u{200d}{unseen}") is none
  expect VisibleReason.of("{unseen}{each("x", "ø", "?", "7", "税", "ع", "🔥")}") is not none
}

test "someone who was passed over by mistake gets their place back" {
  var plan = Plan.new(example())
  household = plan.pass_over(HomeId("B-04"), "In arrears", today)
  plan.reinstate(HomeId("B-04"), household, today)
  expect plan.proposal(HomeId("B-04")) == household and plan.history.size == 2
  expect plan.reinstate(HomeId("B-04"), household, today) fails :not_excluded
}

test "a refusal withdraws the offers below it, and leaves those above" {
  var plan = five_moves()
  _ = plan.offer(HomeId("S-01"), today)
  plan.accept(HomeId("M-01"), today)
  plan.refuse(HomeId("S-02"), today)
  expect plan.summary() == ["B-04 101 2027-03-15", "B-03 107 2027-04-15", "S-01 106 2027-04-15"]
  expect plan.history.last_items(3).map(entry => (Text(entry.household), entry.event))
    == [("103", :refused), ("104", :unraveled(HomeId("S-02"))), ("110", :unraveled(HomeId("S-02")))]

  expect plan.proposal(HomeId("S-02")) == HouseholdId("108")
  expect plan.ready_date(HomeId("M-01")) fails :not_vacant
}

test "after a withdrawal, the same households get the same offers again" {
  var plan = five_moves()
  plan.withdraw(HomeId("B-04"), "Water damage", today)
  expect plan.offers.is_empty()

  for home in ["B-04", "B-03", "S-02", "M-01", "M-02"] { _ = plan.offer(HomeId(home), today) }
  expect plan.offers == five_moves().offers
}

test "an offer is accepted once, and can still be refused after that" {
  var plan = five_moves()
  plan.accept(HomeId("M-02"), today)
  expect plan.offers[HomeId("M-02")].is_accepted
  expect plan.accept(HomeId("M-02"), today) fails :already_accepted

  plan.refuse(HomeId("M-02"), today)
  expect plan.accept(HomeId("M-02"), today) fails :no_offer
  expect plan.refuse(HomeId("M-02"), today) fails :no_offer
  expect plan.withdraw(HomeId("M-02"), "Why", today) fails :no_offer
}

// Restores the plan's records after an edit to each file, and lists what that adds to the history.
fn Plan.after_edits(self, files: Files, on: Date = today) -> (Plan, List<(Text, Event)>) {
  restored = Plan.restore(files.register(), @records(), on)
  added = restored.history[@history.size..].map(entry => (Text(entry.home), entry.event))
  (restored, added)
}

test "a new applicant with more seniority doesn't take an offer that has been made" {
  (restored, added) = five_moves()
    .after_edits(Files { applicants: example_applicants + "1,Old,1950-01-01,1,,urgent,,,,,\n" })
  expect restored.offers == five_moves().offers and added.is_empty()
}

test "a change to the moving days applies to new offers, and not to letters that have been sent" {
  var plan = Plan.new(example())
  made = plan.offer(HomeId("B-04"), today)
  expect made.move_in == date("2027-03-15") and made.frees?.vacant_from == date("2027-03-20")

  rules = example_rules.replace("moving days: 5", "moving days: 30")
  plan = Plan.restore(Files { rules }.register(), plan.records(), today)
  expect plan.offers.values() == [made]

  next = plan.offer(HomeId("B-03"), today)
  expect next.move_in == date("2027-04-15") and next.frees?.vacant_from == date("2027-05-15")
}

test "a home that will be ready too late loses its offer, and those below" {
  homes = example_homes.replace("7600,no,,", "7600,no,,26")
  (restored, added) = five_moves().after_edits(Files { homes })
  expect restored.summary() == ["B-04 101 2027-03-15", "B-03 107 2027-04-15"]
  expect added == [
    ("S-02", :withdrawn("The home won't be ready by the moving date")),
    ("M-01", :withdrawn("The home is no longer becoming vacant")),
    ("M-02", :withdrawn("The home is no longer becoming vacant")),
  ]

  expect restored.proposal(HomeId("S-02")) == HouseholdId("103")
  expect five_moves().after_edits(Files { homes: homes.replace(",26", ",25") }).1.is_empty()
}

test "an offer is withdrawn if its household has left the list or moved elsewhere" {
  var plan = five_moves()
  plan.accept(HomeId("M-02"), today)
  expect plan.after_edits(Files { applicants: without_applicant("110") }).1
    == [("M-02", :withdrawn("The household is no longer on the list"))]
  expect plan.after_edits(Files { applicants: example_applicants.replace(",M-02,", ",B-01,") }).1[0]
    == ("M-01", :withdrawn("The household's present home has changed"))
}

test "a finished move leaves the rest of its chain standing" {
  var plan = five_moves()
  plan.withdraw(HomeId("B-04"), "Start again", today)
  _ = plan.pass_over(HomeId("B-04"), "In arrears", today)
  for home in ["B-04", "S-02"] { _ = plan.offer(HomeId(home), today) }
  plan.accept(HomeId("B-04"), today)

  moved = finished_move("S-02")
  files = each(Files { ..moved, applicants: without_applicant("107") }, moved)
  (restored, added) = plan.after_edits(files, date("2027-03-15"))
  expect added == [("B-04", :moved_in)] and restored.exclusions.is_empty()
  expect restored.summary() == ["S-02 103 2027-04-15"]
}

test "a finished move leaves the refusals and pass-overs for other homes" {
  var plan = five_moves()
  plan.refuse(HomeId("M-02"), today)
  _ = plan.pass_over(HomeId("S-01"), "Abroad", today)

  (restored, added) = plan.after_edits(finished_move("B-03"))
  expect added == [("B-04", :moved_in)]
  expect restored.exclusions.size == 2 and restored.exclusions == plan.exclusions
}

// The history's new lines for this home, after five moves in which just its offer was accepted.
fn events_for(home: Str, files: Files, on: Str) -> List<Event> {
  var plan = five_moves()
  plan.accept(HomeId(home), today)
  plan.after_edits(files, date(on)).1
    .filter_map(((id, event)) => if id == home { event } else { none })
}

test "a household that leaves the list without accepting hasn't moved in" {
  homes = finished_move("B-03", lists_old_home: false).homes
  expect five_moves()
      .after_edits(Files { homes, applicants: without_applicant("101") }, date("2027-03-15")).1[0]
    == ("B-04", :withdrawn("The household is no longer on the list"))
  expect events_for("B-04", Files { homes, applicants: without_applicant("101") }, "2027-03-15")
    == [:moved_in]
}

test "a household that leaves the list hasn't moved into a home that another still lives in" {
  // The delay withdraws the offer to 101, who therefore stays in B-03.
  homes = example_homes.replace("2027-03-01", "2027-09-01")
  expect events_for("B-03", Files { homes, applicants: without_applicant("107") }, "2027-04-15")
    == [:withdrawn("The household is no longer on the list")]
}

test "a household that leaves the list before its moving date hasn't moved in" {
  // Nobody on the list lives in B-03 any more, but 101 never left it.
  applicants = without_applicant("107").replace(example_applicants.lines()[1], "")
  expect events_for("B-03", Files { applicants }, each("2027-01-07", "2027-04-14"))
    == [:withdrawn("The household is no longer on the list")]
}

test "a saved file that was edited can't give a household two offers" {
  var saved = five_moves().records()
  saved.offers.push(Offer { ..saved.offers[0], home: HomeId("S-01"), move_in: date("2027-05-01") })
  expect Plan.restore(example(), saved, today).offers == five_moves().offers
}

test "a saved file that was edited can't empty a home before its tenant moves" {
  var saved = five_moves().records()
  saved.offers[0].frees = Vacancy { home: HomeId("B-03"), vacant_from: saved.offers[0].move_in }
  restored = Plan.restore(example(), saved, today)
  expect restored.offers.is_empty()
  expect restored.history[saved.history.size].event
    == :withdrawn("The saved dates are out of order")
}

test "an offer whose id is reused ends as it would if the row had been removed" {
  homes = finished_move("B-03", lists_old_home: false).homes
  replaced = without_applicant("101") + "\n101,Familien Berg,2027-01-05,6,,,4,,,,"
  on = each("2027-03-14", "2027-03-15")
  expect events_for("B-04", Files { homes, applicants: replaced }, on)
    == events_for("B-04", Files { homes, applicants: without_applicant("101") }, on)

  // A row that lives in the home is a sign of the move under that id, and rules it out under
  // another.
  living_there = replaced.replace("6,,,4", "6,B-04,,4")
  expect events_for("B-04", Files { homes, applicants: living_there }, on)
    == events_for("B-04", Files { homes, applicants: replaced }, on)
  expect events_for("B-04", Files { homes, applicants: living_there.replace("101,", "201,") }, on)
    == [:withdrawn("The household is no longer on the list")]
}

test "a row that shows a move under a new name and since is a new household in every other way" {
  var plan = Plan.new(example())
  made = plan.offer(HomeId("B-04"), today)
  plan.accept(HomeId("B-04"), today)

  // This `since` is from before the offer, so it would be no new application for the same
  // household.
  homes = finished_move("B-03").homes
  applicants = without_applicant("101") + "\n101,Familien Berg,2020-01-01,1,B-04,urgent,,,,,"
  (restored, added) = plan.after_edits(Files { homes, applicants }, date("2027-03-15"))
  expect added == [("B-04", :moved_in)] and restored.history.last()?.identity == made.identity
  expect restored.withdrawals.is_empty() and restored.proposal(HomeId("B-03")) == HouseholdId("101")
}

test "a refusal goes by the row as it was at the refusal, and an offer as it was at the offer" {
  renamed = example_applicants.replace("Erik", "E.")
  redated = renamed.replace("2025-04-04", "2025-04-05")
  var plan = five_moves().after_edits(Files { applicants: renamed }).0
  expect plan.after_edits(Files { applicants: redated }).0.offers.size == 4

  plan.refuse(HomeId("M-02"), today)
  expect plan.after_edits(Files { applicants: redated }).0.proposal(HomeId("M-02"))
    == HouseholdId("105")
}

// Has the finished move of 110, who lives nowhere, into M-02. It was offered on 7 Jan.
fn after_move(since_at_offer: Str, row_now: Str) -> Plan {
  applicants = example_applicants.replace("2025-04-04", since_at_offer)
  vacant = example_homes.replace("3300,no,", "3300,no,2027-01-01")
  var plan =
    Plan.new(Files { homes: vacant, applicants: applicants.replace(",M-02,", ",,") }.register())
  _ = plan.offer(HomeId("M-02"), today)
  plan.accept(HomeId("M-02"), date("2027-01-20"))

  others = without_applicant("110").replace(",M-02,", ",,")
  (moved, added) = plan.after_edits(Files { applicants: others }, date("2027-02-01"))
  expect added == [("M-02", :moved_in)]
  moved.after_edits(Files { applicants: "{others}\n110,{row_now},1,,,,,,," }, date("2027-02-02")).0
}

test "a household that left the list by moving can't come back on the same application" {
  id = HouseholdId("110")
  expect after_move("2025-04-04", "Poul Erik Juhl,2025-04-04").moved.has(id)
  expect after_move("2025-04-04", "Poul E. Juhl,2025-04-04").moved.has(id)
  expect after_move("2025-04-04", "Poul Erik Juhl,2027-01-07").moved.has(id)
  expect not after_move("2025-04-04", "Poul Erik Juhl,2027-01-08").moved.has(id)
  expect not after_move("2025-04-04", "Familien Berg,2027-01-05").moved.has(id)
}

test "a move uses up an application that was dated after its offer" {
  expect after_move("2072-04-04", "Poul Erik Juhl,2072-04-04").moved.has(HouseholdId("110"))
  expect after_move("2072-04-04", "Poul Erik Juhl,2027-02-02").moved.is_empty()
}

test "an offer is sent once, and has no answer date if it was accepted first" {
  var plan = five_moves()
  plan.accept(HomeId("S-02"), today)
  expect plan.send_offer(HomeId("B-04"), today).mailing == :sent(date("2027-01-14"))
  expect plan.send_offer(HomeId("S-02"), today).mailing == :sent(none)
  expect plan.send_offer(HomeId(each("B-04", "S-02")), date("2027-01-08")) fails :already_sent
  expect plan.send_offer(HomeId("S-01"), today) fails :no_offer
}

test "an overdue offer is held back, and so are all of those beneath it" {
  var plan = five_moves()
  plan.accept(HomeId("B-03"), today)
  home = HomeId(each("B-04", "B-03", "M-02"))
  expect plan.send_offer(home, date("2027-03-16")) fails :held_back
  _ = plan.send_offer(home, date("2027-03-15"))
}

fn five_sent() -> Plan {
  var plan = five_moves()
  for home in plan.offers.keys() { _ = plan.send_offer(home, today) }
  plan
}

fn Plan.owed(self) -> List<Text> {
  @withdrawals.map(letter => "{letter.offer.household} {letter.ground}")
}

test "a refusal needs no letter, but each offer beneath it does" {
  var plan = five_sent()
  plan.refuse(HomeId("S-02"), today)
  expect plan.owed() == ["104 fell_through", "110 fell_through"]

  plan.withdraw(HomeId("B-03"), "Water damage", today)
  expect plan.owed() == ["104 fell_through", "110 fell_through", "107 withdrawn"]
  expect plan.after_edits(Files { applicants: without_applicant("104") }).0.withdrawals
    == plan.withdrawals
}

test "only those who knew of an offer are owed a letter, even if it's made again" {
  var plan = five_moves()
  plan.accept(HomeId("S-02"), today)
  _ = plan.send_offer(HomeId("M-02"), today)
  for _ in 0..2 {
    plan.withdraw(HomeId("B-04"), "Water damage", today)
    for home in ["B-04", "B-03", "S-02", "M-01", "M-02"] { _ = plan.offer(HomeId(home), today) }
    expect plan.owed() == ["103 fell_through", "110 fell_through"]
  }
}

test "an edit withdraws the top offer that it ends, and those beneath it fall through" {
  homes = example_homes.replace("7600,no,,", "7600,no,,26")
  expect five_sent().after_edits(Files { homes }).0.owed()
    == ["103 withdrawn", "104 fell_through", "110 fell_through"]
  expect five_sent().after_edits(Files { applicants: without_applicant("104") }).0.owed()
    == ["104 withdrawn", "110 fell_through"]
  expect five_moves().after_edits(Files { homes }).0.owed().is_empty()
}

test "a finished move needs no letter, and hasn't fallen through if the old home isn't listed" {
  expect five_sent().after_edits(finished_move("B-03")).0.owed().is_empty()
  expect five_sent().after_edits(finished_move("B-03", lists_old_home: false)).0.owed()
    == ["107 withdrawn", "103 fell_through", "104 fell_through", "110 fell_through"]
}

// Has B-04 offered to Familien Holm, who move on 15 Mar under the example's rules.
fn one_move(rules: Str = example_rules, homes: Str = example_homes) -> Plan {
  var plan = Plan.new(Files { rules, homes }.register())
  _ = plan.offer(HomeId("B-04"), today)
  plan
}

test "with no lease days, a move can be put off by 1 to 90 days, and then again" {
  var plan = one_move(example_rules.replace("move in on: 1, 15", ""))
  home = HomeId("B-04")
  expect plan.put_off(home, date("2027-03-15"), today) fails :not_later
  expect plan.put_off(home, date("2027-06-14"), today) fails :too_much_later
  for later in ["2027-06-13", "2027-06-14", "2027-09-12"] { plan.put_off(home, date(later), today) }
  expect plan.summary() == ["B-04 101 2027-09-12"]
  expect plan.put_off(HomeId("B-03"), date("2027-11-01"), today) fails :no_offer
}

test "a move can only be put off while the tenant's home is ready in time for its offer" {
  var plan = one_move()
  _ = plan.offer(HomeId("B-03"), today)
  any_day = example_rules.replace("move in on: 1, 15", "")
  plan = Plan.restore(Files { rules: any_day }.register(), plan.records(), today)

  // B-03 takes 5 days to leave, and 21 to repaint.
  expect plan.put_off(HomeId("B-04"), date("2027-03-21"), today) fails :blocks_next_move
  plan.put_off(HomeId("B-04"), date("2027-03-20"), today)
  expect plan.summary() == ["B-04 101 2027-03-20", "B-03 107 2027-04-15"]
}

test "a whole chain can be put off from the bottom up, even if its first move is overdue" {
  var plan = five_sent()
  on = each(today, date("2027-03-20"))
  for month, home in reverse ["B-04", "B-03", "S-02", "M-01", "M-02"] {
    if home != "B-04" {
      expect plan.put_off(HomeId("B-04"), date("2027-04-01"), on) fails :blocks_next_move
    }

    plan.put_off(HomeId(home), date("2027-0{4 + month}-01"), on)
  }

  (restored, added) = plan.after_edits(Files {}, on)
  expect restored.offers == plan.offers and plan.offers.size == 5 and added.is_empty()
}

test "a move that's put off gets the present moving days, unless its last day was later" {
  (days_then, vacant_from) =
    each((1, "2027-04-06"), (22, "2027-04-06"), (23, "2027-04-07"), (30, "2027-04-14"))
  saved = one_move(example_rules.replace("moving days: 5", "moving days: {days_then}")).records()
  var plan = Plan.restore(example(), saved, today)
  plan.put_off(HomeId("B-04"), date("2027-04-01"), today)
  expect plan.offers[HomeId("B-04")].frees?.vacant_from == date(vacant_from)
}

test "a move isn't put off so far that it couldn't be finished before the calendar ends" {
  rules = example_rules.replace("moving days: 5", "moving days: 17")
  var plan = one_move(rules, example_homes.replace("2027-03-01", "9999-11-01"))
  expect plan.put_off(HomeId("B-04"), date("9999-12-15"), today) fails :no_date
  plan.put_off(HomeId("B-04"), date("9999-12-01"), today)
}

test "putting off a move doesn't change whether its household is owed a withdrawal letter" {
  was_sent = each(false, true)
  var plan = if was_sent { five_sent() } else { five_moves() }
  for later in ["2027-08-01", "2027-08-15"][..each(1, 2)] {
    plan.put_off(HomeId("M-02"), date(later), today)
  }

  match each("withdrawal", "refusal above", "no answer above", "edit") {
    "withdrawal" => plan.withdraw(HomeId("M-02"), "Water damage", today)
    "refusal above" => plan.refuse(HomeId("M-01"), today)
    "no answer above" => {
      if not was_sent { _ = plan.send_offer(HomeId("M-01"), today) }
      plan.close(HomeId("M-01"), date("2027-01-15"))
    }
    else => plan = plan.after_edits(Files { applicants: without_applicant("110") }).0
  }

  expect plan.owed().count(letter => letter.starts_with("110 ")) == if was_sent { 1 } else { 0 }
}
