import ../samples { Files, date, example, example_homes, example_rules, without_applicant }

// Has B-04 offered to Familien Holm, who move on 15 Mar under the example's rules.
fn one_move(rules: Str = example_rules, homes: Str = example_homes) -> Plan {
  var plan = Plan.new(Files { rules, homes }.register())
  _ = plan.offer(HomeId("B-04"), today)
  plan
}

test "with no lease days, a move can be put off by 1 to 90 days, and then again" {
  var plan = one_move(example_rules.replace("move in on: 1, 15", ""))
  home = HomeId("B-04")
  expect plan.put_off(home, date("2027-03-15"), today) fails :not_later
  expect plan.put_off(home, date("2027-06-14"), today) fails :too_much_later
  for later in ["2027-06-13", "2027-06-14", "2027-09-12"] { plan.put_off(home, date(later), today) }
  expect plan.summary() == ["B-04 101 2027-09-12"]
  expect plan.put_off(HomeId("B-03"), date("2027-11-01"), today) fails :no_offer
}

test "a move can only be put off while the tenant's home is ready in time for its offer" {
  var plan = one_move()
  _ = plan.offer(HomeId("B-03"), today)
  any_day = example_rules.replace("move in on: 1, 15", "")
  plan = Plan.restore(Files { rules: any_day }.register(), plan.records(), today)

  // B-03 takes 5 days to leave, and 21 to repaint.
  expect plan.put_off(HomeId("B-04"), date("2027-03-21"), today) fails :blocks_next_move
  plan.put_off(HomeId("B-04"), date("2027-03-20"), today)
  expect plan.summary() == ["B-04 101 2027-03-20", "B-03 107 2027-04-15"]
}

test "a whole chain can be put off from the bottom up, even if its first move is overdue" {
  var plan = five_sent()
  on = each(today, date("2027-03-20"))
  for month, home in reverse ["B-04", "B-03", "S-02", "M-01", "M-02"] {
    if home != "B-04" {
      expect plan.put_off(HomeId("B-04"), date("2027-04-01"), on) fails :blocks_next_move
    }

    plan.put_off(HomeId(home), date("2027-0{4 + month}-01"), on)
  }

  (restored, added) = plan.after_edits(Files {}, on)
  expect restored.offers == plan.offers and plan.offers.size == 5 and added.is_empty()
}

test "a move that's put off gets the present moving days, unless its last day was later" {
  (days_then, vacant_from) =
    each((1, "2027-04-06"), (22, "2027-04-06"), (23, "2027-04-07"), (30, "2027-04-14"))
  saved = one_move(example_rules.replace("moving days: 5", "moving days: {days_then}")).records()
  var plan = Plan.restore(example(), saved, today)
  plan.put_off(HomeId("B-04"), date("2027-04-01"), today)
  expect plan.offers[HomeId("B-04")].frees?.vacant_from == date(vacant_from)
}

test "a move isn't put off so far that it couldn't be finished before the calendar ends" {
  rules = example_rules.replace("moving days: 5", "moving days: 17")
  var plan = one_move(rules, example_homes.replace("2027-03-01", "9999-11-01"))
  expect plan.put_off(HomeId("B-04"), date("9999-12-15"), today) fails :no_date
  plan.put_off(HomeId("B-04"), date("9999-12-01"), today)
}

test "putting off a move doesn't change whether its household is owed a withdrawal letter" {
  was_sent = each(false, true)
  var plan = if was_sent { five_sent() } else { five_moves() }
  for later in ["2027-08-01", "2027-08-15"][..each(1, 2)] {
    plan.put_off(HomeId("M-02"), date(later), today)
  }

  match each("withdrawal", "refusal above", "no answer above", "edit") {
    "withdrawal" => plan.withdraw(HomeId("M-02"), "Water damage", today)
    "refusal above" => plan.refuse(HomeId("M-01"), today)
    "no answer above" => {
      if not was_sent { _ = plan.send_offer(HomeId("M-01"), today) }
      plan.close(HomeId("M-01"), date("2027-01-15"))
    }
    else => plan = plan.after_edits(Files { applicants: without_applicant("110") }).0
  }

  expect plan.owed().count(letter => letter.starts_with("110 ")) == if was_sent { 1 } else { 0 }
}
