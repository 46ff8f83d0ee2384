// The terms that Plan's own claims use. They're never run, and stay apart from the code that they
// check.
part of plan

// Says whether the home is empty and repainted by that date, because it's listed as vacant or
// because one of the offers moves its tenant out.
spec fn is_ready_by(
  register: Register,
  offers: Map<HomeId, Offer>,
  id: HomeId,
  date: Date,
) -> Bool {
  home = register.homes.get(id) else return false
  if home.vacant_from is some(listed) { return is_ready(register.rules, home, listed, date) }

  any _, above in offers {
    above.frees is some(freed)
      and freed.home == id
      and is_ready(register.rules, home, freed.vacant_from, date)
  }
}

spec fn frees_own_home(register: Register, offer: Offer) -> Bool {
  household = register.households.get(offer.household) else return false
  freed = offer.frees else return household.lives_in is none
  household.lives_in == freed.home and freed.vacant_from.day_number() > offer.move_in.day_number()
}

// Says whether a tenant gets just the association's moving days to leave their old home.
spec fn allows_moving_days(rules: Rules, offer: Offer) -> Bool {
  offer.frees is not some(freed)
    or freed.vacant_from.day_number() == offer.move_in.day_number() + rules.moving_days
}

// Says whether the household is a candidate for the home, and no other candidate outranks it.
spec fn is_first(plan: Plan, home_id: HomeId, id: HouseholdId) -> Bool {
  home = plan.register.homes.get(home_id) else return false
  chosen = plan.register.households.get(id) else return false
  is_candidate(plan, home, id) and every other_id, other in plan.register.households {
    not (is_candidate(plan, home, other_id) and outranks(plan.register.value, home, other, chosen))
  }
}

// Says whether the household is eligible for the home, and still free.
spec fn is_candidate(plan: Plan, home: Home, id: HouseholdId) -> Bool {
  plan.register.households.get(id) is some(household)
    and is_suitable(plan.register.rules, home, household)
    and every _, offer in plan.offers { offer.household != id }
    and not plan.moved.has(id)
    and not is_excluded(plan, home.id, id)
}

// Says whether the household that has this id now has refused the home, or been passed over for it.
spec fn is_excluded(plan: Plan, home: HomeId, id: HouseholdId) -> Bool {
  any excluded in plan.exclusions {
    excluded.home == home
      and excluded.household == id
      and plan.register.still_lists(id, excluded.identity)
  }
}

spec fn identifies(register: Register, id: HouseholdId, identity: Identity?) -> Bool {
  register.households.get(id) is some(household)
    and identity is some(recorded)
    and recorded.name == household.name
    and recorded.since == household.since
}

// Returns the lines that a history has gained.
spec fn added(earlier: [Entry], later: [Entry]) -> [Entry] {
  later[min(earlier.size, later.size)..]
}

spec fn extends(later: [Entry], earlier: [Entry]) -> Bool {
  later.size >= earlier.size and every index, entry in earlier { later[index] == entry }
}

spec fn ends(entry: Entry, offer: Offer) -> Bool {
  entry.home == offer.home
    and entry.household == offer.household
    and entry.event is :refused | :no_answer | :withdrawn(_) | :unraveled(_) | :moved_in
}

spec fn keeps_letters(later: [Withdrawal], earlier: [Withdrawal]) -> Bool {
  later.size >= earlier.size and every index, letter in earlier { later[index] == letter }
}

spec fn letters_for(letters: [Withdrawal], offer: Offer) -> Int {
  letters.count(letter => letter.offer == offer)
}

// Says whether the offer was sent or accepted, and has ended without its household refusing it.
spec fn is_owed(before: Plan, after: Plan, offer: Offer) -> Bool {
  before.offers.get(offer.home) == offer
    and (offer.is_accepted or offer.mailing is :sent(_) | :outdated)
    and not after.offers.has(offer.home)
    and not any entry in added(before.history, after.history) {
      entry.home == offer.home and entry.event is :refused
    }
}
