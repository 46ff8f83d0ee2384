// Who is proposed for a home, and taking someone out of its queue or putting them back.
part of plan

// Returns the highest-ranked eligible applicant who is still free.
pub fn Plan.proposal(self, id: HomeId) -> HouseholdId? {
  claim if result is some(proposed) { is_first(self, id, proposed) }
  claim if result is none and @register.homes.get(id) is some(home) {
    every other, _ in @register.households { not is_candidate(self, home, other) }
  }

  ranking.first_in_line(@register.value, try @register.homes.get(id), @unavailable(id))
}

fn Plan.unavailable(self, home: HomeId) -> Set<HouseholdId> {
  claim every id: HouseholdId {
    result.has(id)
      == ((any _, offer in @offers { offer.household == id })
        or @moved.has(id)
        or is_excluded(self, home, id))
  }

  var households = copy @moved.value
  for _, offer in @offers { households.add(offer.household) }
  for excluded in @exclusions {
    if excluded.binds(@register.value, home, excluded.household) {
      households.add(excluded.household)
    }
  }

  households
}

// Returns why the household has been taken out of this home's queue, or none if it hasn't.
pub fn Plan.exclusion(self, home: HomeId, household: HouseholdId) -> Cause? {
  claim (result is not none) == is_excluded(self, home, household)

  @exclusions.first_where(excluded => excluded.binds(@register.value, home, household))?.cause
}

// Takes the proposed applicant out of this home's queue, and returns who that was.
pub fn Plan.pass_over(edit self, home: HomeId, reason: VisibleReason, today: Date) -> HouseholdId {
  claim succeeds == (is_open(old self, home) and (old self).proposal(home) is not none)
  claim if fails { identical(self, old self) }
  claim identical(@offers, old @offers)
  claim if succeeds {
    identity = @register.identity_of(result)
    is_first(old self, home, result)
      and @exclusions
        == old @exclusions
          + [Exclusion { home, household: result, identity, cause: :passed_over(reason) }]
      and @history
        == old @history
          + [Entry { date: today, home, household: result, identity, event: :passed_over(reason) }]
  }

  if @offers.has(home) { fail Obstacle.already_offered }

  // This step says that the first two tests settle whether the home is open.
  prove is_open(self, home) == (@vacant_from(home) is not none)
  if @vacant_from(home) is none { fail Obstacle.not_vacant }
  household = @proposal(home) else fail Obstacle.nobody_eligible
  @exclusions.push(Exclusion.new(@register.value, home, household, :passed_over(reason)))
  @history.push(Entry.new(@register.value, home, household, :passed_over(reason), today))
  household
}

// Says whether the home has no offer, and is listed as vacant or is being left by its tenant.
spec fn is_open(plan: Plan, id: HomeId) -> Bool {
  home = plan.register.homes.get(id) else return false
  not plan.offers.has(id)
    and (home.vacant_from is not none or any _, above in plan.offers { above.frees?.home == id })
}

// Gives a household its place in this home's queue back. An offer that has been made since stands.
pub fn Plan.reinstate(edit self, home: HomeId, household: HouseholdId, today: Date) {
  claim fails == not is_excluded(old self, home, household)
  claim if fails { identical(self, old self) }
  claim identical(@offers, old @offers)
  claim not is_excluded(self, home, household)
  claim every excluded in @exclusions { (old @exclusions).has(excluded) }
  claim every excluded in old @exclusions {
    @exclusions.has(excluded)
      or excluded.home == home
        and excluded.household == household
        and @register.still_lists(household, excluded.identity)
  }

  claim if succeeds {
    identity = @register.identity_of(household)
    @history
      == old @history + [Entry { date: today, home, household, identity, event: :reinstated }]
  }

  if @exclusion(home, household) is none { fail Obstacle.not_excluded }
  register = @register.value
  @exclusions.retain(excluded => not excluded.binds(register, home, household))
  @history.push(Entry.new(register, home, household, :reinstated, today))
}
