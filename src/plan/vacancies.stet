// When each home becomes empty and ready, and what that depends on.
part of plan

// Returns the first day on which the home is repainted and empty.
pub fn Plan.ready_date(self, id: HomeId) -> Date {
  claim if succeeds { is_ready_by(@register.value, @offers, id, result) }
  claim every date: Date {
    if is_ready_by(@register.value, @offers, id, date) {
      succeeds and result.day_number() <= date.day_number()
    }
  }

  home = @register.homes.get(id) else fail Obstacle.not_vacant
  vacant_from = @vacant_from(id) else fail Obstacle.not_vacant
  dates.ready_date(@register.rules, home, vacant_from) else fail Obstacle.no_date
}

// Returns the first day on which the home is empty, or none if it isn't becoming vacant.
fn Plan.vacant_from(self, id: HomeId) -> Date? {
  home = try @register.homes.get(id)
  home.vacant_from else @offer_above(id)?.frees?.vacant_from
}

// Returns the offer that moves the home's tenant out.
fn Plan.offer_above(self, id: HomeId) -> read Offer? {
  for _, offer in @offers {
    if offer.frees is some(freed) and freed.home == id { return offer }
  }

  none
}

// Says whether an offer further up the home's chain is overdue. Until that's settled, there's no
// telling when the home will be empty.
pub fn Plan.is_beneath_overdue(self, id: HomeId, today: Date) -> Bool {
  claim result == is_beneath_overdue(@offers, id, today)

  var home = id
  while @offer_above(home) is some(above) {
    invariant is_beneath_overdue(@offers, home, today) == is_beneath_overdue(@offers, id, today)

    if above.is_overdue(today) { return true }
    home = above.home
  }

  false
}

// This is none for an applicant from outside.
fn Plan.vacancy_left_by(self, household: HouseholdId, move_in: Date) -> Vacancy? {
  home = try @register.households[household].lives_in
  vacant_from = move_in.plus_days(@register.rules.moving_days) else fail Obstacle.no_date
  Vacancy { home, vacant_from }
}
