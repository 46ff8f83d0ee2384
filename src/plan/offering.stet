// Making an offer.
part of plan

// Offers the home to the proposed applicant. There's deliberately no way to name someone else.
pub fn Plan.offer(edit self, id: HomeId, today: Date) -> Offer {
  claim if fails { identical(self, old self) }
  claim if succeeds {
    is_first(old self, id, result.household) and @offers.get(id) == result
  }

  // It's for the earliest day that the rules allow, and waits for an answer.
  claim if succeeds {
    may_be_offered_for(old self, id, today, result.move_in)
      and result.made_on == today
      and not result.is_accepted
  }

  claim every date: Date {
    if succeeds and may_be_offered_for(old self, id, today, date) {
      result.move_in.day_number() <= date.day_number()
    }
  }

  // An open home that someone wants can be offered, unless an offer above it is overdue or its
  // own move would outlast the calendar.
  claim every date: Date {
    every household, _ in @register.households {
      if not (old @offers).has(id)
          and not is_beneath_overdue(old @offers, id, today)
          and may_be_offered_for(old self, id, today, date)
          and date.plus_days(@register.rules.moving_days) is not none
          and is_candidate(old self, @register.homes[id], household) {
        succeeds
      }
    }
  }

  claim if succeeds {
    @history
      == old @history + [
        Entry {
          date: today,
          home: id,
          household: result.household,
          identity: result.identity,
          event: :offered(result.move_in),
        },
      ]
  }

  claim every home, offer in old @offers { @offers.get(home) == offer }
  claim every home, _ in @offers { home == id or (old @offers).has(home) }
  claim @exclusions == old @exclusions

  if @offers.has(id) { fail Obstacle.already_offered }
  if @is_beneath_overdue(id, today) { fail Obstacle.beneath_overdue }
  rules = @register.rules
  move_in = dates.moving_date(rules, @ready_date(id), today) else fail Obstacle.no_date
  household = @proposal(id) else fail Obstacle.nobody_eligible

  frees = @vacancy_left_by(household, move_in)
  identity = @register.identity_of(household)
  offer = Offer { home: id, household, identity, made_on: today, move_in, frees, mailing: :unsent }
  @add(offer)
  @history.push(offer.entry(@register.value, :offered(move_in), today))
  offer
}

// Says whether an offer that's made today may have this moving date.
spec fn may_be_offered_for(plan: Plan, id: HomeId, today: Date, date: Date) -> Bool {
  is_ready_by(plan.register.value, plan.offers, id, date)
    and dates.is_lease_day(plan.register.rules, today, date)
}
