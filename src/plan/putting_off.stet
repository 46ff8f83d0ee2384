// Putting off a move to a later date.
part of plan

const most_days_put_off = 90

// Gives the offer the later moving date that its household has asked for. Nobody else's date
// changes, so a tenant has to be out in time for any offer of their own home.
pub fn Plan.put_off(edit self, home: HomeId, move_in: Date, today: Date) {
  claim succeeds
    == ((old @offers).get(home) is some(was) and may_be_put_off(old self, was, today, move_in))
  claim if fails { identical(self, old self) }
  claim if succeeds and (old @offers).get(home) is some(was) {
    @offers.get(home) is some(now)
      and now == Offer { ..was, move_in, frees: now.frees, mailing: now.mailing }
      and has_later_last_day(@register.rules, was, now)
      and now.is_known() == was.is_known()
      and @history
        == old @history + [was.entry(@register.value, :put_off(was.move_in, move_in), today)]
  }

  claim every other: HomeId {
    other == home or @offers.get(other) == (old @offers).get(other)
  }

  claim @exclusions == old @exclusions

  offer = copy @offers.get(home) else fail Obstacle.no_offer
  delay = move_in.day_number() - offer.move_in.day_number()
  if delay <= 0 { fail Obstacle.not_later }
  if move_in.day_number() <= today.day_number() { fail Obstacle.not_after_today }
  if delay > most_days_put_off { fail Obstacle.too_much_later }
  if not @register.rules.begins_leases_on(move_in.day) { fail Obstacle.not_a_lease_day }

  // Any offer below was made to fit the promised vacancy, so only a later one can be in its way.
  prove offer.frees is not some(promised) or not @is_too_late_for_offer(promised)
  frees = later_vacancy(offer.frees, @vacancy_left_by(offer.household, move_in))
  if frees is some(vacancy) and @is_too_late_for_offer(vacancy) { fail Obstacle.blocks_next_move }

  mailing: Mailing = if offer.mailing is :unsent { :unsent } else { :outdated }
  @offers[home] = Offer { ..offer, move_in, frees, mailing }
  @history.push(offer.entry(@register.value, :put_off(offer.move_in, move_in), today))
}

// If the moving days have been cut, the last day that the tenant was promised may be the later.
// Both are none for an applicant from outside.
fn later_vacancy(promised: Vacancy?, usual: Vacancy?) -> Vacancy? {
  if promised is some(was)
      and usual is some(now)
      and was.vacant_from.day_number() > now.vacant_from.day_number() {
    promised
  } else {
    usual
  }
}

// Says whether the home has an offer that it wouldn't be ready for, if it were only empty by then.
fn Plan.is_too_late_for_offer(self, vacancy: Vacancy) -> Bool {
  next = @offers.get(vacancy.home) else return false
  ready = dates.ready_date(@register.rules, @register.homes[vacancy.home], vacancy.vacant_from)
  ready is not some(date) or date.day_number() > next.move_in.day_number()
}

// Says whether the offer may be given this moving date today.
spec fn may_be_put_off(plan: Plan, offer: Offer, today: Date, date: Date) -> Bool {
  rules = plan.register.rules
  present = offer.move_in.day_number()
  max(today.day_number(), present) < date.day_number() <= present + 90
    and (rules.move_in_days.is_empty() or rules.move_in_days.has(date.day))
    and (offer.frees is not some(freed) or may_be_left(plan, freed.home, date))
}

// Says whether a tenant who moves on this date is out in time for any offer of their home, and
// before the calendar ends.
spec fn may_be_left(plan: Plan, id: HomeId, date: Date) -> Bool {
  home = plan.register.homes.get(id) else return false
  empty = date.plus_days(plan.register.rules.moving_days) else return false
  plan.offers.get(id) is not some(next) or is_ready(plan.register.rules, home, empty, next.move_in)
}

// Says whether a tenant's last day is the later of the one that they had, and the one that the
// association's moving days give.
spec fn has_later_last_day(rules: Rules, was: Offer, now: Offer) -> Bool {
  now.frees is not some(freed)
    or was.frees is some(promised)
      and freed.vacant_from.day_number()
        == max(promised.vacant_from.day_number(), now.move_in.day_number() + rules.moving_days)
}
