// The association's files may have been edited since the offers were saved, so each offer is
// checked against them again.
part of plan

table Conflict    | reason: Reason {
  second_offer    | "The home or the household already has an offer"
  household_gone  | "The household is no longer on the list"
  household_moved | "The household's present home has changed"
  bad_dates       | "The saved dates are out of order"
  home_not_vacant | "The home is no longer becoming vacant"
  home_not_ready  | "The home won't be ready by the moving date"
}

pub fn Plan.records(self) -> Records {
  Records { offers: @offers.values(), exclusions: @exclusions, history: @history }
}

// Each offer that has been completed or can't stand any more gets a new entry in the history.
pub fn Plan.restore(take register: Register, saved: Records, today: Date) -> Plan {
  var plan = Plan {
    register: Frozen.of(register),
    exclusions: saved.exclusions,
    history: saved.history,
  }

  // An offer only depends on ones with earlier moving dates.
  for offer in saved.offers.sorted_by(offer => offer.move_in) { plan.restore_offer(offer, today) }
  plan
}

fn Plan.restore_offer(edit self, offer: Offer, today: Date) {
  conflict = @conflict_with(offer) else return @add(offer)
  if @has_moved_in(offer) {
    // The home's next vacancy starts with a whole queue.
    @exclusions.retain(excluded => excluded.home != offer.home)
    @history.push(offer.entry(:moved_in, today))
  } else {
    @history.push(offer.entry(:withdrawn(conflict.reason), today))
  }
}

fn Plan.conflict_with(self, offer: Offer) -> Conflict? {
  if @offers.has(offer.home) or @offers.any((_, other) => other.household == offer.household) {
    return :second_offer
  }

  household = @register.households.get(offer.household) else return :household_gone
  if household.lives_in != offer.frees?.home { return :household_moved }
  if offer.frees is some(freed) and freed.vacant_from.day_number() <= offer.move_in.day_number() {
    return :bad_dates
  }

  ready = @ready_date(offer.home) catch e {
    return if e is :not_vacant { :home_not_vacant } else { :home_not_ready }
  }

  if ready.day_number() > offer.move_in.day_number() { :home_not_ready } else { none }
}

// The files show a finished move by the household's new home. If it has left the waiting list
// instead, they show it by a home that's no longer vacant, and that nobody else lives in.
fn Plan.has_moved_in(self, offer: Offer) -> Bool {
  if @register.households.get(offer.household) is some(household) {
    return household.lives_in == offer.home
  }

  offer.is_accepted
    and @register.homes.get(offer.home) is some(home)
    and home.vacant_from is none
    and not @register.households.any((_, other) => other.lives_in == offer.home)
}
