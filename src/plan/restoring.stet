// The association's files may have been edited since the offers were saved, so each offer is
// checked against them again.
part of plan

table Conflict    | reason: Reason {
  second_offer    | "The home or the household already has an offer"
  household_gone  | "The household is no longer on the list"
  household_moved | "The household's present home has changed"
  bad_dates       | "The saved dates are out of order"
  home_not_vacant | "The home is no longer becoming vacant"
  home_not_ready  | "The home won't be ready by the moving date"
}

pub fn Plan.records(self) -> Records {
  claim result.offers == @offers.values()
  claim result.exclusions == @exclusions and result.history == @history
  claim result.withdrawals == @withdrawals

  Records {
    offers: @offers.values(),
    exclusions: @exclusions,
    history: @history,
    withdrawals: @withdrawals,
  }
}

// Each offer that has been completed or can't stand any more gets a new entry in the history.
pub fn Plan.restore(take register: Register, saved: Records, today: Date) -> Plan {
  claim identical(result.register.value, old register)

  // No offer is made up or altered, and one is only dropped if it can't stand.
  claim every _, offer in result.offers { saved.offers.has(offer) }
  claim every offer in saved.offers { is_kept(result, offer) or not can_stand(result, offer) }

  // The history is kept, and gains a true line for each dropped offer and nothing else.
  claim extends(result.history, saved.history)
  claim reports_dropped(result, saved.history, saved.offers, today)

  // The history never says that a household has moved in unless the list gives that as its home,
  // or it said yes to a lease that has begun.
  claim every entry in added(saved.history, result.history) {
    entry.event is not :moved_in
      or result.register.still_lists(entry.household, entry.identity)
        and result.register.households.get(entry.household)?.lives_in == entry.home
      or any offer in saved.offers {
        offer.home == entry.home
          and offer.household == entry.household
          and offer.is_accepted
          and offer.move_in.day_number() <= today.day_number()
      }
  }

  // Refusals and pass-overs are kept, except for a home that someone has just moved into.
  claim keeps_exclusions(result, saved)

  // The letters that were due still are. Each dropped offer that its household knew of adds one,
  // unless the move is finished.
  claim owes_dropped(result, saved, saved.offers, today)

  // Nobody who has moved in as agreed gets a letter that cancels the move, whatever has been done
  // to their name and `since`.
  claim every offer in saved.offers {
    if offer.is_accepted
        and offer.move_in.day_number() <= today.day_number()
        and result.register.households.get(offer.household)?.lives_in == offer.home {
      letters_for(result.withdrawals, offer) == letters_for(saved.withdrawals, offer)
    }
  }

  // Every move counts, whether it was recorded just now or years ago.
  claim every id: HouseholdId {
    result.moved.has(id) == has_moved(result.register.value, result.history, id)
  }

  var plan = Plan {
    register: Frozen.of(register),
    exclusions: saved.exclusions,
    history: saved.history,
    withdrawals: saved.withdrawals,
  }

  // An offer only depends on ones with earlier moving dates.
  offers = saved.offers.sorted_by(offer => offer.move_in)
  for at, offer in offers {
    invariant identical(plan.register.value, old register)
    invariant every _, kept in plan.offers { saved.offers.has(kept) }
    invariant every seen in offers[..at] { is_kept(plan, seen) or not can_stand(plan, seen) }
    invariant extends(plan.history, saved.history)
    invariant reports_dropped(plan, saved.history, offers[..at], today)
    invariant keeps_exclusions(plan, saved)
    invariant owes_dropped(plan, saved, offers[..at], today)

    prove every seen in offers[..at] {
      seen.move_in.day_number() <= offer.move_in.day_number()
    } by {
      time.epoch_day_is_monotonic(offer.move_in, seen.move_in)
    }

    prove saved.offers.has(offer)
    spec before = plan
    plan.restore_offer(offer, offers[..at], today)
    prove every seen in offers[..at] { is_kept(plan, seen) or not can_stand(plan, seen) } by {
      stays_settled(before, plan, offer, seen)
    }
  }

  plan.moved = Frozen.of(moves.moved_households(plan.register.value, plan.history))
  plan
}

// Restoring an offer can't revive one with an earlier moving date.
proof fn stays_settled(before: Plan, after: Plan, offer: Offer, earlier: Offer) {
  require identical(after.register, before.register)
  require every home, kept in before.offers { after.offers.get(home) == kept }
  require every home, kept in after.offers { before.offers.has(home) or kept == offer }
  require earlier.move_in.day_number() <= offer.move_in.day_number()
  require is_kept(before, earlier) or not can_stand(before, earlier)

  claim is_kept(after, earlier) or not can_stand(after, earlier)
}

spec fn is_kept(plan: Plan, offer: Offer) -> Bool { plan.offers.get(offer.home) == offer }

spec fn reports_dropped(plan: Plan, known: [Entry], offers: [Offer], today: Date) -> Bool {
  lines = added(known, plan.history)
  lines.size == offers.size - plan.offers.size
    and (every offer in offers {
      is_kept(plan, offer)
        or any entry in lines { reports(plan.register.value, entry, offer, today) }
    })
    and every entry in lines {
      any offer in offers { reports(plan.register.value, entry, offer, today) }
    }
}

// An offer is only saved more than once if offers.json was edited.
spec fn owes_dropped(plan: Plan, saved: Records, offers: [Offer], today: Date) -> Bool {
  keeps_letters(plan.withdrawals, saved.withdrawals)
    and plan.withdrawals.size - saved.withdrawals.size <= offers.size - plan.offers.size
    and every offer: Offer {
      dropped = offers.count(each => each == offer) - if is_kept(plan, offer) { 1 } else { 0 }
      letters_for(plan.withdrawals, offer) - letters_for(saved.withdrawals, offer)
        == if needs_letter(plan.register.value, offer, today) { dropped } else { 0 }
    }
}

spec fn needs_letter(register: Register, offer: Offer, today: Date) -> Bool {
  (offer.is_accepted or offer.mailing is :sent(_) | :outdated)
    and not shows_move(register, offer, today)
}

spec fn keeps_exclusions(plan: Plan, saved: Records) -> Bool {
  lines = added(saved.history, plan.history)
  (every excluded in plan.exclusions { saved.exclusions.has(excluded) })
    and every excluded in saved.exclusions {
      plan.exclusions.has(excluded)
        != any entry in lines { entry.home == excluded.home and entry.event is :moved_in }
    }
}

// Says whether the plan could have this offer too, and still keep its rules.
spec fn can_stand(plan: Plan, offer: Offer) -> Bool {
  not plan.offers.has(offer.home)
    and (every _, other in plan.offers { other.household != offer.household })
    and is_ready_by(plan.register.value, plan.offers, offer.home, offer.move_in)
    and frees_own_home(plan.register.value, offer)
    and plan.register.still_lists(offer.household, offer.identity)
}

// Says whether the entry records the end of the offer: as a finished move if the files show one,
// and otherwise as a withdrawal.
spec fn reports(register: Register, entry: Entry, offer: Offer, today: Date) -> Bool {
  entry.date == today
    and entry.home == offer.home
    and entry.household == offer.household
    and (if register.still_lists(offer.household, offer.identity) {
      identifies(register, entry.household, entry.identity)
    } else {
      entry.identity == offer.identity
    })
    and if shows_move(register, offer, today) {
      entry.event is :moved_in
    } else {
      entry.event is :withdrawn(_)
    }
}

spec fn shows_move(register: Register, offer: Offer, today: Date) -> Bool {
  is_listed = register.still_lists(offer.household, offer.identity)
  is_listed
      and (any id, tenant in register.households {
        id == offer.household and tenant.lives_in == offer.home
      })
    or not is_listed
      and offer.is_accepted
      and offer.move_in.day_number() <= today.day_number()
      and (every id, other in register.households {
        id == offer.household or other.lives_in != offer.home
      })
      and any id, home in register.homes { id == offer.home and home.vacant_from is none }
}

// The earlier offers are those that have been restored or dropped so far.
fn Plan.restore_offer(edit self, offer: Offer, earlier: [Offer], today: Date) {
  claim if can_stand(old self, offer) {
    @offers.get(offer.home) == offer
      and @offers.size == old @offers.size + 1
      and (every home: HomeId {
        home == offer.home or @offers.get(home) == (old @offers).get(home)
      })
      and @history == old @history
      and @exclusions == old @exclusions
  } else {
    identical(@offers, old @offers)
      and @history.last() is some(entry)
      and @history == old @history + [entry]
      and reports(@register.value, entry, offer, today)
      and @exclusions == (old @exclusions).filter(
        excluded => not (entry.event is :moved_in and excluded.home == offer.home)
      )
  }

  claim if not can_stand(old self, offer) and needs_letter(@register.value, offer, today) {
    @withdrawals.last() is some(letter)
      and @withdrawals == old @withdrawals + [letter]
      and letter.offer == offer
  } else {
    @withdrawals == old @withdrawals
  }

  conflict = @conflict_with(offer) else return @add(offer)
  if @has_moved_in(offer, today) {
    // The home's next vacancy starts with a whole queue.
    @exclusions.retain(excluded => excluded.home != offer.home)
    @history.push(offer.entry(@register.value, :moved_in, today))
  } else {
    @history.push(offer.entry(@register.value, :withdrawn(conflict.reason), today))
    if offer.is_known() {
      @withdrawals.push(offer.withdrawal(@register.value, @ground_for(offer, earlier, today)))
    }
  }
}

// A move that it depended on has fallen through if the offer above it was dropped and not finished.
fn Plan.ground_for(self, offer: Offer, earlier: [Offer], today: Date) -> Ground {
  above = earlier.first_where(other => other.frees?.home == offer.home) else return :withdrawn
  if @offers.has(above.home) or @has_moved_in(above, today) { :withdrawn } else { :fell_through }
}

fn Plan.conflict_with(self, offer: Offer) -> Conflict? {
  claim (result is none) == can_stand(self, offer)

  if @offers.has(offer.home) or @offers.any((_, other) => other.household == offer.household) {
    return :second_offer
  }

  if not @register.still_lists(offer.household, offer.identity) { return :household_gone }
  if @register.households[offer.household].lives_in != offer.frees?.home { return :household_moved }
  if offer.frees is some(freed) and freed.vacant_from.day_number() <= offer.move_in.day_number() {
    return :bad_dates
  }

  ready = @ready_date(offer.home) catch e {
    return if e is :not_vacant { :home_not_vacant } else { :home_not_ready }
  }

  if ready.day_number() > offer.move_in.day_number() { :home_not_ready } else { none }
}

// The files show a finished move by the household's new home. If it has left the waiting list
// instead, the lease has to have begun, in a home that's no longer vacant and that nobody else
// lives in. A row that lives there under its id may be the same family, with both cells edited.
fn Plan.has_moved_in(self, offer: Offer, today: Date) -> Bool {
  claim result == shows_move(@register.value, offer, today)

  if @register.still_lists(offer.household, offer.identity) {
    return @register.households[offer.household].lives_in == offer.home
  }

  offer.is_accepted
    and offer.move_in.day_number() <= today.day_number()
    and @register.homes.get(offer.home) is some(home)
    and home.vacant_from is none
    and not @register.households.any(
      (id, other) => id != offer.household and other.lives_in == offer.home
    )
}

// If the files haven't been edited, a restart changes nothing but what has lapsed.
pub proof fn restart_only_lapses(plan: Plan, today: Date) {
  spec current = lapsing.lapse(plan.records(), today)
  spec restored = Plan.restore(plan.register.value, current, today)
  claim restored.offers == plan.offers
  claim restored.history == current.history
  claim restored.withdrawals == plan.withdrawals
  claim every excluded: Exclusion {
    restored.exclusions.has(excluded)
      == (plan.exclusions.has(excluded) and not lapsing.has_lapsed(plan.history, excluded, today))
  }

  prove every _, offer in plan.offers { is_kept(restored, offer) } by {
    is_restored(plan, restored, offer)
  }
}

// An offer is restored because the one above it in its chain is.
proof fn is_restored(plan: Plan, restored: Plan, offer: Offer) {
  require identical(restored.register.value, plan.register.value) and is_kept(plan, offer)
  require every _, kept in restored.offers { is_kept(plan, kept) }
  require every _, saved in plan.offers {
    is_kept(restored, saved) or not can_stand(restored, saved)
  }

  decreases dates.days_into_calendar(offer.move_in)

  claim is_kept(restored, offer)

  prove every _, above in plan.offers {
    if above.move_in.day_number() < offer.move_in.day_number() { is_kept(restored, above) }
  } by {
    is_restored(plan, restored, above)
  }
}
