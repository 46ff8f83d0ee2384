// Ending an offer by a refusal, no answer or a withdrawal, which unravels the chain below it.
part of plan

// Records that the household has said no.
pub fn Plan.refuse(edit self, home: HomeId, today: Date) {
  claim fails == not (old @offers).has(home)
  claim if fails { identical(self, old self) }
  claim if succeeds { tells_whom(old self, self, home, :refused, today) }
  claim if succeeds { counts_as_refusal(old self, self, home, :refused) }

  if not @offers.has(home) { fail Obstacle.no_offer }
  @end_as_refusal(home, :refused, today)
}

// Ends an offer whose answer date has passed, with all that a refusal does.
pub fn Plan.close(edit self, home: HomeId, today: Date) {
  claim succeeds == ((old @offers).get(home)?.has_no_answer(today) == true)
  claim if fails { identical(self, old self) }
  claim if succeeds { tells_whom(old self, self, home, :no_answer, today) }
  claim if succeeds { counts_as_refusal(old self, self, home, :no_answer) }

  offer = @offers.get(home) else fail Obstacle.no_offer
  if not offer.has_no_answer(today) { fail Obstacle.not_late }
  @end_as_refusal(home, :no_answer, today)
}

// The household isn't proposed for this home again, and since it stays where it is, the offers
// below are withdrawn.
fn Plan.end_as_refusal(edit self, home: HomeId, cause: Cause, today: Date) {
  proved require @offers.get(home) is some(offer)
    and (cause is :refused or cause is :no_answer and offer.has_no_answer(today))

  household = copy @offers[home].household
  @unravel(home, if cause is :refused { :refused } else { :no_answer }, today)
  @exclusions.push(Exclusion.new(@register.value, home, household, cause))
}

// Takes an offer back, with those below it. The same household is proposed again unless a better
// one has become free, so this is no way around `pass_over`.
pub fn Plan.withdraw(edit self, home: HomeId, reason: VisibleReason, today: Date) {
  claim fails == not (old @offers).has(home)
  claim if fails { identical(self, old self) }
  claim if succeeds { is_unraveled(old @offers, @offers, home) }
  claim if succeeds { tells_whom(old self, self, home, :withdrawn(reason), today) }
  claim @exclusions == old @exclusions
  claim every id, offer in old @offers {
    @offers.has(id) or is_back_in_line(old self, self, offer.household)
  }

  if not @offers.has(home) { fail Obstacle.no_offer }
  @unravel(home, :withdrawn(reason), today)
}

fn Plan.unravel(edit self, top: HomeId, event: Event, today: Date) {
  proved require event is :refused | :withdrawn(_)
    or event is :no_answer and @offers.get(top) is some(late) and late.has_no_answer(today)
  claim is_unraveled(old @offers, @offers, top)
  claim tells_whom(old self, self, top, event, today)
  claim @exclusions == old @exclusions

  removed = chain.remove_from(edit @offers, top)
  entries = removed.map(offer => {
    offer.entry(@register.value, if offer.home == top { event } else { :unraveled(top) }, today)
  })

  @history.append(entries)
  for at, offer in removed {
    invariant keeps_letters(@withdrawals, old @withdrawals)
    invariant every other: Offer {
      letters_for(@withdrawals, other) - letters_for(old @withdrawals, other)
        == if other.is_known() and not (other.home == top and event is :refused) {
          removed[..at].count(each => each == other)
        } else {
          0
        }
    }

    if not offer.is_known() or offer.home == top and event is :refused { continue }
    ground: Ground = if offer.home != top {
      :fell_through
    } else if event is :no_answer {
      :no_answer
    } else {
      :withdrawn
    }

    @withdrawals.push(offer.withdrawal(@register.value, ground))
  }
}

// Says whether the offer for `top` has gone with those below it, and only its own household has
// been taken out of a queue.
spec fn counts_as_refusal(before: Plan, after: Plan, top: HomeId, cause: Cause) -> Bool {
  household = before.offers.get(top)?.household else return false
  identity = after.register.identity_of(household)
  is_unraveled(before.offers, after.offers, top)
    and after.exclusions
      == before.exclusions + [Exclusion { home: top, household, identity, cause }]
    and every home, offer in before.offers {
      home == top or after.offers.has(home) or is_back_in_line(before, after, offer.household)
    }
}

// Says whether the household is a candidate for every home that it's eligible for, apart from those
// that it had already refused or been passed over for, unless it had already moved.
spec fn is_back_in_line(before: Plan, after: Plan, id: HouseholdId) -> Bool {
  household = before.register.households.get(id) else return false
  before.moved.has(id) or every _, home in before.register.homes {
    is_candidate(after, home, id)
      or not is_suitable(before.register.rules, home, household)
      or is_excluded(before, home.id, id)
  }
}

// Says whether the history has gained one line for each offer that has gone, and no other. The line
// for `top` has the event, and those below it say where the chain broke.
spec fn tells_whom(before: Plan, after: Plan, top: HomeId, event: Event, today: Date) -> Bool {
  after.history.size - before.history.size == before.offers.size - after.offers.size
    and every home, offer in before.offers {
      after.offers.has(home) or any entry in added(before.history, after.history) {
        entry.date == today
          and entry.home == home
          and entry.household == offer.household
          and entry.event == if home == top { event } else { :unraveled(top) }
      }
    }
}
