// Closes the offers that have had no answer, in all chains at once.
import time { Date }
import ./chain { has_lost_offer_above, is_unraveled }
import ./dates
import ./plan { Plan }
import ./records { Exclusion, Offer }
import ./register { HomeId }

// An offer only depends on ones with earlier moving dates. So one that lies beneath another with no
// answer has been withdrawn before its turn comes, and costs its household nothing. The home
// settles a tie, so that a restart doesn't change the order of the letters.
pub fn close_unanswered(edit plan: Plan, today: Date) {
  claim every _, offer in plan.offers { not offer.has_no_answer(today) }
  claim spares_the_rest((old plan).offers, plan.offers, today)
  claim every excluded in plan.exclusions {
    (old plan).exclusions.has(excluded)
      or is_to_blame((old plan).offers, plan.offers, excluded, today)
  }

  offers = plan.offers.values().sorted_by(offer => (offer.move_in.day_number(), offer.home))
  for at, offer in offers {
    invariant spares_the_rest((old plan).offers, plan.offers, today)
    invariant every seen in offers[..at] {
      not (seen.has_no_answer(today) and plan.offers.has(seen.home))
    }

    invariant every excluded in plan.exclusions {
      (old plan).exclusions.has(excluded)
        or is_to_blame((old plan).offers, plan.offers, excluded, today)
          and any seen in offers[..at] { seen.home == excluded.home }
    }

    if not offer.has_no_answer(today) or not plan.offers.has(offer.home) { continue }
    prove (old plan).offers.get(offer.home) == offer
    prove every seen in offers[..at] {
      (old plan).offers.get(seen.home) == seen
        and seen.move_in.day_number() <= offer.move_in.day_number()
    }

    spec before = plan
    plan.close(offer.home, today) catch _ { panic("that offer has had no answer") }
    proof closes_one(old plan, before, plan.offers, offer, today)
  }
}

// Says whether each offer is as it was, unless it had no answer or depended on one that has gone.
spec fn spares_the_rest(
  before: Map<HomeId, Offer>,
  after: Map<HomeId, Offer>,
  today: Date,
) -> Bool {
  (every home, offer in after { before.get(home) == offer }) and every home, offer in before {
    after.has(home) or offer.has_no_answer(today) or has_lost_offer_above(before, after, home)
  }
}

// Says whether the household's own answer is late, and any offer above it still stands.
spec fn is_to_blame(
  before: Map<HomeId, Offer>,
  after: Map<HomeId, Offer>,
  excluded: Exclusion,
  today: Date,
) -> Bool {
  before.get(excluded.home) is some(offer)
    and offer.household == excluded.household
    and offer.has_no_answer(today)
    and not has_lost_offer_above(before, after, excluded.home)
}

// Closing an offer leaves standing whatever lies above it, or above an earlier one.
proof fn closes_one(start: Plan, before: Plan, after: Map<HomeId, Offer>, top: Offer, today: Date) {
  require identical(start.register, before.register)
  require spares_the_rest(start.offers, before.offers, today)
  require before.offers.get(top.home) == top and top.has_no_answer(today)
  require is_unraveled(before.offers, after, top.home)

  claim spares_the_rest(start.offers, after, today)
  claim not has_lost_offer_above(start.offers, after, top.home)
  claim every home, offer in start.offers {
    if offer.move_in.day_number() <= top.move_in.day_number()
        and not has_lost_offer_above(start.offers, before.offers, home) {
      not has_lost_offer_above(start.offers, after, home)
    }
  }

  prove every home, offer in before.offers {
    after.has(home) or top.move_in.day_number() <= offer.move_in.day_number()
  } by {
    ends_no_earlier_move(before, after, top, offer)
  }
}

proof fn ends_no_earlier_move(before: Plan, after: Map<HomeId, Offer>, top: Offer, offer: Offer) {
  require before.offers.get(top.home) == top and before.offers.get(offer.home) == offer
  require is_unraveled(before.offers, after, top.home)
  decreases dates.days_into_calendar(offer.move_in)

  claim after.has(offer.home) or top.move_in.day_number() <= offer.move_in.day_number()

  prove every _, above in before.offers {
    if above.move_in.day_number() < offer.move_in.day_number() {
      after.has(above.home) or top.move_in.day_number() <= above.move_in.day_number()
    }
  } by {
    ends_no_earlier_move(before, after, top, above)
  }
}
