// A chain is an offer, the offer for the home that it frees, and so on down.
import time { Date }
import ./dates
import ./records { Offer }
import ./register { HomeId }

// Says whether the offer is overdue, or depends on one that is. Its move can't happen as planned,
// so its letter isn't sent.
pub spec fn is_held_back(offers: Map<HomeId, Offer>, offer: Offer, today: Date) -> Bool {
  decreases dates.days_into_calendar(offer.move_in)

  not offer.is_accepted and offer.move_in.day_number() < today.day_number()
    or any _, above in offers {
      above.frees?.home == offer.home
        and above.move_in.day_number() < offer.move_in.day_number()
        and is_held_back(offers, above, today)
    }
}

// Says whether an offer further up the home's chain is overdue.
pub spec fn is_beneath_overdue(offers: Map<HomeId, Offer>, home: HomeId, today: Date) -> Bool {
  any _, above in offers {
    above.frees?.home == home and is_held_back(offers, above, today)
  }
}

// Says whether `after` is `before` without the offer for `top` and those that depended on it.
pub spec fn is_unraveled(
  before: Map<HomeId, Offer>,
  after: Map<HomeId, Offer>,
  top: HomeId,
) -> Bool {
  not after.has(top)
    and (every home, offer in after { before.get(home) == offer })
    and (every home, offer in before {
      after.has(home) or offer.frees is not some(freed) or not after.has(freed.home)
    })
    and every home, _ in before {
      after.has(home) or home == top or has_lost_offer_above(before, after, home)
    }
}

// Says whether the offer that freed this home has gone.
pub spec fn has_lost_offer_above(
  before: Map<HomeId, Offer>,
  after: Map<HomeId, Offer>,
  home: HomeId,
) -> Bool {
  any id, above in before { above.frees?.home == home and not after.has(id) }
}

// Says whether `removed` has each offer that has gone, once, and no other.
spec fn lists_removed(
  before: Map<HomeId, Offer>,
  after: Map<HomeId, Offer>,
  removed: [Offer],
) -> Bool {
  removed.size == before.size - after.size
    and (every home, offer in before { after.has(home) or removed.has(offer) })
    and every offer in removed {
      any home, was in before { was == offer and not after.has(home) }
    }
}

// Removes the offer for `top` and each one below it, and returns them from the top down.
pub fn remove_from(edit offers: Map<HomeId, Offer>, top: HomeId) -> List<Offer> {
  proved require every home, offer in offers { offer.home == home }
  claim is_unraveled(old offers, offers, top)
  claim lists_removed(old offers, offers, result)
  claim every offer: Offer { result.count(each => each == offer) <= 1 }

  var removed = List<Offer>(), next: HomeId? = top
  while next is some(home) and offers.has(home) {
    invariant next == top or not offers.has(top)
    invariant every id, offer in offers { (old offers).get(id) == offer }
    invariant every id, offer in old offers {
      offers.has(id)
        or offer.frees is not some(freed)
        or not offers.has(freed.home)
        or next == freed.home
    }

    invariant every offer: Offer {
      removed.count(each => each == offer) <= if offers.has(offer.home) { 0 } else { 1 }
    }

    invariant next is not some(id) or id == top or has_lost_offer_above(old offers, offers, id)

    offer = offers.swap_remove(home) else panic("the loop has tested that it's there")
    next = offer.frees?.home
    removed.push(offer)
  }

  removed
}
