// The offers that stand, and the rules that every change to them keeps. Only this module and its
// parts can change them.
import time { Date }
import ./chain { is_beneath_overdue, is_held_back, is_unraveled }
import ./dates { is_ready }
import ./lapsing
import ./moves { has_moved }
import ./ranking { is_suitable, outranks }
import ./records {
  Cause, Entry, Event, Exclusion, Ground, Mailing, Offer, Reason, Records, Vacancy, VisibleReason,
  Withdrawal, explains,
}
import ./register { Home, HomeId, Household, HouseholdId, Identity, Register }
import ./rules { Rules }

part plan/terms
part plan/vacancies
part plan/proposals
part plan/offering
part plan/sending
part plan/putting_off
part plan/ending
part plan/restoring

pub table Obstacle | message: Str {
  not_vacant       | "That home isn't becoming vacant."
  already_offered  | "That home already has an offer."
  beneath_overdue  | "An offer above is overdue. Record its answer first, or withdraw it."
  nobody_eligible  | "No eligible applicant is free for that home."
  no_offer         | "That home has no offer."
  already_accepted | "That offer has already been accepted."
  already_sent     | "That offer has already been sent."
  held_back        | "That offer is overdue, or depends on one that is."
  not_late         | "No answer to that offer is late."
  not_excluded     | "That applicant hasn't been taken out of this queue."
  no_date          | "That move would fall after the year 9999."
  not_later        | "The new date must be later than the present moving date."
  not_after_today  | "The new date must be later than today."
  too_much_later   | "A move can be put off by at most 90 days at a time."
  not_a_lease_day  | "Leases don't begin on that day of the month."
  blocks_next_move | "Their home wouldn't be ready for the offer below. Put that off first, or withdraw it."
}

pub type Plan {
  pub readonly register: Frozen<Register>,
  // The key means that a home can't have two offers.
  pub readonly offers: Map<HomeId, Offer> = Map(),
  pub readonly exclusions: List<Exclusion> = [],
  // The oldest comes first.
  pub readonly history: List<Entry> = [],
  // The withdrawal letters that are due. The oldest comes first.
  pub readonly withdrawals: List<Withdrawal> = [],
  // Those whose application a move has used up. Only a start records a move, so it's found there.
  pub readonly moved: Frozen<Set<HouseholdId>> = Frozen.of(Set()),
}
  claim every id, offer in @offers { offer.home == id }

  // No household holds two offers.
  claim every a, first in @offers {
    every b, second in @offers { a == b or first.household != second.household }
  }

  // No offer has passed to someone with both another name and another `since`.
  claim every _, offer in @offers {
    @register.households.get(offer.household) is some(holder)
      and (offer.identity is not some(was) or holder.name == was.name or holder.since == was.since)
  }

  // No home is promised before it's vacant and ready.
  claim every id, offer in @offers { is_ready_by(@register.value, @offers, id, offer.move_in) }

  // An offer frees its household's own home, and only after they've moved.
  claim every _, offer in @offers { frees_own_home(@register.value, offer) }

  // Nothing changes anyone's seniority, wishes or priority, or erases what has been recorded.
  claim every method {
    identical(@register, old @register) and extends(@history, old @history)
  }

  // No decision uses up an application, now or at a later start, and none gives one back.
  claim every method except [restore_offer] {
    identical(@moved, old @moved)
      and every entry in added(old @history, @history) { entry.event is not :moved_in }
  }

  // A move is never brought forward, and we never forget that a household knows of its offer.
  claim every method {
    every id, was in old @offers {
      @offers.get(id) is not some(offer)
        or offer.move_in.day_number() >= was.move_in.day_number()
          and (offer.is_known() or not was.is_known())
    }
  }

  // Nor is a tenant's last day in their old home.
  claim every method {
    every id, was in old @offers {
      if @offers.get(id) is some(offer) and was.frees is some(promised) {
        offer.frees is some(freed)
          and freed.vacant_from.day_number() >= promised.vacant_from.day_number()
      }
    }
  }

  // No moving date changes without a line in the history and a letter that has to be sent.
  claim every method {
    every id, was in old @offers {
      if @offers.get(id) is some(offer) and offer.move_in != was.move_in {
        offer.mailing is not :sent(_) and any entry in added(old @history, @history) {
          entry.home == id
            and entry.household == offer.household
            and entry.event == :put_off(was.move_in, offer.move_in)
        }
      }
    }
  }

  // The next four claims are about how an offer is made, so they leave out `add`, which only stores
  // the one that it's given. Of its two callers, `offer` has to keep them all. `restore_offer` puts
  // back an offer that was made from the files of an earlier day, so it's left out too.

  // A new offer leaves a tenant both homes for the moving days, and hasn't been sent. Only putting
  // off a move changes an offer's terms, or the date in a letter that has been sent.
  // A saved offer is restored with the last day that its letter gave, even if the rule has changed.
  claim every method except [add, restore_offer, put_off] {
    every id, offer in @offers {
      if (old @offers).get(id) is some(was) {
        offer == was
          or offer == Offer { ..was, is_accepted: true }
          or was.mailing is not :sent(_) and offer == Offer { ..was, mailing: offer.mailing }
      } else {
        allows_moving_days(@register.rules, offer) and offer.mailing is :unsent
      }
    }
  }

  // Each new offer, refusal, pass-over and line has its household's identity as it is today. Only a
  // withdrawal letter can be for a household that has left the list.
  claim every method except [add, restore_offer, send_withdrawals] {
    (every id, offer in @offers {
      (old @offers).has(id) or identifies(@register.value, offer.household, offer.identity)
    })
      and (every excluded in @exclusions {
        (old @exclusions).has(excluded)
          or identifies(@register.value, excluded.household, excluded.identity)
      })
      and every entry in added(old @history, @history) {
        identifies(@register.value, entry.household, entry.identity)
      }
  }

  // Whichever method makes an offer, it goes to the first in line.
  claim every method except [add, restore_offer] {
    every id, offer in @offers {
      (old @offers).has(id) or is_first(old self, id, offer.household)
    }
  }

  // Nor does it promise a date that rests on an overdue offer.
  claim every method except [add, restore_offer] {
    every id, offer in @offers {
      (old @offers).has(id) or not is_beneath_overdue(old @offers, id, offer.made_on)
    }
  }

  // Nobody loses an offer or is taken out of a queue without a new line in the history.
  claim every method {
    (every id, offer in old @offers {
      @offers.has(id) or any entry in added(old @history, @history) { ends(entry, offer) }
    })
      and every excluded in @exclusions {
        (old @exclusions).has(excluded)
          or any entry in added(old @history, @history) { explains(entry, excluded) }
      }
  }

  // A household that knew of an offer that we've ended gets exactly one letter, and nobody else
  // gets one. It stays due until it's sent.
  claim every method except [restore_offer, send_withdrawals] {
    keeps_letters(@withdrawals, old @withdrawals) and every offer: Offer {
      letters_for(@withdrawals, offer) - letters_for(old @withdrawals, offer)
        == if is_owed(old self, self, offer) { 1 } else { 0 }
    }
  }

  // No offer is closed for no answer until the date in its letter has passed.
  claim every method {
    every entry in added(old @history, @history) {
      entry.event is not :no_answer
        or (old @offers).get(entry.home) is some(offer)
          and offer.household == entry.household
          and not offer.is_accepted
          and offer.mailing is :sent(some(answer_by))
          and answer_by.day_number() < entry.date.day_number()
    }
  }

// Only tests call this. The program always starts by `Plan.restore`, even with nothing saved.
pub fn Plan.new(take register: Register) -> Plan { Plan { register: Frozen.of(register) } }

fn Plan.add(edit self, offer: Offer) {
  proved require not @offers.has(offer.home)
  proved require every _, other in @offers { other.household != offer.household }
  proved require is_ready_by(@register.value, @offers, offer.home, offer.move_in)
  proved require frees_own_home(@register.value, offer)
  proved require @register.still_lists(offer.household, offer.identity)

  spec before = @offers
  @offers[offer.home] = offer

  // The other offers still have their homes ready, since none has been taken away.
  prove every home, kept in @offers {
    is_ready_by(@register.value, @offers, home, kept.move_in)
  } by {
    stays_ready(@register.value, before, @offers, home, kept.move_in)
  }
}

// More offers can't make a home less ready.
proof fn stays_ready(
  register: Register,
  before: Map<HomeId, Offer>,
  after: Map<HomeId, Offer>,
  id: HomeId,
  date: Date,
) {
  require is_ready_by(register, before, id, date)
  require every home, offer in before { after.get(home) == offer }

  claim is_ready_by(register, after, id, date)
}

// One decision has to stay in this file, or `stet check` takes the claims' terms for unused.
pub fn Plan.accept(edit self, home: HomeId, today: Date) {
  claim succeeds == ((old @offers).get(home)?.is_accepted == false)
  claim if fails { identical(self, old self) }
  claim if succeeds and (old @offers).get(home) is some(was) {
    identity = @register.identity_of(was.household)
    @offers.get(home) == Offer { ..was, is_accepted: true }
      and @history
        == old @history
          + [Entry { date: today, home, household: was.household, identity, event: :accepted }]
  }

  claim every other: HomeId {
    other == home or @offers.get(other) == (old @offers).get(other)
  }

  claim @exclusions == old @exclusions

  offer = copy @offers.get(home) else fail Obstacle.no_offer
  if offer.is_accepted { fail Obstacle.already_accepted }
  @offers[home].is_accepted = true
  @history.push(offer.entry(@register.value, :accepted, today))
}

// Whoever lives in an offered home holds an offer of their own, and moves early enough for the home
// to be repainted between them and the newcomer.
pub proof fn nobody_moves_in_on_a_tenant(plan: Plan, arriving: Offer, tenant: Household) {
  require plan.offers.get(arriving.home) == arriving
  require plan.register.households.get(tenant.id) == tenant and tenant.lives_in == arriving.home

  claim plan.register.homes.get(arriving.home) is some(home) and any _, leaving in plan.offers {
    leaving.household == tenant.id
      and leaving.move_in.day_number() + (home.repaint_days else plan.register.rules.repaint_days)
        < arriving.move_in.day_number()
  }
}
