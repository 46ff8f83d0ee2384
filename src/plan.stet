// The offers that stand, and the only ways to change them.
import time { Date }
import ./chain { is_beneath_overdue, is_held_back, is_unraveled }
import ./dates { is_ready }
import ./lapsing
import ./moves { has_moved }
import ./ranking { is_suitable, outranks }
import ./records {
  Cause, Entry, Event, Exclusion, Ground, Mailing, Offer, Reason, Records, Vacancy, VisibleReason,
  Withdrawal, explains,
}
import ./register { Home, HomeId, Household, HouseholdId, Identity, Register }
import ./rules { Rules }

part plan/terms
part plan/vacancies
part plan/proposals
part plan/offering
part plan/restoring

const most_days_put_off = 90

pub table Obstacle | message: Str {
  not_vacant       | "That home isn't becoming vacant."
  already_offered  | "That home already has an offer."
  beneath_overdue  | "An offer above is overdue. Record its answer first, or withdraw it."
  nobody_eligible  | "No eligible applicant is free for that home."
  no_offer         | "That home has no offer."
  already_accepted | "That offer has already been accepted."
  already_sent     | "That offer has already been sent."
  held_back        | "That offer is overdue, or depends on one that is."
  not_late         | "No answer to that offer is late."
  not_excluded     | "That applicant hasn't been taken out of this queue."
  no_date          | "That move would fall after the year 9999."
  not_later        | "The new date must be later than the present moving date."
  not_after_today  | "The new date must be later than today."
  too_much_later   | "A move can be put off by at most 90 days at a time."
  not_a_lease_day  | "Leases don't begin on that day of the month."
  blocks_next_move | "Their home wouldn't be ready for the offer below. Put that off first, or withdraw it."
}

pub type Plan {
  pub readonly register: Frozen<Register>,
  // The key means that a home can't have two offers.
  pub readonly offers: Map<HomeId, Offer> = Map(),
  pub readonly exclusions: List<Exclusion> = [],
  // The oldest comes first.
  pub readonly history: List<Entry> = [],
  // The withdrawal letters that are due. The oldest comes first.
  pub readonly withdrawals: List<Withdrawal> = [],
  // Those whose application a move has used up. Only a start records a move, so it's found there.
  pub readonly moved: Frozen<Set<HouseholdId>> = Frozen.of(Set()),
}
  claim every id, offer in @offers { offer.home == id }

  // No household holds two offers.
  claim every a, first in @offers {
    every b, second in @offers { a == b or first.household != second.household }
  }

  // No offer has passed to someone with both another name and another `since`.
  claim every _, offer in @offers {
    @register.households.get(offer.household) is some(holder)
      and (offer.identity is not some(was) or holder.name == was.name or holder.since == was.since)
  }

  // No home is promised before it's vacant and ready.
  claim every id, offer in @offers { is_ready_by(@register.value, @offers, id, offer.move_in) }

  // An offer frees its household's own home, and only after they've moved.
  claim every _, offer in @offers { frees_own_home(@register.value, offer) }

  // Nothing changes anyone's seniority, wishes or priority, or erases what has been recorded.
  claim every method {
    identical(@register, old @register) and extends(@history, old @history)
  }

  // No decision uses up an application, now or at a later start, and none gives one back.
  claim every method except [restore_offer] {
    identical(@moved, old @moved)
      and every entry in added(old @history, @history) { entry.event is not :moved_in }
  }

  // A new offer leaves a tenant both homes for the moving days, and hasn't been sent. Only putting
  // off a move changes an offer's terms, or the date in a letter that has been sent.
  // A saved offer is restored with the last day that its letter gave, even if the rule has changed.
  claim every method except [add, restore_offer, put_off] {
    every id, offer in @offers {
      if (old @offers).get(id) is some(was) {
        offer == was
          or offer == Offer { ..was, is_accepted: true }
          or was.mailing is not :sent(_) and offer == Offer { ..was, mailing: offer.mailing }
      } else {
        allows_moving_days(@register.rules, offer) and offer.mailing is :unsent
      }
    }
  }

  // A move is never brought forward, and we never forget that a household knows of its offer.
  claim every method {
    every id, was in old @offers {
      @offers.get(id) is not some(offer)
        or offer.move_in.day_number() >= was.move_in.day_number()
          and (offer.is_known() or not was.is_known())
    }
  }

  // Nor is a tenant's last day in their old home.
  claim every method {
    every id, was in old @offers {
      if @offers.get(id) is some(offer) and was.frees is some(promised) {
        offer.frees is some(freed)
          and freed.vacant_from.day_number() >= promised.vacant_from.day_number()
      }
    }
  }

  // No moving date changes without a line in the history and a letter that has to be sent.
  claim every method {
    every id, was in old @offers {
      if @offers.get(id) is some(offer) and offer.move_in != was.move_in {
        offer.mailing is not :sent(_) and any entry in added(old @history, @history) {
          entry.home == id
            and entry.household == offer.household
            and entry.event == :put_off(was.move_in, offer.move_in)
        }
      }
    }
  }

  // Each new offer, refusal, pass-over and line has its household's identity as it is today. Only a
  // withdrawal letter can be for a household that has left the list.
  claim every method except [add, restore_offer, send_withdrawals] {
    (every id, offer in @offers {
      (old @offers).has(id) or identifies(@register.value, offer.household, offer.identity)
    })
      and (every excluded in @exclusions {
        (old @exclusions).has(excluded)
          or identifies(@register.value, excluded.household, excluded.identity)
      })
      and every entry in added(old @history, @history) {
        identifies(@register.value, entry.household, entry.identity)
      }
  }

  // Whichever method makes an offer, it goes to the first in line.
  claim every method except [add, restore_offer] {
    every id, offer in @offers {
      (old @offers).has(id) or is_first(old self, id, offer.household)
    }
  }

  // Nor does it promise a date that rests on an overdue offer.
  claim every method except [add, restore_offer] {
    every id, offer in @offers {
      (old @offers).has(id) or not is_beneath_overdue(old @offers, id, offer.made_on)
    }
  }

  // Nobody loses an offer or is taken out of a queue without a new line in the history.
  claim every method {
    (every id, offer in old @offers {
      @offers.has(id) or any entry in added(old @history, @history) { ends(entry, offer) }
    })
      and every excluded in @exclusions {
        (old @exclusions).has(excluded)
          or any entry in added(old @history, @history) { explains(entry, excluded) }
      }
  }

  // A household that knew of an offer that we've ended gets exactly one letter, and nobody else
  // gets one. It stays due until it's sent.
  claim every method except [restore_offer, send_withdrawals] {
    keeps_letters(@withdrawals, old @withdrawals) and every offer: Offer {
      letters_for(@withdrawals, offer) - letters_for(old @withdrawals, offer)
        == if is_owed(old self, self, offer) { 1 } else { 0 }
    }
  }

  // No offer is closed for no answer until the date in its letter has passed.
  claim every method {
    every entry in added(old @history, @history) {
      entry.event is not :no_answer
        or (old @offers).get(entry.home) is some(offer)
          and offer.household == entry.household
          and not offer.is_accepted
          and offer.mailing is :sent(some(answer_by))
          and answer_by.day_number() < entry.date.day_number()
    }
  }

// Says whether a tenant's last day is the later of the one that they had, and the one that the
// association's moving days give.
spec fn has_later_last_day(rules: Rules, was: Offer, now: Offer) -> Bool {
  now.frees is not some(freed)
    or was.frees is some(promised)
      and freed.vacant_from.day_number()
        == max(promised.vacant_from.day_number(), now.move_in.day_number() + rules.moving_days)
}

// Says whether the offer may be given this moving date today.
spec fn may_be_put_off(plan: Plan, offer: Offer, today: Date, date: Date) -> Bool {
  rules = plan.register.rules
  present = offer.move_in.day_number()
  max(today.day_number(), present) < date.day_number() <= present + 90
    and (rules.move_in_days.is_empty() or rules.move_in_days.has(date.day))
    and (offer.frees is not some(freed) or may_be_left(plan, freed.home, date))
}

// Says whether a tenant who moves on this date is out in time for any offer of their home, and
// before the calendar ends.
spec fn may_be_left(plan: Plan, id: HomeId, date: Date) -> Bool {
  home = plan.register.homes.get(id) else return false
  empty = date.plus_days(plan.register.rules.moving_days) else return false
  plan.offers.get(id) is not some(next) or is_ready(plan.register.rules, home, empty, next.move_in)
}

pub fn Plan.new(take register: Register) -> Plan { Plan { register: Frozen.of(register) } }

// Records that the offer's letter has been posted, and returns the offer as that letter has it.
pub fn Plan.send_offer(edit self, home: HomeId, today: Date) -> Offer {
  claim succeeds
    == ((old @offers).get(home) is some(was)
      and was.mailing is not :sent(_)
      and not is_held_back(old @offers, was, today))
  claim if fails { identical(self, old self) }
  claim if succeeds and (old @offers).get(home) is some(was) {
    answer_by = if was.is_accepted {
      none
    } else {
      dates.answer_date(@register.rules, today, was.move_in)
    }

    identity = @register.identity_of(was.household)
    result == Offer { ..was, mailing: :sent(answer_by) }
      and @offers.get(home) == result
      and @history
        == old @history + [
          Entry {
            date: today,
            home,
            household: was.household,
            identity,
            event: :offer_sent(answer_by),
          },
        ]
  }

  // Nobody is asked to answer by a day that has passed, or that's after their move.
  claim if succeeds and result.mailing is :sent(some(date)) {
    today.day_number() <= date.day_number() <= result.move_in.day_number()
  }

  claim every other: HomeId {
    other == home or @offers.get(other) == (old @offers).get(other)
  }

  claim @exclusions == old @exclusions

  offer = copy @offers.get(home) else fail Obstacle.no_offer
  if offer.mailing is :sent(_) { fail Obstacle.already_sent }
  if offer.is_overdue(today) or @is_beneath_overdue(home, today) { fail Obstacle.held_back }
  answer_by = if offer.is_accepted {
    none
  } else {
    dates.answer_date(@register.rules, today, offer.move_in)
  }

  @offers[home].mailing = :sent(answer_by)
  @history.push(offer.entry(@register.value, :offer_sent(answer_by), today))
  @offers[home]
}

// Records that the withdrawal letters have been posted, and returns them.
pub fn Plan.send_withdrawals(edit self, today: Date) -> List<Withdrawal> {
  claim result == old @withdrawals and @withdrawals.is_empty()
  claim @history == old @history + result.map(letter => letter.sent_entry(@register.value, today))
  claim identical(@offers, old @offers) and @exclusions == old @exclusions

  sent = replace(edit @withdrawals, [])
  @history.append(sent.map(letter => letter.sent_entry(@register.value, today)))
  sent
}

// Gives the offer the later moving date that its household has asked for. Nobody else's date
// changes, so a tenant has to be out in time for any offer of their own home.
pub fn Plan.put_off(edit self, home: HomeId, move_in: Date, today: Date) {
  claim succeeds
    == ((old @offers).get(home) is some(was) and may_be_put_off(old self, was, today, move_in))
  claim if fails { identical(self, old self) }
  claim if succeeds and (old @offers).get(home) is some(was) {
    @offers.get(home) is some(now)
      and now == Offer { ..was, move_in, frees: now.frees, mailing: now.mailing }
      and has_later_last_day(@register.rules, was, now)
      and now.is_known() == was.is_known()
      and @history
        == old @history + [was.entry(@register.value, :put_off(was.move_in, move_in), today)]
  }

  claim every other: HomeId {
    other == home or @offers.get(other) == (old @offers).get(other)
  }

  claim @exclusions == old @exclusions

  offer = copy @offers.get(home) else fail Obstacle.no_offer
  delay = move_in.day_number() - offer.move_in.day_number()
  if delay <= 0 { fail Obstacle.not_later }
  if move_in.day_number() <= today.day_number() { fail Obstacle.not_after_today }
  if delay > most_days_put_off { fail Obstacle.too_much_later }
  if not @register.rules.begins_leases_on(move_in.day) { fail Obstacle.not_a_lease_day }

  // Any offer below was made to fit the promised vacancy, so only a later one can be in its way.
  prove offer.frees is not some(promised) or not @is_too_late_for_offer(promised)
  frees = later_vacancy(offer.frees, @vacancy_left_by(offer.household, move_in))
  if frees is some(vacancy) and @is_too_late_for_offer(vacancy) { fail Obstacle.blocks_next_move }

  mailing: Mailing = if offer.mailing is :unsent { :unsent } else { :outdated }
  @offers[home] = Offer { ..offer, move_in, frees, mailing }
  @history.push(offer.entry(@register.value, :put_off(offer.move_in, move_in), today))
}

// If the moving days have been cut, the last day that the tenant was promised may be the later.
// Both are none for an applicant from outside.
fn later_vacancy(promised: Vacancy?, usual: Vacancy?) -> Vacancy? {
  if promised is some(was)
      and usual is some(now)
      and was.vacant_from.day_number() > now.vacant_from.day_number() {
    promised
  } else {
    usual
  }
}

// Says whether the home has an offer that it wouldn't be ready for, if it were only empty by then.
fn Plan.is_too_late_for_offer(self, vacancy: Vacancy) -> Bool {
  next = @offers.get(vacancy.home) else return false
  ready = dates.ready_date(@register.rules, @register.homes[vacancy.home], vacancy.vacant_from)
  ready is not some(date) or date.day_number() > next.move_in.day_number()
}

// Records that the household has said no.
pub fn Plan.refuse(edit self, home: HomeId, today: Date) {
  claim fails == not (old @offers).has(home)
  claim if fails { identical(self, old self) }
  claim if succeeds { tells_whom(old self, self, home, :refused, today) }
  claim if succeeds { counts_as_refusal(old self, self, home, :refused) }

  if not @offers.has(home) { fail Obstacle.no_offer }
  @end_as_refusal(home, :refused, today)
}

// Ends an offer whose answer date has passed, with all that a refusal does.
pub fn Plan.close(edit self, home: HomeId, today: Date) {
  claim succeeds == ((old @offers).get(home)?.has_no_answer(today) == true)
  claim if fails { identical(self, old self) }
  claim if succeeds { tells_whom(old self, self, home, :no_answer, today) }
  claim if succeeds { counts_as_refusal(old self, self, home, :no_answer) }

  offer = @offers.get(home) else fail Obstacle.no_offer
  if not offer.has_no_answer(today) { fail Obstacle.not_late }
  @end_as_refusal(home, :no_answer, today)
}

// The household isn't proposed for this home again, and since it stays where it is, the offers
// below are withdrawn.
fn Plan.end_as_refusal(edit self, home: HomeId, cause: Cause, today: Date) {
  proved require @offers.get(home) is some(offer)
    and (cause is :refused or cause is :no_answer and offer.has_no_answer(today))

  household = copy @offers[home].household
  @unravel(home, if cause is :refused { :refused } else { :no_answer }, today)
  @exclusions.push(Exclusion.new(@register.value, home, household, cause))
}

// Says whether the offer for `top` has gone with those below it, and only its own household has
// been taken out of a queue.
spec fn counts_as_refusal(before: Plan, after: Plan, top: HomeId, cause: Cause) -> Bool {
  household = before.offers.get(top)?.household else return false
  identity = after.register.identity_of(household)
  is_unraveled(before.offers, after.offers, top)
    and after.exclusions
      == before.exclusions + [Exclusion { home: top, household, identity, cause }]
    and every home, offer in before.offers {
      home == top or after.offers.has(home) or is_back_in_line(before, after, offer.household)
    }
}

// Takes an offer back, with those below it. The same household is proposed again unless a better
// one has become free, so this is no way around `pass_over`.
pub fn Plan.withdraw(edit self, home: HomeId, reason: VisibleReason, today: Date) {
  claim fails == not (old @offers).has(home)
  claim if fails { identical(self, old self) }
  claim if succeeds { is_unraveled(old @offers, @offers, home) }
  claim if succeeds { tells_whom(old self, self, home, :withdrawn(reason), today) }
  claim @exclusions == old @exclusions
  claim every id, offer in old @offers {
    @offers.has(id) or is_back_in_line(old self, self, offer.household)
  }

  if not @offers.has(home) { fail Obstacle.no_offer }
  @unravel(home, :withdrawn(reason), today)
}

// Says whether the household is a candidate for every home that it's eligible for, apart from those
// that it had already refused or been passed over for, unless it had already moved.
spec fn is_back_in_line(before: Plan, after: Plan, id: HouseholdId) -> Bool {
  household = before.register.households.get(id) else return false
  before.moved.has(id) or every _, home in before.register.homes {
    is_candidate(after, home, id)
      or not is_suitable(before.register.rules, home, household)
      or is_excluded(before, home.id, id)
  }
}

// Says whether the history has gained one line for each offer that has gone, and no other. The line
// for `top` has the event, and those below it say where the chain broke.
spec fn tells_whom(before: Plan, after: Plan, top: HomeId, event: Event, today: Date) -> Bool {
  after.history.size - before.history.size == before.offers.size - after.offers.size
    and every home, offer in before.offers {
      after.offers.has(home) or any entry in added(before.history, after.history) {
        entry.date == today
          and entry.home == home
          and entry.household == offer.household
          and entry.event == if home == top { event } else { :unraveled(top) }
      }
    }
}

fn Plan.unravel(edit self, top: HomeId, event: Event, today: Date) {
  proved require event is :refused | :withdrawn(_)
    or event is :no_answer and @offers.get(top) is some(late) and late.has_no_answer(today)
  claim is_unraveled(old @offers, @offers, top)
  claim tells_whom(old self, self, top, event, today)
  claim @exclusions == old @exclusions

  removed = chain.remove_from(edit @offers, top)
  entries = removed.map(offer => {
    offer.entry(@register.value, if offer.home == top { event } else { :unraveled(top) }, today)
  })

  @history.append(entries)
  for at, offer in removed {
    invariant keeps_letters(@withdrawals, old @withdrawals)
    invariant every other: Offer {
      letters_for(@withdrawals, other) - letters_for(old @withdrawals, other)
        == if other.is_known() and not (other.home == top and event is :refused) {
          removed[..at].count(each => each == other)
        } else {
          0
        }
    }

    if not offer.is_known() or offer.home == top and event is :refused { continue }
    ground: Ground = if offer.home != top {
      :fell_through
    } else if event is :no_answer {
      :no_answer
    } else {
      :withdrawn
    }

    @withdrawals.push(offer.withdrawal(@register.value, ground))
  }
}

// Whoever lives in an offered home holds an offer of their own, and moves early enough for the home
// to be repainted between them and the newcomer.
pub proof fn nobody_moves_in_on_a_tenant(plan: Plan, arriving: Offer, tenant: Household) {
  require plan.offers.get(arriving.home) == arriving
  require plan.register.households.get(tenant.id) == tenant and tenant.lives_in == arriving.home

  claim plan.register.homes.get(arriving.home) is some(home) and any _, leaving in plan.offers {
    leaving.household == tenant.id
      and leaving.move_in.day_number() + (home.repaint_days else plan.register.rules.repaint_days)
        < arriving.move_in.day_number()
  }
}
