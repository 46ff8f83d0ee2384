// A finished move uses up the household's application. That's read from the history, which has
// always recorded both the move and the day of its offer.
import ./records { Entry }
import ./register { HomeId, HouseholdId, Register }

// Says whether the household that has this id has moved in, and hasn't applied again.
pub spec fn has_moved(register: Register, history: [Entry], id: HouseholdId) -> Bool {
  line = history.last() else return false
  earlier = history[..history.size - 1]
  has_moved(register, earlier, id)
    or line.event is :moved_in
      and line.household == id
      and register.still_lists(id, line.identity)
      and not has_applied_again(register, id, last_offer(earlier, line.home, id) else line)
}

spec fn last_offer(history: [Entry], home: HomeId, id: HouseholdId) -> Entry? {
  line = try history.last()
  if line.event is :offered(_) and line.home == home and line.household == id { return line }
  last_offer(history[..history.size - 1], home, id)
}

fn has_applied_again(register: Register, id: HouseholdId, offered: Entry) -> Bool {
  claim result
    == (register.households.get(id) is some(household)
      and household.since.day_number() > offered.date.day_number()
      and (offered.identity is not some(was) or was.since != household.since))

  since = register.households.get(id)?.since else return false

  // A date that was already in the future at the offer is still the same application.
  since.day_number() > offered.date.day_number() and offered.identity?.since != since
}

pub fn moved_households(register: Register, history: [Entry]) -> Set<HouseholdId> {
  claim every id: HouseholdId { result.has(id) == has_moved(register, history, id) }

  var moved = Set<HouseholdId>(), offers = Map<(HomeId, HouseholdId), Entry>()
  for at, line in history {
    invariant every id: HouseholdId { moved.has(id) == has_moved(register, history[..at], id) }
    invariant every key: (HomeId, HouseholdId) {
      offers.get(key) == last_offer(history[..at], key.0, key.1)
    }

    if line.event is :offered(_) { offers[(line.home, line.household)] = line }
    if line.event is :moved_in and register.still_lists(line.household, line.identity) {
      // The offer is only missing if offers.json was edited, and it can't be later than the move.
      offered = offers.get((line.home, line.household)) else line
      if not has_applied_again(register, line.household, offered) { moved.add(line.household) }
    }
  }

  moved
}
