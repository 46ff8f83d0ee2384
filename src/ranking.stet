// Who is eligible for a home, and in what order. This depends on the association's files alone, so
// nothing that happens to an offer can change anyone's rank.
import unicode
import ./register { Home, Household, HouseholdId, Register }
import ./rules { Priority, Rules }

// Says whether the home meets each of the household's wishes, has room for it, and isn't its own.
pub spec fn is_suitable(rules: Rules, home: Home, household: Household) -> Bool {
  wishes = household.wishes
  (wishes.min_rooms else 1) <= home.rooms <= (wishes.max_rooms else home.rooms)
    and home.rent <= (wishes.max_rent else home.rent)
    and (home.is_step_free or not wishes.needs_step_free)
    and (wishes.estate_keys.size == 0 or any key in wishes.estate_keys { key == home.estate_key })
    and (rules.people_per_room is not some(limit) or household.people <= limit * home.rooms)
    and household.lives_in != home.id
}

pub fn is_eligible(register: Register, home: Home, household: Household) -> Bool {
  claim result == is_suitable(register.rules, home, household)

  // Nobody is offered the home that they live in, or one that they can't afford or get into.
  claim if result {
    household.lives_in != home.id
      and (household.wishes.max_rent is not some(limit) or home.rent <= limit)
      and (home.is_step_free or not household.wishes.needs_step_free)
  }

  wishes = household.wishes
  if wishes.min_rooms is some(fewest) and home.rooms < fewest { return false }
  if wishes.max_rooms is some(most) and home.rooms > most { return false }
  if wishes.max_rent is some(limit) and home.rent > limit { return false }
  if wishes.needs_step_free and not home.is_step_free { return false }
  if register.rules.people_per_room is some(limit)
      and i128(household.people) > i128(limit) * home.rooms {
    return false
  }

  household.lives_in != home.id
    and (wishes.estate_keys.is_empty() or wishes.estate_keys.has(home.estate_key))
}

fn has_priority(register: Register, priority: Priority, home: Home, household: Household) -> Bool {
  spec is_large_enough = home.rooms >= priority.from_rooms
  claim if priority.who is :group(key) {
    result == (is_large_enough and any own in household.group_keys { own == key })
  }

  claim if priority.who is :tenants {
    result == (is_large_enough and household.lives_in is not none)
  }

  claim if priority.who is :tenants_of_the_estate {
    result
      == (is_large_enough and any _, current in register.homes {
        household.lives_in == current.id and current.estate_key == home.estate_key
      })
  }

  if home.rooms < priority.from_rooms { return false }
  match priority.who {
    :group(key) => household.group_keys.has(key)
    :tenants => household.lives_in is not none
    :tenants_of_the_estate => household.lives_in is some(id)
      and register.homes.get(id) is some(current)
      and current.estate_key == home.estate_key
  }
}

// Returns the position of the highest priority that the household has for this home. For one that
// has none, that's the position after the last.
pub fn tier(register: Register, home: Home, household: Household) -> Size {
  spec priorities = register.rules.priorities
  claim result <= priorities.size
  claim result == priorities.size or has_priority(register, priorities[result], home, household)
  claim every higher in 0..result {
    not has_priority(register, priorities[higher], home, household)
  }

  register.rules.priorities.find_where(
    priority => has_priority(register, priority, home, household)
  ) else register.rules.priorities.size
}

// Says whether `a` has a better claim to the home than `b`: a higher priority, or else more
// seniority, or else an id with fewer characters, or else a lower one.
pub spec fn outranks(register: Register, home: Home, a: Household, b: Household) -> Bool {
  (tier_a, tier_b) = (tier(register, home, a), tier(register, home, b))
  if tier_a != tier_b { return tier_a < tier_b }
  if a.since != b.since { return a.since.day_number() < b.since.day_number() }
  (length_a, length_b) = (unicode.grapheme_count(Text(a.id)), unicode.grapheme_count(Text(b.id)))
  if length_a != length_b { return length_a < length_b }
  a.id < b.id
}

// Keys are compared field by field, and the lowest comes first. The id settles a tie, so that
// sorting the spreadsheet changes nothing. Its length is there to put 9 before 10.
data SortKey { tier: Int, since_day: Int, id_length: Int, id: HouseholdId }

SortKey is Ordered

fn sort_key(register: Register, home: Home, household: Household) -> SortKey {
  SortKey {
    tier: tier(register, home, household),
    since_day: household.since.day_number(),
    id_length: unicode.grapheme_count(Text(household.id)),
    id: household.id,
  }
}

spec fn is_key_of_eligible(register: Register, home: Home, key: SortKey) -> Bool {
  household = register.households.get(key.id) else return false
  is_suitable(register.rules, home, household)
    and key.tier == tier(register, home, household)
    and key.since_day == household.since.day_number()
    and key.id_length == unicode.grapheme_count(Text(key.id))
}

// Returns everyone who is eligible for the home, from the highest rank down.
pub fn queue(register: Register, home: Home) -> List<HouseholdId> {
  claim every id: HouseholdId {
    result.has(id)
      == (register.households.get(id) is some(household)
        and is_suitable(register.rules, home, household))
  }

  claim every later, id in result {
    every ahead in result[..later] {
      not outranks(register, home, register.households[id], register.households[ahead])
    }
  }

  var keys = List<SortKey>()
  for _, household in register.households {
    invariant every key in keys { is_key_of_eligible(register, home, key) }
    invariant every id, other in register.households {
      _rest.has(id)
        or not is_suitable(register.rules, home, other)
        or any key in keys { key.id == id }
    }

    if is_eligible(register, home, household) { keys.push(sort_key(register, home, household)) }
  }

  keys.sort()
  prove every key in keys { is_key_of_eligible(register, home, key) }
  keys.map(key => key.id)
}

// Returns the first in the home's queue who isn't in `unavailable`, without sorting the rest.
pub fn first_in_line(
  register: Register,
  home: Home,
  unavailable: Set<HouseholdId>,
) -> HouseholdId? {
  claim if result is some(id) {
    register.households.get(id) is some(chosen)
      and is_eligible(register, home, chosen)
      and not unavailable.has(id)
  }

  claim every id, other in register.households {
    if is_eligible(register, home, other) and not unavailable.has(id) {
      result is some(first) and not outranks(register, home, other, register.households[first])
    }
  }

  var best: SortKey? = none
  for id, household in register.households {
    invariant if best is some(leader) {
      register.households.get(leader.id) is some(chosen)
        and is_eligible(register, home, chosen)
        and not unavailable.has(leader.id)
        and leader == sort_key(register, home, chosen)
    }

    invariant every seen, other in register.households {
      if not _rest.has(seen) and is_eligible(register, home, other) and not unavailable.has(seen) {
        best is some(leader) and leader <= sort_key(register, home, other)
      }
    }

    if not is_eligible(register, home, household) { continue }
    key = sort_key(register, home, household)
    if (best is not some(leader) or key < leader) and not unavailable.has(id) { best = key }
  }

  best.map(key => key.id)
}
