// What the association's files say about its homes and applicants. The program never changes any of
// it. Estates and groups are compared by their `unicode.name_key`.
import time { Date }
import ./rules { Count, Days, Rules }

pub type HomeId = distinct Text
pub type HouseholdId = distinct Text
pub type Kroner = Int where it >= 0, "can't be negative"

pub data Home {
  id: HomeId,
  address: Text,
  estate: Text,
  estate_key: Text,
  rooms: Count,
  rent: Kroner,
  is_step_free: Bool = false,
  // The first day on which it's empty. This is none for a home that nobody has given notice on.
  vacant_from: Date? = none,
  // This replaces the association's usual time for repainting.
  repaint_days: Days? = none,
}

// A wish that's none or empty rules nothing out.
pub data Wishes {
  min_rooms: Count? = none,
  max_rooms: Count? = none,
  max_rent: Kroner? = none,
  estate_keys: List<Text> = [],
  needs_step_free: Bool = false,
}

pub data Household {
  id: HouseholdId,
  name: Text,
  // The day that it joined the waiting list, which is its seniority.
  since: Date,
  people: Count,
  // This is none for an applicant from outside the association.
  lives_in: HomeId? = none,
  group_keys: List<Text> = [],
  wishes: Wishes = Wishes {},
}

// What tells a household from a later one that's given the same id.
pub data Identity { name: Text, since: Date }

pub type Register {
  pub readonly rules: Rules,
  pub readonly homes: Map<HomeId, Home>,
  pub readonly households: Map<HouseholdId, Household>,
}
  claim every id, home in @homes { home.id == id }
  claim every id, household in @households { household.id == id }

  // Nobody lives in a home that's listed as vacant.
  claim every _, household in @households {
    household.lives_in is not some(id) or @homes.get(id) is some(home) and home.vacant_from is none
  }

  // No two households share a home, so it's empty once one has left it.
  claim every a, first in @households {
    every b, second in @households {
      a == b or first.lives_in is none or first.lives_in != second.lives_in
    }
  }

// Says whether each household that's a tenant has one of these homes, which isn't vacant, and
// whether no two have the same id or home.
pub spec fn fit_together(homes: [Home], households: [Household]) -> Bool {
  (every household in households {
    household.lives_in is not some(id)
      or any home in homes { home.id == id and home.vacant_from is none }
  })
    and every a, first in households {
      every b, second in households {
        a == b
          or first.id != second.id and (first.lives_in is none or first.lives_in != second.lives_in)
      }
    }
}

pub spec fn has_unique_ids(homes: [Home]) -> Bool {
  every a, first in homes {
    every b, second in homes { a == b or first.id != second.id }
  }
}

pub fn Register.new(take rules: Rules, homes: [Home], households: [Household]) -> Register {
  proved require has_unique_ids(homes) and fit_together(homes, households)
  claim every household in households { result.households.get(household.id) == household }
  claim every home in homes { result.homes.get(home.id) == home }

  Register {
    rules,
    homes: Map.of(homes, home => (home.id, home)),
    households: Map.of(households, household => (household.id, household)),
  }
}

pub fn Register.identity_of(self, id: HouseholdId) -> Identity? {
  @households.get(id).map(household => Identity { name: household.name, since: household.since })
}

// Says whether the household that had this id and identity is still on the list. A change to just
// one of its name and its date is a correction. A record that has no identity goes by the id alone.
pub fn Register.still_lists(self, id: HouseholdId, identity: Identity?) -> Bool {
  claim result
    == (@households.get(id) is some(now)
      and not (identity is some(was) and now.name != was.name and now.since != was.since))

  household = @households.get(id) else return false
  was = identity else return true
  household.name == was.name or household.since == was.since
}

// This has any correction that has been made since, and is never a newcomer's identity.
pub fn Register.latest_identity(self, id: HouseholdId, was: Identity?) -> Identity? {
  if @still_lists(id, was) { @identity_of(id) } else { was }
}

// Returns each group that has a priority and no applicant, once.
pub fn Register.empty_groups(self) -> List<Text> {
  claim every key: Text {
    result.has(key)
      == ((any priority in @rules.priorities { priority.who == :group(key) })
        and every _, household in @households { not household.group_keys.has(key) })
  }

  var empty = List<Text>()
  for key in @rules.group_keys() {
    if not @households.any((_, household) => household.group_keys.has(key)) {
      empty.push_unique(key)
    }
  }

  empty
}

// Returns the name of whoever has this id now. A record may be older than that, so it goes by
// `latest_name`, which only comes here for one that was saved without a name.
pub fn Register.name_of(self, id: HouseholdId) -> Text {
  if @households.get(id) is some(household) { household.name } else { "applicant {id}" }
}

// A household that's still on the list goes by its present name, which may have been corrected.
pub fn Register.latest_name(self, id: HouseholdId, was: Identity?) -> Text {
  @latest_identity(id, was)?.name else @name_of(id)
}
