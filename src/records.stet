// The offers and decisions that the program keeps a record of.
import time { Date }
import ./register { HomeId, HouseholdId }

// A tenant's old home, and the first day on which it will be empty.
pub data Vacancy { home: HomeId, vacant_from: Date }

pub data Offer {
  home: HomeId,
  household: HouseholdId,
  made_on: Date,
  move_in: Date,
  // This is none for an applicant from outside, who ends the chain.
  frees: Vacancy?,
}
