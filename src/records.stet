// The offers and decisions that the program keeps a record of. Each has its household's identity as
// it was then, unless it was saved before identities were.
import json { Json }
import time { Date }
import unicode
import ./register { HomeId, HouseholdId, Identity, Register }

pub type Reason = Text where not unicode.trim(it).is_empty(), "can't be blank"

// What a decision needs. A saved reason may be one that can't be seen, and still has to be read.
pub type VisibleReason = Reason where it.chars.any(char => is_visible(char))

// Unicode counts the empty Braille cell and the null notehead as symbols, though they're blank.
fn is_visible(char: Char) -> Bool {
  unicode.is_printable(char)
    and unicode.char_width(char) > 0
    and not unicode.is_default_ignorable(char)
    and char is not ' ' | '\u{2800}' | '\u{1d159}'
}

// A tenant's old home, and the first day on which it will be empty.
pub data Vacancy { home: HomeId, vacant_from: Date }

// Whether an offer's letter has been posted, and the date in it.
pub type Mailing =
  | unsent
  | sent(answer_by: Date?)
  // The move has been put off since a letter was posted. So the household knows of the offer, and
  // needs a new letter.
  | outdated

pub data Offer {
  home: HomeId,
  household: HouseholdId,
  identity: Identity?,
  made_on: Date,
  move_in: Date,
  // This is none for an applicant from outside, who ends the chain.
  frees: Vacancy?,
  is_accepted: Bool = false,
  // The default is for offers that were saved before the post was recorded.
  mailing: Mailing = :sent(none),
}

// Says whether the date in its letter has passed without an answer.
pub fn Offer.has_no_answer(self, today: Date) -> Bool {
  claim result
    == (not @is_accepted
      and @mailing is :sent(some(date))
      and date.day_number() < today.day_number())

  @awaited_by() is some(date) and date.day_number() < today.day_number()
}

// Says whether its moving date has passed without an answer.
pub fn Offer.is_overdue(self, today: Date) -> Bool {
  not @is_accepted and @move_in.day_number() < today.day_number()
}

// Returns the date by which its letter asked for an answer, unless that has come.
pub fn Offer.awaited_by(self) -> Date? {
  if not @is_accepted and @mailing is :sent(answer_by) { answer_by } else { none }
}

// Says whether its household has heard of it.
pub fn Offer.is_known(self) -> Bool {
  claim result == (@is_accepted or @mailing is :sent(_) | :outdated)

  @is_accepted or @mailing is not :unsent
}

// All that a withdrawal letter says about why. A typed reason is only for the history.
pub type Ground = withdrawn | fell_through | no_answer

// A letter that's due, because we ended an offer that its household knew of. The identity is the
// household's when the offer ended.
pub data Withdrawal { offer: Offer, identity: Identity?, ground: Ground }

pub type Cause = passed_over(Reason) | refused | no_answer

// Keeps one household from being proposed for one home. No answer counts as a refusal.
pub data Exclusion { home: HomeId, household: HouseholdId, identity: Identity?, cause: Cause }

// The household has to be on the list, and is recorded as it is today.
pub fn Exclusion.new(
  register: Register,
  home: HomeId,
  household: HouseholdId,
  take cause: Cause,
) -> Exclusion {
  Exclusion { home, household, identity: register.identity_of(household), cause }
}

pub fn Exclusion.binds(self, register: Register, home: HomeId, household: HouseholdId) -> Bool {
  @home == home and @household == household and register.still_lists(household, @identity)
}

pub type Event =
  | offered(move_in: Date)
  | accepted
  | refused
  | withdrawn(Reason)
  // The offer was withdrawn because the one for this home, higher up its chain, had ended.
  | unraveled(from: HomeId)
  | passed_over(Reason)
  | reinstated
  | moved_in
  | refusal_lapsed
  | pass_over_lapsed
  | offer_sent(answer_by: Date?)
  | withdrawal_sent
  | no_answer
  | no_answer_lapsed
  | put_off(from: Date, to: Date)

// A line of the history.
pub data Entry {
  date: Date,
  home: HomeId,
  household: HouseholdId,
  identity: Identity?,
  event: Event,
}

// The household has to be on the list, and is recorded as it is today. `Offer.entry` also allows
// for one that has left.
pub fn Entry.new(
  register: Register,
  home: HomeId,
  household: HouseholdId,
  take event: Event,
  date: Date,
) -> Entry {
  Entry { date, home, household, identity: register.identity_of(household), event }
}

// Says whether the line records this refusal or pass-over.
pub spec fn explains(entry: Entry, excluded: Exclusion) -> Bool {
  entry.home == excluded.home
    and entry.household == excluded.household
    and entry.identity == excluded.identity
    and match excluded.cause {
      :passed_over(reason) => entry.event == :passed_over(reason)
      :refused => entry.event == :refused
      :no_answer => entry.event == :no_answer
    }
}

// All that's saved between runs.
pub data Records {
  offers: List<Offer>,
  exclusions: List<Exclusion>,
  history: List<Entry>,
  withdrawals: List<Withdrawal> = [],
}

pub Records is Json { is_saved = true }

pub fn Offer.entry(self, register: Register, take event: Event, date: Date) -> Entry {
  identity = register.latest_identity(@household, @identity)
  Entry { date, home: @home, household: @household, identity, event }
}

pub fn Offer.withdrawal(self, register: Register, ground: Ground) -> Withdrawal {
  Withdrawal { offer: self, identity: register.latest_identity(@household, @identity), ground }
}

pub fn Withdrawal.sent_entry(self, register: Register, date: Date) -> Entry {
  identity = register.latest_identity(@offer.household, @identity)
  Entry { date, home: @offer.home, household: @offer.household, identity, event: :withdrawal_sent }
}
