// When a home is ready, and when someone can move in. Such a date is none if it would fall after
// the year 9999, which some registers use to mean "not known".
import time { Date }
import ./register { Home }
import ./rules { Rules }

// A proof that goes up a chain needs a number that falls with each earlier move, and is never
// negative. `day_number` counts from 1970, which is 719,528 days after the calendar's first day.
pub spec fn days_into_calendar(date: Date) -> Int { date.day_number() + 719_528 }

// Says whether a home that's empty from `vacant_from` has been repainted by `date`.
pub spec fn is_ready(rules: Rules, home: Home, vacant_from: Date, date: Date) -> Bool {
  vacant_from.day_number() + (home.repaint_days else rules.repaint_days) <= date.day_number()
}

pub fn ready_date(rules: Rules, home: Home, vacant_from: Date) -> Date? {
  claim every date: Date {
    is_ready(rules, home, vacant_from, date)
      == (result is some(ready) and ready.day_number() <= date.day_number())
  }

  vacant_from.plus_days(home.repaint_days else rules.repaint_days)
}

// Says whether a lease may begin on `date`, with enough notice from today.
pub spec fn is_lease_day(rules: Rules, today: Date, date: Date) -> Bool {
  date.day_number() >= today.day_number() + rules.notice_days
    and (rules.move_in_days.is_empty() or rules.move_in_days.has(date.day))
}

// Returns the first day on which a lease may begin, once the home is ready and the household has
// had its notice.
pub fn moving_date(rules: Rules, ready: Date, today: Date) -> Date? {
  claim if result is some(moving) {
    moving.day_number() >= ready.day_number() and is_lease_day(rules, today, moving)
  }

  claim every other: Date {
    if other.day_number() >= ready.day_number() and is_lease_day(rules, today, other) {
      result is some(moving) and moving.day_number() <= other.day_number()
    }
  }

  var date = try today.plus_days(rules.notice_days)
  if date.day_number() < ready.day_number() { date = ready }
  while not rules.begins_leases_on(date.day) {
    invariant every other: Date {
      if other.day_number() >= ready.day_number() and is_lease_day(rules, today, other) {
        date.day_number() <= other.day_number()
      }
    }

    date = try date.plus_days(1)
  }

  date
}

// Returns the date for an answer to an offer that's sent today, or none if the rules have none.
pub fn answer_date(rules: Rules, today: Date, move_in: Date) -> Date? {
  claim if rules.answer_days is some(days) {
    result is some(date)
      and date.day_number() == min(today.day_number() + days, move_in.day_number())
  } else {
    result is none
  }

  days = try rules.answer_days
  if today.plus_days(days) is some(date) and date.day_number() < move_in.day_number() {
    return date
  }

  move_in
}

// As in "1 Mar 2027".
pub fn short(date: Date) -> Text {
  "{date.day} {time.month_names[date.month - 1].first_bytes(3)} {date.year}"
}
