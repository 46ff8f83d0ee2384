// A refusal or a pass-over lapses after a year. Its age is read from the history, which has always
// recorded the day on which it was made.
import time { Date }
import ./records { Cause, Entry, Event, Exclusion, Records, explains }

const days_in_force = 365

// Returns the day of the latest line that records it. There's one unless offers.json was edited.
spec fn made_on(history: [Entry], excluded: Exclusion) -> Date? {
  line = try history.last()
  if explains(line, excluded) { line.date } else { made_on(history[..history.size - 1], excluded) }
}

pub spec fn has_lapsed(history: [Entry], excluded: Exclusion, today: Date) -> Bool {
  made_on(history, excluded) is some(made) and today.day_number() - made.day_number() > 365
}

// Returns the records without the refusals and pass-overs that have lapsed, and with a line in the
// history for each.
pub fn lapse(saved: Records, today: Date) -> Records {
  spec lapsed = saved.exclusions.filter(excluded => has_lapsed(saved.history, excluded, today))
  claim result.offers == saved.offers and result.withdrawals == saved.withdrawals
  claim result.exclusions
    == saved.exclusions.filter(excluded => not has_lapsed(saved.history, excluded, today))
  claim result.history == saved.history + lapsed.map(excluded => lapse_entry(excluded, today))

  dates = dates_made(saved.history)
  var records = Records { ..saved, exclusions: [] }
  for excluded in saved.exclusions {
    if dates.get(excluded) is some(made)
        and today.day_number() - made.day_number() > days_in_force {
      records.history.push(lapse_entry(excluded, today))
    } else {
      records.exclusions.push(excluded)
    }
  }

  records
}

fn dates_made(history: [Entry]) -> Map<Exclusion, Date> {
  claim every excluded: Exclusion { result.get(excluded) == made_on(history, excluded) }

  var dates = Map<Exclusion, Date>()
  for at, line in history {
    invariant every excluded: Exclusion { dates.get(excluded) == made_on(history[..at], excluded) }

    cause: Cause = match line.event {
      :refused => :refused
      :no_answer => :no_answer
      :passed_over(reason) => :passed_over(reason)
      else => continue
    }

    made = Exclusion { home: line.home, household: line.household, identity: line.identity, cause }
    dates[made] = line.date
  }

  dates
}

fn lapse_entry(excluded: Exclusion, today: Date) -> Entry {
  event: Event = match excluded.cause {
    :refused => :refusal_lapsed
    :no_answer => :no_answer_lapsed
    :passed_over(_) => :pass_over_lapsed
  }

  Entry {
    date: today,
    home: excluded.home,
    household: excluded.household,
    identity: excluded.identity,
    event,
  }
}
