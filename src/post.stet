// The letters that are due, which are all sent together.
import time { Date }
import ./outline { Row }
import ./plan { Plan }
import ./records { Offer, Withdrawal }
import ./register { HomeId }

// One day's letters. Each offer is as it will be recorded, with its date to answer by.
pub data Post { day: Date, withdrawals: List<Withdrawal>, offers: List<Offer>, held_back: Size }

pub fn Post.size(self) -> Int { @withdrawals.size + @offers.size }

pub fn count_due(plan: Plan, rows: [Row], today: Date) -> Int {
  plan.withdrawals.size + unsent(rows, today).due.size
}

// Records every letter that's due as sent, and returns them. The rows are the plan's outline.
pub fn send(edit plan: Plan, rows: [Row], today: Date) -> Post {
  withdrawals = plan.send_withdrawals(today)
  Unsent { due, held_back } = unsent(rows, today)
  offers = due.map(home => plan.send_offer(home, today) catch _ { panic("that offer is due") })
  Post { day: today, withdrawals, offers, held_back }
}

data Unsent { due: List<HomeId> = [], held_back: Size = 0 }

// This runs for every frame, so it goes down each chain once and doesn't ask
// `Plan.is_beneath_overdue`.
fn unsent(rows: [Row], today: Date) -> Unsent {
  var found = Unsent {}, is_held_back = false
  for row in rows {
    offer = row.offer else continue
    is_held_back = row.depth > 0 and is_held_back or offer.is_overdue(today)
    if offer.mailing is :sent(_) { continue }
    if is_held_back { found.held_back += 1 } else { found.due.push(row.home) }
  }

  found
}

pub fn describe_held_back(count: Size) -> Text {
  "{count.with_noun("offer is", "offers are")} held back by an overdue answer."
}
