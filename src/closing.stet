// Closes the offers that have had no answer, in all chains at once.
import time { Date }
import ./plan { Plan }

// An offer only depends on ones with earlier moving dates. So one that lies beneath another with no
// answer has been withdrawn before its turn comes, and costs its household nothing. The home
// settles a tie, so that a restart doesn't change the order of the letters.
pub fn close_unanswered(edit plan: Plan, today: Date) {
  for offer in plan.offers.values().sorted_by(offer => (offer.move_in.day_number(), offer.home)) {
    if not offer.has_no_answer(today) or not plan.offers.has(offer.home) { continue }
    plan.close(offer.home, today) catch _ { panic("that offer has had no answer") }
  }
}
