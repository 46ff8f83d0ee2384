// Puts the history's entries into words.
import ./dates
import ./records { Entry }
import ./register { Register }

pub fn describe(register: Register, entry: Entry) -> Text {
  what = match entry.event {
    :offered(move_in) => "offered, to move in on {dates.short(move_in)}"
    :offer_sent(none) => "offer sent"
    :offer_sent(some(date)) => "offer sent, to answer by {dates.short(date)}"
    :put_off(from, to) => "move put off from {dates.short(from)} to {dates.short(to)}"
    :accepted => "accepted"
    :refused => "refused"
    :no_answer => "no answer"
    :withdrawn(reason) => "offer withdrawn ({reason})"
    :unraveled(top) => "offer withdrawn (the chain broke at {top})"
    :withdrawal_sent => "withdrawal letter sent"
    :passed_over(reason) => "passed over ({reason})"
    :reinstated => "put back in the queue"
    :moved_in => "moved in"
    :refusal_lapsed => "refusal lapsed"
    :no_answer_lapsed => "no answer lapsed"
    :pass_over_lapsed => "pass-over lapsed"
  }

  "{entry.home} · {register.latest_name(entry.household, entry.identity)} · {what}"
}
