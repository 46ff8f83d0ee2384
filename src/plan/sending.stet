// Recording that letters have been posted.
part of plan

// Records that the offer's letter has been posted, and returns the offer as that letter has it.
pub fn Plan.send_offer(edit self, home: HomeId, today: Date) -> Offer {
  claim succeeds
    == ((old @offers).get(home) is some(was)
      and was.mailing is not :sent(_)
      and not is_held_back(old @offers, was, today))
  claim if fails { identical(self, old self) }
  claim if succeeds and (old @offers).get(home) is some(was) {
    answer_by = if was.is_accepted {
      none
    } else {
      dates.answer_date(@register.rules, today, was.move_in)
    }

    identity = @register.identity_of(was.household)
    result == Offer { ..was, mailing: :sent(answer_by) }
      and @offers.get(home) == result
      and @history
        == old @history + [
          Entry {
            date: today,
            home,
            household: was.household,
            identity,
            event: :offer_sent(answer_by),
          },
        ]
  }

  // Nobody is asked to answer by a day that has passed, or that's after their move.
  claim if succeeds and result.mailing is :sent(some(date)) {
    today.day_number() <= date.day_number() <= result.move_in.day_number()
  }

  claim every other: HomeId {
    other == home or @offers.get(other) == (old @offers).get(other)
  }

  claim @exclusions == old @exclusions

  offer = copy @offers.get(home) else fail Obstacle.no_offer
  if offer.mailing is :sent(_) { fail Obstacle.already_sent }
  if offer.is_overdue(today) or @is_beneath_overdue(home, today) { fail Obstacle.held_back }
  answer_by = if offer.is_accepted {
    none
  } else {
    dates.answer_date(@register.rules, today, offer.move_in)
  }

  @offers[home].mailing = :sent(answer_by)
  @history.push(offer.entry(@register.value, :offer_sent(answer_by), today))
  @offers[home]
}

// Records that the withdrawal letters have been posted, and returns them.
pub fn Plan.send_withdrawals(edit self, today: Date) -> List<Withdrawal> {
  claim result == old @withdrawals and @withdrawals.is_empty()
  claim @history == old @history + result.map(letter => letter.sent_entry(@register.value, today))
  claim identical(@offers, old @offers) and @exclusions == old @exclusions

  sent = replace(edit @withdrawals, [])
  @history.append(sent.map(letter => letter.sent_entry(@register.value, today)))
  sent
}
