# Notes

## Rules that must always hold
1. No household holds two offers, and no home is offered to two households.
2. Nobody is given a moving date before the home is vacant and repainted.
3. The proposed applicant is the highest-ranked eligible one who is still free, and nobody else can be given the offer.
4. Nobody is passed over without a recorded reason.
5. A refusal withdraws every offer that depended on it, and no other.
6. A withdrawn offer never costs its household its place in any queue.
7. A decision that the screen has shown as made is never lost, and saved decisions are never overwritten unread.
8. An offer, refusal or pass-over never passes to someone with both another name and another `since`.
9. A finished move uses up an application, so the household is never proposed on it again. Nothing else uses one up.
10. When we end an offer that its household knew of, that household gets exactly one withdrawal letter, which stays due until it's recorded as sent. Nobody else gets one.
11. No offer is closed for no answer until the date in its letter has passed.
12. Neither a moving date nor a tenant's last day is ever brought forward, and putting off a move costs the household neither its offer nor its seniority.
13. No moving date changes without a line in the history and a letter becoming due.
14. No offer is made, and no letter is written, from files that have changed since they were read.

## Other rules

### Queues
- Only a household's highest priority counts. Equal seniority goes to the shorter id and then the lower, so 9 comes before 10. Length counts the characters that a person sees, so Æ, Ø and Å are one each, even if Å is saved as an A and a ring. Lower goes by character code, so Z, Å, Æ and Ø come in that order.
- Open vacancies may propose the same applicant. Whichever is offered first gets them.
- A refusal or a pass-over only keeps the household from being proposed for that one home. It lasts until it's undone with `u`, until a finished move into that home is recorded, or until it lapses at a start. If its household leaves the list and comes back before then, it applies again.
- An offer that's closed for no answer counts as a refusal in every rule about queues, though the history and the queue say "no answer". Its 365 days run from the day that it's closed.

### Offers and answers
- "Promised" in SPEC.md is about the moving date. A chain is offered while its tenants still live in their homes, and each offer is conditional on those above it.
- An offer stands when someone who ranks higher becomes free, joins the list or is put back, and when wishes or rents are edited. A letter shows the present rent.
- A change to `moving days` reaches only new offers, and moves that are put off after it. A longer time for repainting withdraws the offers that it makes too early.
- Offers in a chain may be accepted in any order. An accepted one can still be refused or withdrawn.
- An offer is overdue once its moving date has passed without an answer, and the outline marks it so from the moving date itself. No home further down its chain can be offered until it has been accepted, refused, withdrawn or put off, though offers that were already made there stand.
- An overdue offer may be accepted, after a warning, and no date changes.
- If midnight changes what `x` would end while its question is open, `y` records nothing, and shows the new list.

### Letters
- Each of `o`, `p` and `P` replaces letters.txt, with a page for each letter. If there's none, the file is emptied. Until the next time, it can still hold an offer that has ended, or a date that has been put off.
- An offer's letter is held back, and isn't counted as due, while that offer or one above it is overdue, even if the overdue one was sent or the lower one is accepted. A move there can still be put off, and its new letter is held back too. Withdrawals are never held back.
- If both the day and a file have changed since `o`, `y` names the file and records nothing, and the letters stay due.
- An answer date is fixed when its letter is recorded as sent. Once the offer is accepted, its letter says that instead.
- If we end an offer after its move was put off, the withdrawal letter cancels the new date, even if no letter gave it.
- When an edit ends an offer, its letter says that a move fell through if the offer above it was withdrawn at the same start, and otherwise that we withdrew it.
- A withdrawal letter goes by the list as it is when the letter is written. A household that has left gets its recorded name, and the address that it had at the offer. A home that's no longer in homes.csv is given by its id.
- Within one decision, withdrawal letters go down each chain, and `x` begins with the chain whose closed offer has the earliest moving date. Those from one start go by moving date.
- An offer's "not sent", "answer by" or "no answer" gets a line of its own in the outline if it wouldn't fit.

### Finished moves
- A move counts as finished when the household lives in the new home. If it has left the list instead, it must have accepted, its moving date must have come, and the home must be neither vacant nor the home of an applicant with another id. Otherwise the offer is withdrawn.
- If a household's `since` was in the future at its offer, that same date isn't a new application after the move.
- A household that has moved keeps any later offer that it already holds.

### The folder
- The program won't start if two applicants share an id or a home, if one lives in a home that's listed as vacant, or if one names an unknown home, estate or group.
- If a copy takes the folder's place, a second administrator can get in, and whichever of them saves first can go on.
- The program exits with 1 if it can't start, and with 130 at Ctrl-C.
