# Notes

## Rules that must always hold
1. No household holds two offers, and no home is offered to two households.
2. Nobody is given a moving date before the home is vacant and repainted.
3. The proposed applicant is the highest-ranked eligible one who is still free, and nobody else can be given the offer.
4. Nobody is passed over without a recorded reason.
5. A refusal withdraws every offer that depended on it, and no other.
6. A withdrawn offer never costs its household its place in any queue.
7. A decision that the screen has shown as made is never lost, and saved decisions are never overwritten unread.
8. An offer, refusal or pass-over never passes to someone with both another name and another `since`.
9. A finished move uses up an application, so the household is never proposed on it again. Nothing else uses one up.
10. When we end an offer that its household knew of, that household gets exactly one withdrawal letter, which stays due until it's recorded as sent. Nobody else gets one.
11. No offer is closed for no answer until the date in its letter has passed.
12. Neither a moving date nor a tenant's last day is ever brought forward, and putting off a move costs the household neither its offer nor its seniority.
13. No moving date changes without a line in the history and a letter becoming due.
14. No offer is made, and no letter is written, from files that have changed since they were read.

## Other rules

### Queues
- An applicant is eligible for a home that meets all of their wishes, has room for them and isn't their own.
- Only a household's highest priority counts. Equal seniority goes to the shorter id and then the lower, so 9 comes before 10. Length counts the characters that a person sees, so Æ, Ø and Å are one each, even if Å is saved as an A and a ring. Lower goes by character code, so Z, Å, Æ and Ø come in that order.
- Open vacancies may propose the same applicant. Whichever is offered first gets them.
- A refusal or a pass-over only keeps the household from being proposed for that one home. It lasts until it's undone with `u`, until a finished move into that home is recorded, or until it lapses at a start. If its household leaves the list and comes back before then, it applies again.

### Offers and answers
- "Promised" in SPEC.md is about the moving date. A chain is offered while its tenants still live in their homes, and each offer is conditional on those above it.
- An offer stands when someone who ranks higher becomes free, joins the list or is put back, and when wishes or rents are edited. A letter shows the present rent.
- Only `d` changes an offer's dates, so a change to `moving days` reaches only new offers, and moves that are put off after it.
- Offers in a chain may be accepted in any order. An accepted one can still be refused or withdrawn.
- The outline marks an unanswered offer as overdue a day early, on its moving date. An overdue offer may be accepted, after a warning, and no date changes.
- When an unanswered offer is recorded as sent, its answer date is fixed as that day plus the `answer days`, or the moving date if that's sooner. Once that date has passed, the outline says "no answer".
- Nothing ends by itself. An offer that's overdue or has no answer can still be accepted, refused, withdrawn or put off, and the offers beneath it stand.
- `x` ends all the offers that have no answer, and those beneath them, as one decision. Each that it closes counts as a refusal from that day, though the history and the queue say "no answer". Where one lies beneath another, the lower is only withdrawn.
- If midnight changes what `x` would end while its question is open, `y` records nothing, and shows the new list.

### Putting off a move
- The new date has to be a day on which leases begin, and later than both today and the present one. `notice days` doesn't apply.
- The moves beneath it keep their dates, so a date is refused unless the tenant's own home would still be ready for its offer. Those moves can be put off first, from the bottom up, or withdrawn.
- The offer keeps the day on which it was made, and any acceptance. A tenant's last day is the later of the one that they had and the one that the present `moving days` give.
- The offer shows "not sent" again, and has no answer date until its new letter is sent. If we end it meanwhile, a household that knew of it gets a withdrawal letter, which cancels the new date.

### Letters
- Each of `o`, `p` and `P` replaces letters.txt, with a page for each letter. If there's none, the file is emptied. Until the next time, it can still hold an offer that has ended, or a date that has been put off.
- `o` writes the withdrawals first, oldest first, and then the unsent offers in the outline's order. Within one decision, withdrawals go down each chain, and `x` begins with the chain whose closed offer has the earliest moving date. Those from one start go by moving date.
- `y` records all of those letters as sent, each with a line in the history. Esc records nothing, and nor does a failure to write or save. If the day has changed since `o`, `y` writes them afresh and asks again.
- An offer's letter is held back while that offer or one above it is overdue, even if the overdue one was sent or the lower one is accepted. It isn't counted as due, and `o` says how many there are. A move there can still be put off, and its new letter is held back too. Withdrawals are never held back.
- `p` and `P` mark an unsent offer's letter "DRAFT". Once an offer is accepted, its letter says so in place of an answer date.
- A household knows of an offer once it's sent or accepted. It gets its withdrawal letter even if it has left the list, or been offered the same home again.
- A withdrawal letter gives the home and the canceled moving date, and says whether we withdrew the offer, a move that it depended on fell through, or no answer came. It tells those still on the list that they keep their seniority. It never gives a typed reason or names another household.
- When an edit ends an offer, its letter says that a move fell through if the offer above it was withdrawn at the same start, and otherwise that we withdrew it.
- A withdrawal letter goes by the list as it is when the letter is written. A household that has left gets its recorded name, and the address that it had at the offer. A home that's no longer in homes.csv is given by its id.
- An offer's "not sent", "answer by" or "no answer" gets a line of its own in the outline if it wouldn't fit.

### Edits and finished moves
- An edit ends an offer if its household has left the list or changed homes, or if its home won't be vacant and ready in time, as after a longer time for repainting. An offer that breaks a rule because offers.json was edited ends too.
- When an id passes to a new household, the old one's offer ends as if its row had been removed. Its refusals and pass-overs don't bind the newcomer, and the history still names it. Any change to a name's spelling counts as another name.
- A move counts as finished when the household lives in the new home. If it has left the list instead, it must have accepted, its moving date must have come, and the home must be neither vacant nor the home of an applicant with another id. Otherwise the offer is withdrawn. After a finished move, the rest of the chain stands if the old home has been given its `vacant_from`.
- A row in that home with the same id, but another name and `since`, therefore doesn't stop the move from being recorded under the old name. In every other way it's a new household.
- A household that has moved shows as "has moved" until it has a new `since` that's later than the day of that offer. If its `since` was already in the future then, that same date isn't a new application. It keeps any later offer that it already holds.

### The folder
- The program won't start if two applicants share an id or a home, if one lives in a home that's listed as vacant, or if one names an unknown home, estate or group. Nor can a group's name end in "from N rooms", since that's a missing comma.
- When the outline opens, a notice names each priority's group that no applicant is in, in case it's misspelled.
- Files are only checked for changes at a decision, a print or a start's `y`, and each that differs or can't be read is named. Only the contents count, byte for byte, so the administrator can put a file back and go on. Meanwhile the screen goes on showing what was read.
- offers.json has changed if it differs from what this run last read or saved, or has appeared since the start. If it's simply gone, the next save writes it again.
- Letters that `o` wrote that day can be recorded as sent after an edit to the three files, since they may be in the post, but not after a change to offers.json. If both the day and a file have changed since `o`, nothing is recorded, and the letters stay due.
- If a copy takes the folder's place, a second administrator can get in, and whichever of them saves first can go on.
- A record that was saved without a name says "applicant 107" if nobody has that id. So does the withdrawal letter for such an offer, if its household had left the list when it ended.
- An offer that was saved before the program recorded the post counts as sent, with no answer date. One that had already ended gets no letter.
- The program exits with 1 if it can't start, and with 130 at Ctrl-C.
