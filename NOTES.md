# Notes

## Open questions
- **Should putting off a move also put off those beneath it?** The ticket doesn't say, and a later move can leave the tenant's home unready for its own offer, against rule 2. For now such a date is refused, since the other households haven't asked to move later. The administrator can put their moves off first, from the bottom up, or withdraw them.
- **Should the letter for a new date go out beneath an overdue offer?** For now the date is recorded, and its letter is held back like any other there, and counted once that offer is settled. Refusing the date would leave no way to make room for putting off the overdue move itself.
- **Should letters be recorded as sent if both the day and one of the three files have changed since `o` wrote them?** They may be in the post, but `y` has never recorded another day's letters, and it can't write them afresh from changed files. For now it records nothing and names the file, and they stay due.

## Rules that must always hold
1. No household holds two offers, and no home is offered to two households.
2. Nobody is given a moving date before the home is vacant and repainted.
3. The proposed applicant is the highest-ranked eligible one who is still free, and nobody else can be given the offer.
4. Nobody is passed over without a recorded reason.
5. A refusal withdraws every offer that depended on it, and no other.
6. A withdrawn offer never costs its household its place in any queue.
7. A decision that the screen has shown as made is never lost.
8. An offer, refusal or pass-over never passes to someone with both another name and another `since`.
9. A household that has moved is never proposed again on the same application.
10. Only a finished move uses up an application. A withdrawn or refused offer never does.
11. When we end an offer that its household knew of, that household gets exactly one withdrawal letter, which stays due until it's recorded as sent. Nobody else gets one.
12. No offer is closed for no answer until the date in its letter has passed.
13. A move is never brought forward, and putting it off costs the household neither its offer nor its seniority.
14. No moving date changes without a line in the history and a letter becoming due.
15. The program never overwrites saved decisions that it hasn't read.
16. No offer is made, and no letter is written, from files that have changed since they were read.
17. Putting off a move never brings forward a tenant's last day.

## Other rules
- "Promised" is about the moving date. A chain is offered while its tenants still live in their homes, and each offer is conditional on those above it.
- Priorities are an ordered list, and then seniority decides. Only a household's highest priority counts. Equal seniority goes to the shorter id and then the lower, so 9 comes before 10. Length counts the characters that a person sees, so Æ, Ø and Å are one each, even if Å is saved as an A and a ring. Lower goes by character code, so Z, Å, Æ and Ø come in that order.
- The moving date is the first lease day on which the home is ready and the notice has run. Once the offer is made, only `d` changes it.
- A change to `moving days` reaches only new offers, and moves that are put off after it. A longer time for repainting withdraws the offers that it makes too early.
- An offer stands when someone who ranks higher becomes free, joins the list or is put back, and when wishes or rents are edited. A letter shows the present rent.
- Open vacancies may propose the same applicant. Whichever is offered first gets them.
- A refusal costs no seniority. It only keeps the household from being proposed for that same home.
- An offer that's closed for no answer counts as a refusal in every rule about queues, though the history and the queue say "no answer". Its 365 days run from the day that it's closed.
- A refusal or a pass-over lasts until it's undone with `u`, until a finished move into that home is recorded, or until it lapses. It only lapses at a start. If its household leaves the list and comes back before then, it applies again.
- A move counts as finished when the household lives in the new home. If it has left the list instead, it must have accepted, its moving date must have come, and the home must be neither vacant nor the home of an applicant with another id. Otherwise the offer is withdrawn.
- If a household's `since` was in the future at its offer, that same date isn't a new application after the move.
- A household that has moved keeps any later offer that it already holds.
- A new reason needs a visible character.
- Withdrawing an offer doesn't take its household out of the queue, so it's no way to skip someone.
- Offers in a chain may be accepted in any order. An accepted one can still be refused or withdrawn.
- An offer may be accepted after its moving date, after a warning. It keeps its dates, and so do those below it.
- An unanswered offer is marked overdue from its moving date on, and stands until the administrator acts. From the next day, no home further down its chain can be offered until it has been accepted, refused, withdrawn or put off. Offers that were already made there stand.
- The program won't start if two applicants share an id or a home, if one lives in a home that's listed as vacant, or if one names an unknown home, estate or group.
- Each of `o`, `p` and `P` replaces letters.txt, with a page for each letter. If there's none, the file is emptied. Until the next time, it can still hold an offer that has ended, or a date that has been put off.
- An unsent offer is held back beneath any offer that's unanswered after its moving date, even if that one was sent or the lower one is accepted. It isn't counted as due. Withdrawals are never held back.
- An answer date is fixed when its letter is recorded as sent, and counts until the move is put off. Once the offer is accepted, its letter says that instead.
- A household that was sent an offer still knows of it once its move is put off, though it shows "not sent". If we end it then, the withdrawal letter cancels the new date, which the household asked for.
- When an edit ends an offer, its letter says that a move fell through if the offer above it was withdrawn at the same start, and otherwise that we withdrew it.
- A withdrawal letter goes by the list as it is when the letter is written. A household that has left gets its recorded name, and the address that it had at the offer. A home that's no longer in homes.csv is given by its id.
- Within one decision, withdrawal letters go down each chain, and `x` takes the chain with the earliest silent move first. Those from one start go by moving date.
- An offer's "not sent", "answer by" or "no answer" gets a line of its own in the outline if it wouldn't fit.
- If midnight changes what `x` would end while its question is open, `y` records nothing, and shows the new list.
- Only one administrator can have a folder open. If a copy takes its place, a second can get in, and whichever of them saves first can go on. The program exits with 1 if it can't start, and with 130 at Ctrl-C.
