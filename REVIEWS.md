# Reviews

## 7 Jan 2027, at 27fb48b

I ran the built program in a terminal. Each case starts from a fresh copy of example/ on 7 Jan 2027, and "send" means `o` and `y`. To let days pass, I moved all the dates in the folder back, or crossed midnight by `TZ`.

### Bug

**Saved decisions are lost without warning if the folder or offers.json is replaced while the program is open,** as when a backup is put back. The right answer in each case is to keep what's on the disk and tell the administrator, since NOTES.md says that a decision that was shown as made is never lost (rule 7), and that only one administrator can have a folder open.

- **The folder.** Start the program on `demo`, and leave it open. Run `mv demo demo.old; cp -r demo.old demo`, and start a second one on `demo`, on the same computer. It gets in. There, offer S-01 to Inger Mortensen, send it, and quit. In the first, press Enter on B-04. It says "Offered B-04 to Familien Holm", and nothing else. After a restart, S-01 is open again. Her sent offer and its two history lines are in neither folder, and no withdrawal letter is due.
- **The file alone, with one administrator.** Fill and send B-04's chain, quit, and move offers.json away. Start the program, which shows no offers. Copy the file back, and press Enter on S-01. offers.json now has just that offer and its line. The five sent offers and their ten lines are gone, without a word.

### For the owner to decide

I saw each of these. Most are deliberate or documented, but they could hurt someone. The worst comes first.

1. **Should a household that has moved in ever get a withdrawal letter?** Offer B-04 to Familien Holm, send it and accept it. Correct the name to Familien Holm-Berg, and everything stands. After the moving date, finish the move and give them a new `since` in one edit. The start lists "offer withdrawn (The household is no longer on the list)", though row 101 lives in B-04. After `y`, a letter to their old address cancels the move. This follows from "correcting both makes a new household".
2. **Should an offer follow a home's id to another apartment, or take a new rent?** Offer B-04 to Familien Holm, send it and accept it. Rename B-04 to X, and give S-01's row the id B-04 and the `vacant_from` 2027-03-01. The start asks nothing. The five Holms have now "accepted" two rooms in Søgade, and Birkevej 12 proposes Familien Nguyen. If instead B-04's rent is raised to 13000, `P` prints "13,000 kr" above "You have accepted this offer."
3. **May putting off a move make a tenant leave sooner?** With `moving days: 30`, Familien Holm's letter gives 13 Apr as their last day. Cut the rule to 5, and put the move off to 2027-04-01. The new letter gives 5 Apr.
4. **Should a date that was put off outlast a withdrawal?** Put Familien Holm off to 2027-06-01, withdraw the offer, and press Enter. The new offer is for 15 Mar again.
5. **Should `notice days` run from the letter?** Offer B-04, and first send it on 15 Mar. The letter asks them both to answer and to move on that day, and to be out by 19 Mar.
6. **Should an accepted move that was never recorded as finished hold up its chain?** Familien Holm accepts B-04, and still lives in B-03 83 days after the moving date. B-03 shows as ready, and can be offered without a warning.
7. **Should two rows with the same name and `since` get a notice?** Sofie Aagaard, listed twice more under new ids, as `urgent` and with no wishes, got both B-04 and S-01.
8. **Should `f` ask again after midnight, as `o` and `x` do?** With `notice days: 67`, its preview begins with 15 Mar. Leave it open overnight, and `y` records five other dates, from 1 Apr, and says only "Made 5 offers."

The two open questions in NOTES.md behave as it says.

### Tried, with no bug found

- Putting off by 0, 90 and 91 days, twice, to badly written dates, beneath an overdue offer, and to the last day that the offer below allows and the day after. Then sending it again, `x` on the answer date and the next day, and the lapse at 365 and 366 days.
- Refusing a sent chain, `u`, a finished move above a standing chain, a doubled `y`, clicks behind a dialog, pastes, an empty queue, a chain of 14, and screens down to 1 by 1. At 80 columns, a long name can hide the moving date in the outline, though `d` shows it.
- Danish numbers and dates, stray quotes, a byte-order mark, control codes in names and reasons, the years 0 and 9999, and the largest numbers in the rules. Each is read or refused with its line.
- An offers.json that's empty, cut short or doubled, a closed terminal, and a second administrator through a link to the folder. An offers.json that links out of the folder is refused.
- 20,000 homes, 100,000 applicants and 4,416 offers. A start, sending them all and closing them all each take under a second.
