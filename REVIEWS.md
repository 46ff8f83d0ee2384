# Reviews

## 7 Jan 2027, at 27fb48b

I ran the built program in a terminal. Each case starts from a fresh copy of example/ on 7 Jan 2027, and "send" means `o` and `y`. To let days pass, I moved all the dates in the folder back, or crossed midnight by `TZ`.

### Bug

**Saved decisions are lost without warning if the folder or offers.json is replaced while the program is open,** as when a backup is put back. The right answer in each case is to keep what's on the disk and tell the administrator, since NOTES.md says that a decision that was shown as made is never lost (rule 7), and that only one administrator can have a folder open.

- **The folder.** Start the program on `demo`, and leave it open. Run `mv demo demo.old; cp -r demo.old demo`, and start a second one on `demo`, on the same computer. It gets in. There, offer S-01 to Inger Mortensen, send it, and quit. In the first, press Enter on B-04. It says "Offered B-04 to Familien Holm", and nothing else. After a restart, S-01 is open again. Her sent offer and its two history lines are in neither folder, and no withdrawal letter is due.
- **The file alone, with one administrator.** Fill and send B-04's chain, quit, and move offers.json away. Start the program, which shows no offers. Copy the file back, and press Enter on S-01. offers.json now has just that offer and its line. The five sent offers and their ten lines are gone, without a word.

### For the owner to decide

I saw each of these. Most are deliberate or documented, but they could hurt someone. The worst comes first.

1. **Should a household that has moved in ever get a withdrawal letter?** Offer B-04 to Familien Holm, send it and accept it. Correct the name to Familien Holm-Berg, and everything stands. After the moving date, finish the move and give them a new `since` in one edit. The start lists "offer withdrawn (The household is no longer on the list)", though row 101 lives in B-04. After `y`, a letter to their old address cancels the move. This follows from "correcting both makes a new household".
2. **Should an offer follow a home's id to another apartment, or take a new rent?** Offer B-04 to Familien Holm, send it and accept it. Rename B-04 to X, and give S-01's row the id B-04 and the `vacant_from` 2027-03-01. The start asks nothing. The five Holms have now "accepted" two rooms in Søgade, and Birkevej 12 proposes Familien Nguyen. If instead B-04's rent is raised to 13000, `P` prints "13,000 kr" above "You have accepted this offer."
3. **May putting off a move make a tenant leave sooner?** With `moving days: 30`, Familien Holm's letter gives 13 Apr as their last day. Cut the rule to 5, and put the move off to 2027-04-01. The new letter gives 5 Apr.
4. **Should a date that was put off outlast a withdrawal?** Put Familien Holm off to 2027-06-01, withdraw the offer, and press Enter. The new offer is for 15 Mar again.
5. **Should `notice days` run from the letter?** Offer B-04, and first send it on 15 Mar. The letter asks them both to answer and to move on that day, and to be out by 19 Mar.
6. **Should an accepted move that was never recorded as finished hold up its chain?** Familien Holm accepts B-04, and still lives in B-03 83 days after the moving date. B-03 shows as ready, and can be offered without a warning.
7. **Should two rows with the same name and `since` get a notice?** Sofie Aagaard, listed twice more under new ids, as `urgent` and with no wishes, got both B-04 and S-01.
8. **Should `f` ask again after midnight, as `o` and `x` do?** With `notice days: 67`, its preview begins with 15 Mar. Leave it open overnight, and `y` records five other dates, from 1 Apr, and says only "Made 5 offers."

The two open questions in NOTES.md behave as it says.

### Tried, with no bug found

- Putting off by 0, 90 and 91 days, twice, to badly written dates, beneath an overdue offer, and to the last day that the offer below allows and the day after. Then sending it again, `x` on the answer date and the next day, and the lapse at 365 and 366 days.
- Refusing a sent chain, `u`, a finished move above a standing chain, a doubled `y`, clicks behind a dialog, pastes, an empty queue, a chain of 14, and screens down to 1 by 1. At 80 columns, a long name can hide the moving date in the outline, though `d` shows it.
- Danish numbers and dates, stray quotes, a byte-order mark, control codes in names and reasons, the years 0 and 9999, and the largest numbers in the rules. Each is read or refused with its line.
- An offers.json that's empty, cut short or doubled, a closed terminal, and a second administrator through a link to the folder. An offers.json that links out of the folder is refused.
- 20,000 homes, 100,000 applicants and 4,416 offers. A start, sending them all and closing them all each take under a second.

## 7 Jan 2027, second review, at 5387f3c

I ran the built program as above, and looked where the first review didn't. The code hasn't changed since, so its bug is still open.

### Bug

**A tie in seniority can go to the longer id, if an id has a letter such as Æ, Ø or Å.** It's rare, but the wrong household gets the home. Add these rows to applicants.csv, and press Enter on B-04:

    B10,Bo Berg,2020-01-01,1,,urgent,,,,,
    Ø9,Ida Dam,2020-01-01,1,,urgent,,,,,

Ida Dam should get the offer, since NOTES.md says that "equal seniority goes to the shorter id". Bo Berg gets it. With `Z9` in place of `Ø9`, she does.

### For the owner to decide

I saw each of these. They're deliberate, documented or left open by the spec, but they could hurt someone. The worst comes first.

1. **How should a tenant's notice be recorded?** Offer S-01 to Inger Mortensen, send it and accept it. She gives notice, so give S-03 the `vacant_from` 2027-04-20, which agrees with her letter. The program won't start, since she lives there. Clear her `lives_in`, and the start lists her accepted offer as withdrawn. After `y`, a withdrawal letter is due, she has no priority as a tenant, and S-01 proposes Karim Haddad.
2. **Should a mistaken "moved in" be undoable?** Offer B-04 to Familien Holm, set their `lives_in` to B-04, clear its `vacant_from`, start and press `y`. That's recorded as a move, though it's unsent, unaccepted and 67 days early. Put both files back. They still live in B-03 but stay "has moved", and B-04 proposes Familien Nguyen. The documented way back is a new `since`, which costs them 14 years. Nor can a mistaken `a` be undone: withdrawing B-04's sent chain and filling it again makes ten letters due.
3. **Should a start say how many applicants and which estates it read?** Each of these takes S-01 from Inger Mortensen without a word:
   - Misspell S-01's estate as `Søhusne` in homes.csv. Karim Haddad is proposed.
   - Add a `note` column to applicants.csv by hand, with a ditto mark (`"`) in rows 105 and 106. Her row is read as part of the note above it, and Karim Haddad is proposed.
   - Cut applicants.csv off after row 105.
4. **Should a changed or reused id get a notice?** After Familien Nguyen's move into B-04 is recorded, change their id from `107` to `0107`. The start asks nothing, and once S-03 opens they're proposed for it, on their used application. The same edit to `101` ends a pass-over for arrears. And once Poul Erik Juhl has accepted M-02, give his row to Familien Berg, six people with his `since`. Their letter says that they have accepted one room, and his lines in the history now name them.
5. **Should holding an unsent offer cost a household another home?** Offer S-01, S-03, B-04 and B-03, in that order, and withdraw S-03's offer. Familien Østergaard keeps B-03, though Familien Nguyen outranks them, never heard of S-03, and now has nothing. `r` also takes a refusal of an offer that was never sent, which skips a household with no reason and no letter.
6. **Should a move count as finished beneath one that fell through?** Fill and send B-04's chain, and accept just B-03. On 17 Apr, remove rows 101 and 107. The start withdraws Familien Holm's move out of B-03, and yet lists Familien Nguyen as "moved in" there. They alone get no withdrawal letter.
7. **Should an edit be noticed while the program is open?** Start it, change B-04's `vacant_from` to 2027-09-01, and then offer and send it. The letter promises 15 Mar.
8. **Should a missing offers.json get a notice?** Fill and send B-04's chain, quit, and remove the file, or leave a broken link in its place. The start shows no offers, and says nothing. `o` then empties letters.txt, which had the last copy of them.
9. **Should the history show ids?** Rename row 107 to Familien Holm too, skip 101 with "In arrears", and offer B-04. The history reads as if one family was passed over and then given the home.

### Tried, with no bug found

- Files with CR line ends, in Windows-1252, with a `sep=` line, with a column twice and with all of their content twice. Each is refused. So is a wish for an estate whose name has a comma, so nobody can wish for one.
- Odd paths to the folder, piping the program into itself, several values of `TZ`, `TERM=dumb` and `NO_COLOR`. A letters.txt that links to applicants.csv is refused, and the list is unharmed.
- Keys typed before the start's question, many keys in one burst, `n` from the queue to a home with an empty one, Ctrl-Z in the middle of a reason, and a reason of 200,000 characters.
- A save that meets a limit on file size, and 25 kills amid a stream of offers. The folder opened each time, and no stray file was left at the end.
- Finishing a whole chain in one edit, and leases that only begin on the 31st.
- Sending and refusing a chain of 1,000, finishing 3,000 moves beside 97,000 applicants, and 100 presses of ↓ with 100,000 in each queue. Each takes under a second.
