# Apartment Vacancy Chains

A full-screen terminal program for the administrator of a housing association. It proposes an applicant for each vacancy. If that's a tenant, their home opens beneath them, and so on down the chain. A refusal unravels the offers below it, and the program proposes replacements.

    B-04 Birkevej 12 · 5 rooms · ready 15 Mar 2027
    └ Offered: Familien Holm · moves 15 Mar 2027 · answer by 14 Jan 2027
      └ B-03 Birkevej 5, 1. tv · 4 rooms · ready 10 Apr 2027
        └ Offered: Familien Nguyen · moves 15 Apr 2027 · not sent
          └ S-02 Søgade 3, 2. tv · 3 rooms · ready 4 May 2027
            └ Proposed: Mette og Jonas Krogh · could move 15 May 2027

## Run it

    stet build
    cp -r example tmp/demo
    tmp/main tmp/demo

Press Enter five times to build a chain of five moves. Then go up to one of them, and press `r` and `y` to see it unravel.

| Key | What it does |
|-|-|
| ↑ ↓, `n`, `/` | Select a home, go to the next one that has no offer, or find one |
| Enter | Offer the home to the proposed applicant |
| `f` | Preview the rest of the chain, up to ten moves, and make those offers |
| `s` | Skip the proposed applicant, which needs a reason |
| `a`, `r` | Record that the offer was accepted, or refused |
| `w` | Withdraw the offer, which needs a reason |
| `d` | Put off the offer's move to a later date |
| `x` | List the offers that have had no answer, in all chains, and close them |
| Tab, `u` | Go to the home's queue, and there put back someone who refused, didn't answer or was skipped |
| `o` | Write the letters that are due to letters.txt, and record that they've been posted |
| `p`, `P` | Print the offers of this chain, or of all chains, to letters.txt, and record nothing |
| `h`, `?`, `q` | Show the history, list the keys, or quit |

## The post

The top line says how many letters are due. `o` replaces letters.txt with them and lists them, and `y` records them all as sent, each with a line in the history. Esc records nothing, and nor does a failure to write or save. If the day has changed meanwhile, `y` writes them afresh and asks again. Two kinds are due, in this order:

1. **Withdrawals, oldest first.** A household knows of an offer once it's sent or accepted. If that offer is then withdrawn, by `w`, a broken chain or an edit, or is closed for no answer, the household gets a letter, even if it has left the list or been offered the same home again. Its own refusal or finished move needs none. The letter gives the home and the canceled moving date, and says whether we withdrew the offer, a move that it depended on fell through, or no answer came. It tells those still on the list that they keep their seniority. It never gives a typed reason or names another household.
2. **Offers that haven't been sent,** in the outline's order. One that's unanswered after its moving date is held back, as are those beneath it, and `o` says how many. Until an offer is sent, the outline shows "not sent", and `p` and `P` mark its letter "DRAFT".

If rules.txt has `answer days`, from 1 to 365, an unanswered offer's letter asks for an answer by the day of sending plus that many days, or by the moving date if that's sooner. The outline shows "answer by" that date, and from the next day "no answer".

Nothing ends by itself, and such an offer can still be accepted, refused or withdrawn. `x` lists them all, with the offers that depend on them, and `y` ends them as one decision. Each counts as a refusal of that home. Where one lies beneath another, the lower is only withdrawn, and costs its household nothing.

Offers that were saved before the program recorded the post count as sent, with no answer date. Those that had already ended get no letter.

## Putting off a move

`d` on an offer, accepted or not, shows its moving date and asks for a new one, written like 2027-04-01. It has to be a day on which leases begin, later than both today and the present moving date, and at most 90 days after the present one. `notice days` doesn't apply, and a move can be put off more than once.

Nobody else's date changes. So if a tenant's own home has been offered, a date is also refused unless that home would still be ready in time. Put off the moves below first, from the bottom up, or withdraw them.

The offer keeps its household, the day on which it was made and any acceptance. A tenant's last day is the later of the one that the offer had and the one that the present `moving days` give, and their old home's ready date follows it. The history gets a line with both dates. The offer shows "not sent", and one letter is due, though it's held back beneath an overdue offer like any other. Its old answer date no longer counts, and it gets a new one when that letter is sent. A household that was sent the earlier letter still gets a withdrawal letter if we end the offer meanwhile.

## The association's folder

You write three files, as in example/. They're UTF-8, and cells may be separated by commas or semicolons. Dates are written 2027-03-01, and rents in whole kroner. Every column has to be there, but the optional ones may be blank.

| File | Required | Optional |
|-|-|-|
| homes.csv | `id`, `address`, `estate`, `rooms`, `rent` | `step_free` (yes or no), `vacant_from` (the first empty day, which starts a chain), `repaint_days` |
| applicants.csv | `id`, `name`, `since` (the day they joined the list), `people` | `lives_in` (a tenant's home), `groups`, and the wishes `min_rooms`, `max_rooms`, `max_rent`, `estates` and `step_free` |
| rules.txt | `repaint days`, `moving days`, `notice days` | `answer days`, `move in on`, `people per room`, and any number of `priority` lines |

Put commas between several groups or estates. example/rules.txt explains each rule. A group's name can't end in "from N rooms", since that's a missing comma. When the outline opens, a notice names each priority's group that no applicant is in, in case it's misspelled.

Use a folder from one computer only. The program keeps out a second administrator there, but on a network drive it may not keep out another computer.

The program saves each decision in offers.json as it's made. It never changes your three files, and reads them when it starts. If an edit has ended some offers, it lists them and asks before it records that. It does the same for each refusal or pass-over that's more than 365 days old, which lapses.

When a move is finished, clear the new home's `vacant_from`, give the old home one, and change the household's `lives_in`. You can remove its row instead, if its offer is marked accepted and the moving date has come. The rest of the chain stays as it was.

A finished move uses up the application. Queues show the household as "has moved", and it isn't free for any home until you give it a new `since` that's later than the day on which that offer was made.

## If a file changes while the program is open

Before it records a decision or writes letters, the program reads its four files again. If any has changed or can't be read, it does neither, names each such file, and tells you to quit and start again. You can still look around. Only the contents count, byte for byte, so if you put the file back as it was, you can go on.

- **offers.json** has changed if it differs from what this run last read or saved, or has appeared since the start. If it's simply gone, the next save writes it again.
- **Your three files** have changed if they differ from what was read at the start. That also stops `p`, `P` and `y` at a start's question. Letters that `o` has already written that day can still be recorded as sent, since they may be in the post, unless offers.json has changed.

It can't notice:
- A change during the save itself. A backup that lands in the instant before offers.json is replaced is lost, so it's still best to quit before you put one back. An edit to your files in that moment is only noticed at the next decision or print.
- An edit that your spreadsheet hasn't saved yet, or that a network drive doesn't show yet.
- A file that was replaced or removed while the program was closed. A start takes the files as it finds them.

Nothing is checked until you decide or print, so the screen goes on showing what was read, and letters.txt keeps what was written.

## Who counts as the same household

Each offer, refusal and pass-over records the household's name and `since`. If both differ from what they were then, that household has left the list, and another has joined under its id. Its offer ends as for a removed row, its refusals and pass-overs don't bind the newcomer, and the history still names it. If just one differs, that's a correction, and everything stands. That has limits:
- A newcomer who shares the old name or the old `since` is taken for the same household.
- Correcting both makes a new household, even if you do it on different days. Any change to a name's spelling counts.
- If the old household had accepted, its moving date has come, and the row with its id lives in the new home, it's recorded as moved in under its recorded name, and gets no withdrawal letter. In every other way that row is a new household. So a true newcomer with that id in that home is taken as a sign of the move.
- One household that's listed under two ids counts as two, and can get two offers. One whose id is changed counts as new.
- Decisions and moves that were saved before the program recorded names go by the id alone. They pass to whoever has that id, and say "applicant 107" if nobody has. So does the withdrawal letter for such an offer, if its household had left the list when it ended.

## What's proved

**Offers and dates**
- No household holds two offers, and no home has two, even after the files have been edited.
- No offer's moving date comes before the home is vacant and repainted. If an applicant lives in it, they hold an offer of their own, and move out early enough for the repainting.
- A new offer has the earliest date that the rules allow, even if it replaces one that had been put off. It leaves a tenant their old home for just the `moving days`. An offer's household never changes, and its dates only do when its move is put off.
- A move can be put off to exactly the dates that are described above, unless it would end after the year 9999. The offer keeps its household, its day and any acceptance, and a tenant's last day becomes the later of the one that it had and the one that the present `moving days` give. No other offer, refusal or pass-over changes, and nor does anyone's seniority.
- While an offer stands, neither its moving date nor a tenant's last day is ever brought forward. Whenever the moving date changes, the history gets a line with both dates, and the offer no longer counts as sent.
- No home is offered while an offer further up its chain is unanswered after its moving date.
- Any other open home can be offered whenever someone eligible is free, unless the move would end after the year 9999.

**Who goes first**
- An applicant is eligible exactly when the home meets all of their wishes, has room for them and isn't their own. They rank by their highest priority, then by seniority, and then by id.
- Nobody who is eligible and free outranks the proposed applicant, and someone is proposed whenever there is such a person. A new offer can only go to an applicant whom no such person outranks.
- A home's queue has everyone who is eligible and nobody else, in that order.

**Households**
- Each new offer, refusal and pass-over records its household's name and `since`. It never passes to someone with both another name and another `since`, and a change to just one doesn't end it.
- A household whose move is in the history is never proposed or given a new offer until it has applied again, with a `since` that's later than the day of that offer. Only a "moved in" line uses up an application, and no decision writes one.

**Decisions and the history**
- The applicant who is proposed for an open home can always be passed over, and that records a reason. Every new reason is checked for a visible character. No decision ends an offer or takes someone out of a queue without a line in the history, and none erases the history. Editing your three files can change a queue without any line.
- A refusal or a withdrawal removes that offer and all that depended on it, and no other. The history gets one line for each, which names the household. The top one has the refusal or the withdrawal's reason, and the others say where the chain broke.
- A withdrawn offer costs nothing. Nobody's seniority changes, and the household is a candidate again for every home that it's eligible for and hadn't refused or been passed over for, unless it had already moved.
- Accepting an offer, or putting someone back in a queue, changes nobody else's offer, refusal or pass-over.

**Letters and answers**
- When a decision or an edit ends an offer that was sent or accepted, even if it has been put off since, exactly one withdrawal letter for that offer becomes due, unless its household refused it or has moved in. No other withdrawal letter becomes due, and each stays due until it's recorded as sent. Whom it's addressed to, and the ground that it gives, are only tested.
- An offer is unsent when it's new, and again after its move is put off. It can be recorded as sent exactly when it's unsent, and neither it nor an offer above it is unanswered after its moving date.
- An offer's answer date is the day of sending plus the `answer days`, or the moving date if that's sooner. There's none without the rule, or if it had been accepted. That date stands until the move is put off.
- No offer is closed for no answer unless it's unanswered and its recorded answer date has passed. That the letter has the same date is only tested.
- Closing ends every such offer and those that depend on them, and no other. It only keeps a household from a home if its own answer is late and any offer above it still stands.
- `o`, `p` and `P` always try to write the letters, even if there are none, though a changed file stops them. `o` saves no records, and only asks once that write has reported success. `y` only records letters on the day that they were written. That the write really replaces letters.txt is only tested.

**Saving and restarting**
- The plan on the screen is only replaced by one that has just been saved to offers.json, and the outline and its proposals are worked out from that plan.
- offers.json is only read once the folder has been locked. Reading it gives the records that it holds, or fails, and only a missing file counts as empty.
- offers.json is only replaced after a fresh read has found it missing, or found just what this run last read or wrote there.
- No decision is saved, and letters.txt isn't written, until a fresh read has found the same of offers.json, and found each of your three files as it was loaded. The one exception is recording letters as sent, which only looks at offers.json, and makes no offer. That unchanged files are never refused is only tested.
- A refusal or a pass-over lapses at a start exactly when its line in the history is more than 365 days old, and the history gets one line for each.
- If your three files are unchanged, a restart keeps every offer, every other refusal and pass-over, the withdrawal letters that are due, and the history.
- After an edit, an offer only ends if its household has left the list or changed homes, if its home won't be vacant and ready in time, or if offers.json itself was edited to break a rule. The history is kept, and gets a line for each offer that ends.
- That line says "moved in" exactly when the files show a finished move, as NOTES.md defines it. An edit only clears the refusals and pass-overs for a home that has just been moved into. A household that has left the list is never recorded as moved in unless it had accepted and its moving date has come.
- If an offer was accepted, its moving date has come and the row with its id lives in the new home, a start makes no withdrawal letter due for it, whatever that row's name and `since` are.

## Where the proofs stop

The proofs take the files' cells as they were read, and a household to be the same within the limits above. A home is known by its id alone, so if you give that id to another apartment, the offer goes with it. What's loaded is proved never to have an id twice, two applicants in one home, or one who lives in a vacant or unknown home. The program can't see a move, so the dates that are proved are the planned ones, and it takes an accepted offer to be on time. The proofs are about calls that return, so they don't rule out a panic or a hang. They rely on the disk to keep what it has saved.

The rules about restarting are proved for each step of a start: reading offers.json, lapsing, and checking the offers against your files. That each step is handed the right records and date is only tested.

The rules about changed files are proved of what a read finds just before the write, so they leave out a change in between. That the screen is handed the same files that were loaded is only tested.

## What's only tested

- That each cell and rule is read as the right value, that valid files are accepted with all of their rows, and that a mistake, such as a repeated id, a misspelled column or a missing comma, stops the program with a message.
- That the program starts from the records that it has read and uses today's date, even after midnight, that each key makes the right decision for the selected home, that every vacancy and offer has a row, and all that the screen, the history and the letters say. That includes which reason is given when an edit ends an offer, asking before that or a lapse is saved, the notice about empty groups, and which characters count as visible.
- That the count and `o` find all the letters that are due, in order, that what `y` records is what was written or listed, and that offers which were saved earlier count as sent.
- That decisions survive kills, power cuts and a full disk, that the lock keeps out a second administrator on the same computer, that two who share a replaced folder can't overwrite each other's decisions, and that your three files are left alone.

Ranks, dates, unraveling, reused ids, moves, lapses, putting off, the post and closing for no answer are also compared with a plain model. test/large.py runs the built program on 20,000 homes, 300 vacancies and 100,000 applicants, with up to 100,000 lines of history, where a decision takes about 0.2 s.

## The code

| In src/ | What it has |
|-|-|
| plan, restoring, chain | The offers, every way to change them, and the claims |
| moves, lapsing | Whose application has been used up, and which decisions have lapsed |
| post, closing | Sending all the letters that are due, and closing all the offers that have no answer |
| ranking, dates | Who is eligible and in what order, and when they can move |
| register, rules, records | What's loaded, and what's saved |
| sheets, mistake, folder | Reading the spreadsheets, and the files, and noticing when they change |
| app, outline | The interface's state |
| view, queue_view, dialogs, styles | The screen and its keys |
| letters, history | The wording of letters and decisions |
