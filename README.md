# Apartment Vacancy Chains

This is a full-screen terminal program for the administrator of a housing association. It proposes the highest-ranked free applicant for each vacant home. If that's a tenant, their own home opens beneath them, so one vacancy can set off a chain of moves. The program works out the moving dates, writes the letters and keeps a history. When someone refuses, it withdraws the offers below theirs and proposes a replacement.

## From a vacancy to a finished move

Build the program, and start it on a fresh copy of the example:

    stet build
    cp -r example tmp/demo
    tmp/main tmp/demo

The pictures show the outline of chains on 7 Jan 2027. On another day the answer dates differ, and after 22 Feb 2027 so do the moving dates.

**1. Make the offers.** The example has two vacancies, and B-04 is selected. Press Enter to offer it to Familien Holm. Their home B-03 opens beneath them, so press Enter again to offer that too.

    B-04 Birkevej 12 · 5 rooms · ready 15 Mar 2027
    └ Offered: Familien Holm · moves 15 Mar 2027 · not sent
      └ B-03 Birkevej 5, 1. tv · 4 rooms · ready 10 Apr 2027
        └ Offered: Familien Nguyen · moves 15 Apr 2027 · not sent
          └ S-02 Søgade 3, 2. tv · 3 rooms · ready 4 May 2027
            └ Proposed: Mette og Jonas Krogh · could move 15 May 2027
    S-01 Søgade 3, st. · 2 rooms · ready 8 Apr 2027
    └ Proposed: Inger Mortensen · could move 15 Apr 2027

**2. Post the letters.** The top line says that two letters are due. Press `o` to write them to tmp/demo/letters.txt, and `y` once you've printed and posted them. Both offers now say "answer by 14 Jan 2027".

**3. Record the answers.** Familien Nguyen says no, so press ↑ to select B-03, and then `r` and `y`. Familien Holm says yes, so press ↑ again, and then `a` and `y`.

    B-04 Birkevej 12 · 5 rooms · ready 15 Mar 2027
    └ Accepted: Familien Holm · moves 15 Mar 2027
      └ B-03 Birkevej 5, 1. tv · 4 rooms · ready 10 Apr 2027
        └ Proposed: Familien Østergaard · could move 15 Apr 2027
    S-01 Søgade 3, st. · 2 rooms · ready 8 Apr 2027
    └ Proposed: Inger Mortensen · could move 15 Apr 2027

**4. Finish the move.** Once Familien Holm has moved, quit with `q` and edit the files in tmp/demo. In homes.csv, clear B-04's `vacant_from`, and set B-03's to 2027-03-20. In applicants.csv, change the family's `lives_in` to B-04. Run `tmp/main tmp/demo` again. It lists "B-04 · Familien Holm · moved in", and `y` records that. The move has used up their application, and B-03 now heads the chain.

    B-03 Birkevej 5, 1. tv · 4 rooms · ready 10 Apr 2027
    └ Proposed: Familien Østergaard · could move 15 Apr 2027
    S-01 Søgade 3, st. · 2 rooms · ready 8 Apr 2027
    └ Proposed: Inger Mortensen · could move 15 Apr 2027

## The keys

| Key | What it does |
|-|-|
| ↑ ↓, `n`, `/` | Select a home, go to the next one that has no offer, or find one. |
| Enter | Offer the home to the proposed applicant. |
| `f` | Preview the rest of the chain, up to ten moves, and make those offers. |
| `s` | Pass over the proposed applicant, which needs a reason. |
| `a`, `r` | Record that the offer was accepted, or refused. |
| `w` | Withdraw the offer, which needs a reason. |
| `d` | Put off the offer's move, by up to 90 days at a time. |
| `x` | List the offers whose answer date has passed without an answer, and close them. |
| Tab, `u` | Go to the home's queue, and there put back someone who refused, didn't answer or was passed over. |
| `o` | Write the offers and withdrawals that are due to letters.txt, and record that they've been posted. |
| `p`, `P` | Print the offers of this chain, or of all chains, to letters.txt, and record nothing. |
| `h`, `?`, `q` | Show the history, list the keys, or quit. |

## The association's folder

You write three files, as in example/, where rules.txt explains each rule. They're UTF-8, and cells may be separated by commas or semicolons. Dates are written like 2027-03-01, rents are in whole kroner, and commas go between several groups or estates. Every column has to be there, but the optional ones may be blank.

| File | Required | Optional |
|-|-|-|
| homes.csv | `id`, `address`, `estate`, `rooms`, `rent` | `step_free` (yes or no), `vacant_from` (the first empty day, which starts a chain), `repaint_days` |
| applicants.csv | `id`, `name`, `since` (the day they joined the list), `people` | `lives_in` (a tenant's home), `groups`, and the wishes `min_rooms`, `max_rooms`, `max_rent`, `estates` and `step_free` |
| rules.txt | `repaint days`, `moving days`, `notice days` | `answer days` (1 to 365), `move in on`, `people per room`, and any number of `priority` lines |

The program saves each decision in offers.json as it's made, and never changes your three files. It reads them when it starts. If an edit has ended some offers, or a refusal or pass-over has lapsed because it's more than 365 days old, it lists those and asks before it records them. If a file changes while the program is open, it refuses to decide or print, and tells you to start again.

[NOTES.md](NOTES.md) has the finer rules.

## Limits

- **Use a folder from one computer only.** The program keeps out a second administrator there, but on a network drive it may not keep out another computer.
- **It can't notice every change to a file.** It misses an edit that a spreadsheet hasn't saved or a network drive doesn't show yet, and a start takes the files as it finds them. An edit during a save is only noticed at the next decision or print, and a backup of offers.json that lands just then is lost. So quit before you put one back.
- **It knows a household by its id, name and `since`.** A change to either the name or the `since` is a correction, but a change to both, even on different days, makes a new household, and so does a new id. A newcomer who gets an old id and shares its name or its `since` is taken for the old household. One household under two ids can get two offers. Decisions that were saved before the program recorded names go by the id alone.
- **It knows a home by its id alone.** If you give that id to another apartment, the offer goes with it.
- **It can't see a move.** Its dates are the planned ones, and it takes an accepted offer to be on time. No move can end after the year 9999.

## What's proved

The compiler proves these rules for every input, within the limits above. An offer is *overdue* once its moving date has passed without an answer.

**Who gets a home**
- No household holds two offers, and no home has two, even after the files have been edited.
- A home's queue has exactly the applicants who are eligible, ranked by priority, seniority and id. The first of them who is free is proposed, and nobody else can get the offer.
- The applicant who is proposed for an open home can always be passed over, and that records a reason.
- A household whose move is in the history isn't proposed until it has applied again. No decision uses up an application.
- No offer, refusal or pass-over passes to someone with both another name and another `since`.

**Dates**
- No moving date comes before the home is vacant and repainted. A new offer has the earliest date that the rules allow.
- An open home can be offered whenever someone eligible is free, unless an offer above it is overdue. In that case it never is.
- While an offer stands, neither its moving date nor a tenant's last day is brought forward. Putting off a move changes no other offer, adds a line to the history, and leaves the offer needing a letter.

**Refusals and letters**
- A refusal or a withdrawal ends that offer and all that depended on it, and no other. A withdrawn offer costs its household neither its seniority nor its place in any queue.
- No decision ends an offer or takes someone out of a queue without a line in the history, and none erases the history.
- When an offer that was sent or accepted ends, exactly one withdrawal letter becomes due, unless its household refused it or has moved in. No other becomes due, and each stays due until it's recorded as sent.
- No offer is closed for no answer until its recorded answer date has passed, and none is recorded as sent while it or one above it is overdue.

**Saving and restarting**
- A decision only changes the plan on the screen once it has been saved. offers.json is only read once the folder is locked, and only replaced after a fresh read has found it unchanged or missing.
- No decision is saved and no letter is written until a fresh read has found your three files unchanged too. The one exception is recording letters as sent.
- If your files are unchanged, a restart keeps every offer, the letters that are due and the history, and only drops the refusals and pass-overs that have lapsed.
- An edit only ends an offer that can no longer stand, as when its household has left the list or its home won't be ready. The history gets a line for each, which says "moved in" exactly when the files show a finished move.

The proofs take the files' cells as they were read, and rely on the disk to keep what it has saved. They're about calls that return, so they don't rule out a panic or a hang. Those about restarting cover each step of a start separately.

## What's only tested

- Each cell and rule is read as the right value, valid files are accepted, and a mistake stops the program with a message. Unchanged files are never taken for changed ones.
- Each step of a start is handed the right files, records and date, and the program uses today's date even after midnight.
- Each key makes the right decision for the selected home, and every vacancy and offer has a row. A reason counts as given if it has a character that can be seen.
- The screen, the history and the letters say the right things. That includes whom a letter is addressed to, the dates in it, and why it says that an offer ended.
- `o` finds all the letters that are due and replaces letters.txt with them, and `y` records just those. Offers that an earlier version saved count as sent.
- Decisions survive kills, power cuts and a full disk. The lock keeps out a second administrator, two who share a replaced folder can't overwrite each other, and your three files are left alone.

The decisions are also compared with a plain model. test/large.py runs the built program on 20,000 homes, 300 vacancies, 100,000 applicants and 100,000 lines of history, where a decision takes about 0.2 s. To check everything, run `stet prove` and `stet test --scripts`.

## The code

| In src/ | What it has |
|-|-|
| plan, plan/, chain | The offers, the claims about them, and every way to change them |
| moves, lapsing | Whose application has been used up, and which decisions have lapsed |
| post, closing | Sending all the letters that are due, and closing all the offers that have no answer |
| ranking, dates | Who is eligible and in what order, and when they can move |
| register, rules, records | What's loaded, and what's saved |
| sheets, mistake, folder | Reading the spreadsheets and the other files, and noticing when they change |
| main, app, outline | The start, and the interface's state |
| view, queue_view, dialogs, styles | The screen and its keys |
| letters, history | The wording of letters and decisions |
| screen_tests/ | Tests by subject that press keys, with their helpers in desk.tests |
| program_tests/ | Tests by subject that run the whole program, with their helpers in main.tests |
| model.tests, samples.tests | The plain model, and the files and values that tests share |
