# Apartment Vacancy Chains

A full-screen terminal program for the administrator of a housing association. It proposes an applicant for each vacancy. If that's a tenant, their home opens beneath them, and so on down the chain. A refusal unravels the offers below it, and the program proposes replacements.

    B-04 Birkevej 12 · 5 rooms · ready 15 Mar 2027
    └ Offered: Familien Holm · moves 15 Mar 2027
      └ B-03 Birkevej 5, 1. tv · 4 rooms · ready 10 Apr 2027
        └ Offered: Familien Nguyen · moves 15 Apr 2027
          └ S-02 Søgade 3, 2. tv · 3 rooms · ready 4 May 2027
            └ Proposed: Mette og Jonas Krogh · could move 15 May 2027

## Run it

    stet build
    cp -r example tmp/demo
    tmp/main tmp/demo

Press Enter five times to build a chain of five moves. Then go up to one of them, and press `r` and `y` to see it unravel.

| Key | What it does |
|-|-|
| ↑ ↓, `n`, `/` | Select a home, go to the next one that has no offer, or find one |
| Enter | Offer the home to the proposed applicant |
| `f` | Preview the rest of the chain, up to ten moves, and make those offers |
| `s` | Skip the proposed applicant, which needs a reason |
| `a`, `r` | Record that the offer was accepted, or refused |
| `w` | Withdraw the offer, which needs a reason |
| Tab, `u` | Go to the home's queue, and there put back someone who refused or was skipped |
| `p`, `P` | Write the letters for this chain, or for all chains, to letters.txt |
| `h`, `?`, `q` | Show the history, list the keys, or quit |

## The association's folder

You write three files, as in example/. They're UTF-8, and cells may be separated by commas or semicolons. Dates are written 2027-03-01, and rents in whole kroner. Every column has to be there, but the optional ones may be blank.

| File | Required | Optional |
|-|-|-|
| homes.csv | `id`, `address`, `estate`, `rooms`, `rent` | `step_free` (yes or no), `vacant_from` (the first empty day, which starts a chain), `repaint_days` |
| applicants.csv | `id`, `name`, `since` (the day they joined the list), `people` | `lives_in` (a tenant's home), `groups`, and the wishes `min_rooms`, `max_rooms`, `max_rent`, `estates` and `step_free` |
| rules.txt | `repaint days`, `moving days`, `notice days` | `move in on`, `people per room`, and any number of `priority` lines |

Put commas between several groups or estates. example/rules.txt explains each rule.

The program saves each decision in offers.json as it's made. It never changes your three files, and reads them when it starts. If an edit has ended some offers, it lists them and asks before it records that.

When a move is finished, clear the new home's `vacant_from`, give the old home one, and change the household's `lives_in` or remove its row. The rest of the chain stays as it was.

## What's proved

- No household holds two offers, and no home has two, even after the files have been edited.
- No offer's moving date comes before the home is vacant and repainted. A tenant's home only opens after the tenant's own moving date.
- Nobody who is eligible and free outranks the proposed applicant, and someone is proposed whenever there is such a person. A new offer can only go to an applicant whom no such person outranks.
- Nobody is proposed for their own home, one above their rent limit, or one with steps that they can't manage.
- Passing over an applicant records a reason that isn't blank, and no decision erases the history.
- A refusal or a withdrawal removes that offer and all that depended on it, and no other.
- A withdrawn offer costs nothing. Nobody's seniority changes, and the household is a candidate again for every home that it's eligible for and hadn't refused or been passed over for.

## What's only tested

The proofs take the files as they were read, and a household to be its id. Reading the files and refusing a household that's listed twice are only tested. So are the other wishes, which priorities apply to whom, how ties are settled, that an offer which can be made is made at the earliest date, and which offers and history are kept after a restart or an edit to the files. Ranks, dates and unraveling are also compared with a plain model.

The screen, the letters and saving are tested, including under kills, power cuts and a full disk. test/large.py runs the built program on 20,000 homes, 300 vacancies and 100,000 applicants, where a decision takes about 0.2 s.

## The code

| In src/ | What it has |
|-|-|
| plan, restoring, chain | The offers, every way to change them, and the claims |
| ranking, dates | Who is eligible and in what order, and when they can move |
| register, rules, records | What's loaded, and what's saved |
| sheets, mistake, folder | Reading the spreadsheets, and the files |
| app, outline | The interface's state |
| view, queue_view, dialogs, styles | The screen and its keys |
| letters, history | The wording of letters and decisions |
