// The dialogs. Most ask before a decision, or ask for its reason.
import time { Date }
import extra/term_ui as ui
import ./app { App }
import ./dates
import ./folder
import ./history
import ./post { Post }
import ./records { Offer }
import ./register { HomeId, Register }
import ./styles { bad, faint }

const width: ui.Length = :percent(90)

const keys: List<(Text, Text)> = [
  ("↑ ↓", "Select a home"),
  ("n", "Go to the next home that has no offer"),
  ("/", "Find a vacancy, or the offer that someone holds"),
  ("Enter", "Offer the home to the proposed applicant"),
  ("f", "Fill the chain from here down, after a preview"),
  ("s", "Skip the proposed applicant, and record why"),
  ("a", "Record that the offer was accepted"),
  ("r", "Record that it was refused, which unravels the chain below"),
  ("w", "Withdraw it and those below, and record why"),
  ("d", "Put off its move to a later date"),
  ("x", "Close every offer whose answer date has passed"),
  ("Tab", "Switch between the outline and the queue"),
  ("u", "In the queue, put back someone who refused or was skipped"),
  ("o", "Write the letters that are due, and record that they're sent"),
  ("p P", "Print the offers of this chain or of all, and record nothing"),
  ("h", "Show the history"),
  ("q", "Quit. Every decision has been saved"),
]

pub fn show(edit app: App, today: Date) {
  match app.dialog else return {
    :fill(offers) => fill_dialog(edit app, offers, today)
    :pass_over => pass_over_dialog(edit app, today)
    :accept => accept_dialog(edit app, today)
    :put_off => put_off_dialog(edit app, today)
    :refuse => refuse_dialog(edit app, today)
    :withdraw => withdraw_dialog(edit app, today)
    :closing(offers) => closing_dialog(edit app, copy offers, today)
    :post(written) => post_dialog(edit app, copy written, today)
    :history => history_dialog(edit app)
    :find => find_dialog(edit app)
    :help => help_dialog(edit app)
    :changes(first_entry) => changes_dialog(edit app, first_entry)
  }
}

// Returns the selected home, and the name of the applicant under it.
fn subject(app: App) -> (HomeId, Text) {
  row = app.row() else panic("a question is about the selected home")
  household = app.applicant else panic("a question is about an applicant")
  (row.home, app.plan.register.name_of(household))
}

fn fill_dialog(edit app: App, offers: [Offer], today: Date) {
  ui.dialog("fill", "Make these offers?", width: width, () => {
    for offer in offers {
      name = app.plan.register.name_of(offer.household)
      ui.label("{dates.short(offer.move_in).pad_start(11)}  {offer.home} to {name}")
    }

    if offers.last()?.frees is some(freed) {
      ui.label("That leaves {freed.home} open.", style: faint)
    }

    if ask_yes(edit app, "make the offers") { app.fill(today) }
  })
}

fn pass_over_dialog(edit app: App, today: Date) {
  (home, name) = subject(app)
  ui.dialog("pass over", "Pass over {name}?", width: width, () => {
    ui.text("They'll be left out of the queue for {home}, and keep their place in all others.")
    if ask_text(edit app, "Reason:") { app.pass_over(today) }
  })
}

fn accept_dialog(edit app: App, today: Date) {
  (home, name) = subject(app)
  ui.dialog("accept", "Has {name} accepted {home}?", width: width, () => {
    row = app.rows[app.selected]
    if row.depth > 0 {
      ui.text("The offer will still be withdrawn if one above it falls through.")
    }

    if row.offer is some(offer) and offer.is_overdue(today) {
      ui.text("This keeps the moving date, which has passed.", style: bad)
      ui.text("If they haven't moved, withdraw the offer and make it again.")
    }

    if ask_yes(edit app, "record the acceptance") { app.accept(today) }
  })
}

fn put_off_dialog(edit app: App, today: Date) {
  (home, name) = subject(app)
  move_in = app.plan.offers[home].move_in
  ui.dialog("put off", "Put off the move for {name}?", width: width, () => {
    ui.text("Their moving date for {home} is {dates.short(move_in)}.")
    if app.offers_below().first() is some(next) {
      offered = describe_offer(app.plan.register.value, next)
      ui.text("The offer below, {offered}, is for {dates.short(next.move_in)}.")
    }

    if ask_text(edit app, "New date, like 2027-04-01:") { app.put_off(today) }
  })
}

fn refuse_dialog(edit app: App, today: Date) {
  (home, name) = subject(app)
  ui.dialog("refuse", "Has {name} refused {home}?", width: width, () => {
    ui.text("They won't be proposed for this home again.")
    unraveling_warning(app)
    if ask_yes(edit app, "record the refusal") { app.refuse(today) }
  })
}

fn withdraw_dialog(edit app: App, today: Date) {
  (home, name) = subject(app)
  ui.dialog("withdraw", "Withdraw the offer to {name}?", width: width, () => {
    ui.text("They keep their place in every queue, including the one for {home}.")
    unraveling_warning(app)
    if ask_text(edit app, "Reason:") { app.withdraw(today) }
  })
}

fn closing_dialog(edit app: App, offers: Frozen<List<Offer>>, today: Date) {
  ui.dialog(
    "closing",
    "Close these offers for no answer?",
    width: width,
    height: :percent(90),
    () => {
      ui.text("No answer counts as a refusal. The offers beneath one are withdrawn, at no cost.")
      ui.label("")
      ui.scroll_list("offers", offers.size, index => {
        offer = offers[index]
        line = describe_offer(app.plan.register.value, offer)
        is_beneath = index > 0 and offers[index - 1].frees?.home == offer.home
        ui.text(if is_beneath { "  {line} · withdrawn" } else { "{line} · no answer" })
      })

      if ask_yes(edit app, "end them all") { app.close_unanswered(offers.value, today) }
    },
  )
}

fn post_dialog(edit app: App, written: Frozen<Post>, today: Date) {
  ui.dialog("post", "Have these letters been posted?", width: width, height: :percent(90), () => {
    ui.text("Wrote {written.size().with_noun("letter", "letters")} to {folder.letters_name}.")
    if written.held_back > 0 {
      ui.text(post.describe_held_back(written.held_back), style: bad)
    }

    ui.label("")
    ui.scroll_list("letters", written.size(), index => {
      ui.text(describe_letter(app.plan.register.value, written.value, index))
    })

    if ask_yes(edit app, "record them as sent") { app.record_post(written.value, today) }
  })
}

fn describe_letter(register: Register, written: Post, index: Size) -> Text {
  if written.withdrawals.get(index) is some(letter) {
    household = letter.offer.household
    left = if register.still_lists(household, letter.identity) {
      ""
    } else {
      ", who has left the list"
    }

    return "Withdrawal of {letter.offer.home} to {register.latest_name(household, letter.identity)}{left}"
  }

  offer = written.offers[index - written.withdrawals.size]
  date = if offer.awaited_by() is some(by) { " · answer by {dates.short(by)}" } else { "" }
  "Offer of {offer.home} to {register.name_of(offer.household)}{date}"
}

fn history_dialog(edit app: App) {
  ui.dialog("history", "History", width: width, height: :percent(90), () => {
    if app.plan.history.is_empty() { ui.text("Nothing has been decided yet.") }
    entry_list(app, 0, starts_at_end: true)
    if ui.is_pressed(:escape, help: "close") or ui.is_pressed(:char('h')) { app.dismiss_dialog() }
    ui.key_help()
  })
}

fn find_dialog(edit app: App) {
  ui.dialog("find", "Find", () => {
    if ui.text_input("wanted", edit app.typed, placeholder: "name, address or id") { app.find() }
    problem_line(app)
    if ui.is_pressed(:escape, help: "cancel") { app.dismiss_dialog() }
    ui.key_help()
  })
}

fn help_dialog(edit app: App) {
  ui.dialog("help", "Keys", width: width, () => {
    for (key, meaning) in keys { ui.label("{key.pad_start(6)}  {meaning}") }
    ui.label("")
    if ui.is_pressed(:escape, help: "close") or ui.is_pressed(:char('?')) { app.dismiss_dialog() }
    ui.key_help()
  })
}

// A slip in a spreadsheet could withdraw a whole chain, so there's a way out that saves nothing.
fn changes_dialog(edit app: App, first_entry: Size) {
  entries = app.plan.history[first_entry..]
  lapses =
    entries.count(entry => entry.event is :refusal_lapsed | :no_answer_lapsed | :pass_over_lapsed)
  ends_offers = lapses < entries.size
  has_move = entries.any(entry => entry.event is :moved_in)
  title = if ends_offers { "The files have changed" } else { "Old decisions end" }
  ui.dialog("changes", title, width: width, height: :percent(90), () => {
    if ends_offers {
      ui.text("They end these offers. If that's a mistake, quit and correct them.")
    }

    if lapses > 0 {
      count = lapses.with_noun("refusal or pass-over is", "refusals or pass-overs are")
      ui.text("{count} more than a year old{if ends_offers { ", and listed first" } else { "" }}.")
    }

    if has_move {
      ui.text("A home that a tenant has left only stays in the outline if it has a vacant_from.")
    }

    ui.label("")
    entry_list(app, first_entry, starts_at_end: false)
    problem_line(app)
    if ui.is_pressed(:char('y'), help: "record this") { app.confirm_changes() }
    if ui.is_pressed(:char('q'), help: "quit without saving") { ui.quit() }
    ui.key_help()
  })
}

fn entry_list(app: App, first_entry: Size, starts_at_end: Bool) {
  entries = app.plan.history[first_entry..]
  ui.scroll_list("entries", entries.size, follows_end: starts_at_end, index => {
    entry = entries[index]
    ui.row(gap: 1, () => {
      ui.label(dates.short(entry.date), style: faint, align: :right, width: :fixed(11))
      ui.text(history.describe(app.plan.register.value, entry), width: :fill)
    })
  })
}

fn problem_line(app: App) {
  if app.notice is :problem(message) { ui.text(message, style: bad) } else { ui.label("") }
}

fn unraveling_warning(app: App) {
  below = app.offers_below()
  if below.is_empty() { return }
  ui.text(
    "This withdraws {below.size.with_noun("offer", "offers")} below, at no cost in seniority:"
  )
  ui.scroll_list(
    "below",
    below.size,
    takes_focus: false,
    height: :fixed(min(below.size, 8)),
    index => ui.label("  {describe_offer(app.plan.register.value, below[index])}"),
  )
}

fn describe_offer(register: Register, offer: Offer) -> Text {
  accepted = if offer.is_accepted { ", who had accepted" } else { "" }
  "{offer.home} to {register.name_of(offer.household)}{accepted}"
}

fn ask_yes(edit app: App, help: Str) -> Bool {
  is_yes = ui.is_pressed(:char('y'), help: help)
  if ui.is_pressed(:escape, help: "cancel") or ui.is_pressed(:char('n')) { app.dismiss_dialog() }
  problem_line(app)
  ui.key_help()
  is_yes
}

// Returns true when Enter is pressed.
fn ask_text(edit app: App, label: Str) -> Bool {
  var is_entered = false
  ui.label("")
  ui.row(gap: 1, () => {
    ui.label(label)
    is_entered = ui.text_input("answer", edit app.typed, max_rows: 4)
  })

  problem_line(app)
  ui.label("Enter records it, and Esc cancels.", style: faint)
  if ui.is_pressed(:escape) { app.dismiss_dialog() }
  is_entered
}
