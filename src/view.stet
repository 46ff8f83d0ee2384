// What the screen shows, and what each key does.
import time { Date }
import unicode
import extra/term_ui as ui
import extra/tui { Run }
import ./app { App, Notice }
import ./dates
import ./dialogs
import ./outline { Row }
import ./plan { Plan }
import ./post
import ./queue_view
import ./records { Offer }
import ./register { HouseholdId, Register }
import ./styles { bad, bold, faint, good, pending, suggested }

// A longer chain would run off the screen, so its later moves aren't indented any further.
const deepest_indent = 5

pub fn show(edit app: App, today: Date) {
  outline_panel(edit app, today)
  queue_view.show(edit app, today)
  notice_line(if app.dialog is none { app.notice } else { :quiet })
  if ui.is_pressed(:char('o'), help: "post") { app.write_post(today) }
  if ui.is_pressed(:char('p'), help: "print") { app.print_chain() }
  if ui.is_pressed(:char('P')) { app.print_all() }
  if ui.is_pressed(:char('x')) { app.preview_closing(today) }
  if ui.is_pressed(:char('h')) { app.open_dialog(:history) }
  if ui.is_pressed(:char('n')) { app.select_next_open() }
  if ui.is_pressed(:char('/')) { app.open_dialog(:find) }
  if ui.is_pressed(:char('?'), help: "keys") { app.open_dialog(:help) }
  if ui.is_pressed(:char('q'), help: "quit") { ui.quit() }
  if app.dialog is none { ui.key_help() } else { ui.label("") }
  dialogs.show(edit app, today)
}

fn outline_panel(edit app: App, today: Date) {
  due = post.count_due(app.plan.value, app.rows.value, today).with_noun("letter", "letters")
  ui.panel("Vacancy chains · {dates.short(today)} · {due} due", height: :fill, () => {
    if app.rows.is_empty() {
      return ui.text("Nothing is vacant. To start a chain, give a home a vacant_from in homes.csv.")
    }

    selected = ui.list("outline", app.rows.size, app.selected, index => {
      row = app.rows[index]
      applicant = app.applicant_in(row)
      home_line(app.plan.register.value, row)
      applicant_line(app.plan.value, row, applicant, today)
    })

    app.select(selected)

    row_keys(edit app, today)
    if ui.is_pressed(:tab, help: "queue") { ui.focus("queue") }
  })
}

fn row_keys(edit app: App, today: Date) {
  if app.rows[app.selected].offer?.is_accepted is some(is_accepted) {
    if not is_accepted and ui.is_pressed(:char('a'), help: "accepted") { app.open_dialog(:accept) }
    if ui.is_pressed(:char('r'), help: "refused") { app.open_dialog(:refuse) }
    if ui.is_pressed(:char('w'), help: "withdraw") { app.open_dialog(:withdraw) }
    if ui.is_pressed(:char('d')) { app.open_dialog(:put_off) }
  } else if app.applicant is not none {
    if ui.is_pressed(:enter, help: "offer") { app.offer(today) }
    if ui.is_pressed(:char('f'), help: "fill") { app.preview_fill(today) }
    if ui.is_pressed(:char('s'), help: "skip") { app.open_dialog(:pass_over) }
  }
}

fn indent(row: Row) -> Text { "    ".repeat(min(row.depth, deepest_indent)) }

fn home_line(register: Register, row: Row) {
  home = register.homes[row.home]
  branch = if row.depth == 0 { "" } else { indent(row)[2..] + "└ " }
  ready = if row.ready is some(date) { "ready {dates.short(date)}" } else { "never ready" }
  ui.styled_text(
    [
      Run { text: branch, style: faint },
      Run { text: "{home.id} {home.address}", style: bold },
      Run { text: " · {home.rooms.with_noun("room", "rooms")} · {ready}" },
    ],
    wraps: false,
  )
}

fn applicant_line(plan: Plan, row: Row, applicant: HouseholdId?, today: Date) {
  register = plan.register.value
  var runs: List<Run> = [Run { text: indent(row) + "└ ", style: faint }]
  if row.offer is some(offer) {
    runs.push(offer_label(offer, today))
    runs.push(Run { text: " {register.name_of(offer.household)}" })
    runs.push(Run { text: " · moves {dates.short(offer.move_in)}" })
    if offer.frees is none { runs.push(Run { text: " · chain ends", style: faint }) }
    if mailing_label(offer, today) is some(label) { return line_with_label(row, runs, label) }
  } else if applicant is some(proposed) {
    runs.push(Run { text: "Proposed: {register.name_of(proposed)}", style: suggested })
    if plan.is_beneath_overdue(row.home, today) {
      runs.push(Run { text: " · waits for an overdue answer", style: bad })
    } else if row.ready is some(ready)
        and dates.moving_date(register.rules, ready, today) is some(date) {
      runs.push(Run { text: " · could move {dates.short(date)}", style: faint })
    }
  } else {
    runs.push(Run { text: "No eligible applicant is free", style: bad })
  }

  ui.styled_text(runs, wraps: false)
}

fn offer_label(offer: Offer, today: Date) -> Run {
  if offer.is_accepted { return Run { text: "Accepted:", style: good } }

  // The label comes a day early, as a warning. The moving date is the last day on which the letter
  // can be sent, or a home beneath it offered, without an answer.
  if offer.is_overdue(today) or offer.move_in == today {
    return Run { text: "Overdue:", style: bad }
  }

  Run { text: "Offered:", style: pending }
}

fn mailing_label(offer: Offer, today: Date) -> Run? {
  if offer.mailing is not :sent(_) { return Run { text: "not sent", style: pending } }
  if offer.has_no_answer(today) { return Run { text: "no answer", style: bad } }
  offer.awaited_by().map(date => Run { text: "answer by {dates.short(date)}" })
}

// The label goes beneath the line if it would otherwise be cut off.
fn line_with_label(row: Row, runs: List<Run>, label: Run) {
  whole = runs + [Run { text: " · " }, label]
  ui.with_size(height: :fit, (columns, _) => {
    if whole.sum(run => unicode.display_width(run.text)) <= columns {
      return ui.styled_text(whole, wraps: false)
    }

    ui.styled_text(runs, wraps: false)
    ui.styled_text([Run { text: indent(row) + "  " }, label], wraps: false)
  })
}

fn notice_line(notice: Notice) {
  match notice {
    :quiet => ui.label("")
    :done(message) => ui.text(message, style: good)
    :problem(message) => ui.text(message, style: bad)
  }
}
