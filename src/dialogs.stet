// The dialogs that ask before a decision, or ask for its reason.
import time { Date }
import extra/term_ui as ui
import ./app { App }
import ./styles { bad, faint }

const width: ui.Length = :percent(90)

pub fn show(edit app: App, today: Date) {
  dialog = app.dialog else return
  row = app.row() else panic("a dialog is about the selected home")
  name = app.plan.register.name_of(row.household() else panic("a dialog is about an applicant"))
  match dialog {
    :pass_over => ui.dialog("pass over", "Pass over {name}?", width: width, () => {
      ui.text(
        "They'll be left out of the queue for {row.home}, and keep their place in all others."
      )
      if ask_reason(edit app) { app.pass_over(today) }
    })
    :withdraw => ui.dialog("withdraw", "Withdraw the offer to {name}?", width: width, () => {
      ui.text("They keep their place in every queue, including the one for {row.home}.")
      offers_below(app)
      if ask_reason(edit app) { app.withdraw(today) }
    })
    :refuse => ui.dialog("refuse", "Has {name} refused {row.home}?", width: width, () => {
      ui.text("They won't be proposed for this home again.")
      offers_below(app)
      if ask_yes(edit app, "record the refusal") { app.refuse(today) }
    })
    :accept => ui.dialog("accept", "Has {name} accepted {row.home}?", width: width, () => {
      if ask_yes(edit app, "record the acceptance") { app.accept(today) }
    })
  }
}

fn offers_below(app: App) {
  below = app.offers_below()
  if below.is_empty() { return }
  ui.text(
    "This withdraws {below.size.with_noun("offer", "offers")} below, at no cost in seniority:"
  )
  ui.scroll_list(
    "below",
    below.size,
    takes_focus: false,
    height: :fixed(min(below.size, 8)),
    index => {
      offer = below[index]
      accepted = if offer.is_accepted { ", who had accepted" } else { "" }
      ui.label("  {offer.home} to {app.plan.register.name_of(offer.household)}{accepted}")
    },
  )
}

fn ask_yes(edit app: App, help: Str) -> Bool {
  is_yes = ui.is_pressed(:char('y'), help: help)
  if ui.is_pressed(:escape, help: "cancel") or ui.is_pressed(:char('n')) { app.close_dialog() }
  ui.label("")
  ui.key_help()
  is_yes
}

// Returns true when Enter is pressed.
fn ask_reason(edit app: App) -> Bool {
  var is_entered = false
  ui.label("")
  ui.row(gap: 1, () => {
    ui.label("Reason:")
    is_entered = ui.text_input("reason", edit app.reason, max_rows: 4)
  })

  if app.notice is :problem(message) { ui.text(message, style: bad) } else { ui.label("") }
  ui.label("Enter records it, and Esc cancels.", style: faint)
  if ui.is_pressed(:escape) { app.close_dialog() }
  is_entered
}
