// The selected home's queue, which shows why each applicant above the proposed one wasn't.
import time { Date }
import extra/term_ui as ui
import extra/tui { Style }
import ./app { App }
import ./dates
import ./outline { Row }
import ./ranking
import ./register { Home, Household, HouseholdId, Register }
import ./styles { bad, faint, pending, suggested }

const columns = [
  ui.TableColumn { title: "#", width: :fit, align: :right },
  ui.TableColumn { title: "Applicant", width: :fill },
  ui.TableColumn { title: "Priority", width: :at_most(14) },
  ui.TableColumn { title: "Since", width: :fixed(11), align: :right },
  ui.TableColumn { title: "Standing", width: :fill },
]

pub fn show(edit app: App, today: Date) {
  row = app.row() else return
  home = copy app.plan.register.homes[row.home]
  access = if home.is_step_free { " · step-free" } else { "" }
  title = "Queue for {home.id} · {home.estate} · {home.rent.with_commas()} kr{access}"
  ui.panel(title, height: :percent(33), () => {
    if app.queue.is_empty() { return ui.text("No applicant is eligible for this home.") }

    place = ui.table_list("queue", columns, app.queue.size, app.place, (index, column) => {
      household = app.plan.register.households[app.queue[index]]
      match column {
        0 => ui.label("{index + 1}", align: :right)
        1 => ui.label("{household.name} ({household.id})")
        2 => ui.label(priority_name(app.plan.register.value, home, household))
        3 => ui.label(dates.short(household.since), align: :right)
        else => {
          (text, style) = standing(app, row, household.id)
          ui.label(text, style: style)
        }
      }
    })

    app.place = place

    is_excluded = app.plan.exclusion(row.home, app.queue[place]) is not none
    if is_excluded and ui.is_pressed(:char('u'), help: "put back") { app.reinstate(today) }
    if ui.is_pressed(:tab, help: "outline") or ui.is_pressed(:escape) { ui.focus("outline") }
  })
}

fn priority_name(register: Register, home: Home, household: Household) -> Text {
  priority = register.rules.priorities.get(ranking.tier(register, home, household)) else return ""
  match priority.who {
    :group(key) => key
    :tenants_of_the_estate => "same estate"
    :tenants => "tenant"
  }
}

fn standing(app: App, row: Row, id: HouseholdId) -> (Text, Style) {
  if app.applicant == id {
    return if row.offer is not none { ("has this offer", pending) } else { ("proposed", suggested) }
  }

  if app.plan.moved.has(id) { return ("has moved", faint) }

  match app.plan.exclusion(row.home, id) {
    some(:refused) => return ("refused", bad)
    some(:no_answer) => return ("no answer", bad)
    some(:passed_over(reason)) => return ("passed over: {reason}", bad)
    none => {}
  }

  for home, offer in app.plan.offers {
    if offer.household == id { return ("has the offer for {home}", faint) }
  }

  ("free", Style {})
}
