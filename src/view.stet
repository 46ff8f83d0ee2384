// What the screen shows, and what each key does.
import extra/term_ui as ui
import ./app { App }

pub fn show(edit app: App) {
  ui.panel("Vacancies", () => {
    app.selected = ui.list("vacancies", app.vacancies.size, app.selected, index => {
      home = app.vacancies[index]
      ui.label("{home.id}  {home.address} · {home.rooms.with_noun("room", "rooms")}")
    })
  })

  if ui.is_pressed(:char('q'), help: "quit") { ui.quit() }
  ui.key_help()
}
