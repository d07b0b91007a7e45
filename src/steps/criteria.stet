// The first step: listing what matters.
import extra/term_ui as ui
import /src/app { App }
import /src/name_prompt
import /src/styles

pub fn show(edit app: App) {
  names = app.decision().criteria
  ui.label("What matters in this decision?", style: styles.strong)
  if ui.is_pressed(:char('a'), help: "add") { name_prompt.ask(edit app, :new_criterion) }
  if names.is_empty() {
    return ui.text("Press a to list your criteria, such as clarity, effort and consistency.")
  }

  at = ui.list("criteria", names.size, app.selection.criterion, row => ui.label(" {names[row]}"))
  app.selection.criterion = at
  if ui.is_pressed(:enter, help: "next") { app.selection.go_to(:compare) }
  if ui.is_pressed(:char('e'), help: "rename") { name_prompt.ask(edit app, :criterion(at)) }
  if ui.is_pressed(:char('x'), help: "remove") {
    app.change((edit decision) => decision.remove_criterion(at))
  }
}
