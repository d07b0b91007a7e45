// The list of people, which opens over any step.
import extra/term_ui as ui
import /src/app { App }
import /src/name_prompt
import /src/styles

pub fn show(edit app: App) {
  names = app.decision().people
  ui.label("Who is answering?", style: styles.strong)
  if ui.is_pressed(:char('a'), help: "add") { return name_prompt.ask(edit app, :new_person) }
  if ui.is_pressed(:escape, help: "back") { return app.selection.close_people() }
  if names.is_empty() {
    return ui.text("Press a to list the people. The first takes over the answers so far.")
  }

  count = names.size
  at = ui.list("people", count, app.selection.person, row => ui.text(" {names[row]}"))
  app.selection.person = at
  if ui.is_pressed(:enter, help: "answer") {
    app.selection.choose_person(app.history.decision(), at)
  }

  if ui.is_pressed(:char('e'), help: "rename") { name_prompt.ask(edit app, :person(at)) }
  if count == 1 {
    return ui.text("The last person can't be removed.", style: styles.muted)
  }

  if ui.is_pressed(:char('x'), help: "remove") { app.remove_person(at) }
}
