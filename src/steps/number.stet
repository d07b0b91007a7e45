// Refuses a number that's off the scale, for the steps on which a single digit is an answer.
import extra/term_ui as ui
import /src/app { App }

pub const refusal = "Not on the scale of 1 to 9. Press Enter to try again."

// A step calls this before it checks for Enter itself.
pub fn watch_keys(edit app: App) {
  ui.intercept_keys(event => {
    if app.prompt is not none { return false }
    match event {
      :key(:char(char), :plain) => app.type_char(char)
      :key(:enter, :plain) if app.is_number_refused() => return false
      else => app.end_number()
    }

    app.is_number_refused()
  })

  if app.is_number_refused() and ui.is_pressed(:enter, help: "retry") { app.end_number() }
}
