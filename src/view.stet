// The frame around the steps, and the keys that work in all of them.
import extra/term_ui as ui
import extra/tui { Run }
import ./app { App }
import ./name_prompt
import ./selection { Step }
import ./steps/compare
import ./steps/criteria
import ./steps/people
import ./steps/result
import ./steps/review
import ./steps/scores
import ./styles

const stale_report = "The file's report doesn't match its data. The next edit rewrites it."

pub fn show(edit app: App, file_name: Str, save_problem: Text?, has_stale_report: Bool) {
  selected_before = app.selection
  ui.row(gap: 2, padding: (1, 0), () => {
    ui.label(app.decision().title, style: styles.strong, width: :fit)
    ui.label(file_name, style: styles.muted, align: :right, width: :fill)
  })

  if save_problem is some(problem) { ui.text(" Not saved: {problem}", style: styles.error) }
  if has_stale_report { ui.text(" {stale_report}", style: styles.warning) }
  step_bar(edit app)
  if app.decision().people.get(app.selection.answering) is some(name) {
    ui.column(padding: (1, 0), () => ui.text("Answering as {name}", style: styles.accent))
  }

  ui.separator()
  ui.column(height: :fill, gap: 1, padding: (1, 0), () => body(edit app))
  ui.separator()
  if not app.selection.is_listing_people and ui.is_pressed(:char('p')) {
    app.selection.open_people()
  }

  if app.can_undo() and ui.is_pressed(:char('u'), help: "undo") { app.undo() }
  if ui.is_pressed(:char('t'), help: "title") { name_prompt.ask(edit app, :title) }
  if ui.is_pressed(:char('q'), help: "quit") { ui.quit() }
  ui.key_help()
  name_prompt.show(edit app)

  // However the user has moved, a half-typed number doesn't follow them.
  if app.selection != selected_before { app.typing = :nothing }
}

fn body(edit app: App) {
  if app.selection.is_listing_people { return people.show(edit app) }
  match app.selection.step {
    :criteria => criteria.show(edit app)
    :compare => compare.show(edit app)
    :review => review.show(edit app)
    :scores => scores.show(edit app)
    :result => result.show(edit app)
  }
}

fn step_bar(edit app: App) {
  ui.row(padding: (1, 0), () => {
    ui.styled_text(
      runs: Step.all.map(step => if step == app.selection.step {
        Run { text: "[{step.title}] ", style: styles.accent }
      } else {
        Run { text: " {step.title}  " }
      }),
      wraps: false,
      width: :fit,
    )

    ui.label("Tab: next step  p: people", style: styles.muted, align: :right, width: :fill)
  })

  // A list would otherwise take Tab, to move the focus.
  ui.intercept_keys(event => {
    if app.prompt is not none { return false }
    match event {
      :key(:tab, :plain) => app.selection.move_step(1)
      :key(:tab, :shift) => app.selection.move_step(-1)
      else => return false
    }

    true
  })
}
