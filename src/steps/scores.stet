// The fourth step: listing the designs, and scoring each on each criterion.
import extra/term_ui as ui
import /src/app { App }
import /src/decision { Cell }
import /src/name_prompt
import /src/score { best, between, worst }
import /src/styles
import /src/typing

const max_name_width = 22
const min_cell_width = 7
const max_cell_width = 14

pub fn show(edit app: App) {
  if app.decision().criteria.is_empty() { return ui.text("List your criteria first.") }
  if ui.is_pressed(:char('a'), help: "add") { name_prompt.ask(edit app, :new_design) }
  if app.decision().designs.is_empty() {
    return ui.text("Press a to list the designs that you're choosing among.")
  }

  app.selection.move_cell(app.history.decision(), 0, 0)
  typing.read_keys(edit app, :selected_score)
  question(app)
  ui.with_size((columns, _) => grid(edit app, columns))
  score_keys(edit app)

  at = app.selection.cell.design
  if ui.is_pressed(:char('e'), help: "rename") { name_prompt.ask(edit app, :design(at)) }
  if ui.is_pressed(:char('x'), help: "remove") {
    app.change((edit decision) => decision.remove_design(at))
  }
}

fn question(app: App) {
  design = app.decision().designs[app.selection.cell.design]
  criterion = app.decision().criteria[app.selection.cell.criterion]
  ui.column(() => {
    ui.text("How well does {design} do on {criterion}?", style: styles.strong)
    if app.typing is :refused {
      ui.text(typing.refusal, style: styles.error)
    } else if app.typing.range_start() is some(start) {
      ui.text("From {start} to what? Type the other end of the range.", style: styles.accent)
    } else {
      ui.text(
        "{worst} is worst and {best} is best. If you're unsure, type a range such as 4-7.",
        style: styles.muted,
      )
    }
  })
}

// Shows the page of criteria that has the selected cell. The first column is for the designs'
// names.
fn grid(edit app: App, width: Size) {
  decision = app.decision()
  cell = app.selection.cell
  name_width = min(styles.widest(decision.designs) + 1, max_name_width)
  cell_width = styles.widest(decision.criteria).clamp(min_cell_width, max_cell_width)
  per_page = max((width - name_width - 2) / (cell_width + 2), 1)
  first = cell.criterion / per_page * per_page
  end = min(first + per_page, decision.criteria.size)

  var columns: List<ui.TableColumn> = [ui.TableColumn { title: "", width: :fixed(name_width) }]
  for criterion in decision.criteria[first..end] {
    columns.push(ui.TableColumn { title: criterion, width: :fixed(cell_width), align: :center })
  }

  selected = ui.table_list(
    "designs",
    columns,
    decision.designs.size,
    cell.design,
    (row, column) => {
      if column == 0 { return ui.label(" {decision.designs[row]}") }
      here = Cell { design: row, criterion: first + column - 1 }
      text = if app.answers().score(here) is some(score) { "{score}" } else { "·" }
      ui.label(if here == cell { "[{text}]" } else { text }, align: :center)
    },
  )

  if end - first < decision.criteria.size {
    ui.label("Criteria {first + 1} to {end} of {decision.criteria.size}", style: styles.muted)
  }

  app.selection.move_cell(app.history.decision(), selected - cell.design, 0)
}

fn score_keys(edit app: App) {
  if ui.is_pressed(:left) { app.selection.move_cell(app.history.decision(), 0, -1) }
  if ui.is_pressed(:right) { app.selection.move_cell(app.history.decision(), 0, 1) }
  if ui.is_pressed(:enter, help: "next") { app.selection.next_cell(app.history.decision()) }
  if ui.is_pressed(:char('?'), help: "no idea") { app.set_score(between(worst, best)) }
  if ui.is_pressed(:backspace) { app.set_score(none) }
}
