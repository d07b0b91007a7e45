// The third step: the weights that the comparisons give, and the comparisons to look at again.
import extra/term_ui as ui
import /src/analysis { Analysis }
import /src/app { App }
import /src/decision { Decision }
import /src/styles
import /src/weights { Disagreement, Weight, scale }
import /src/wording

const max_circles_shown = 2
const max_circle_rows = 5

// The weights leave this many rows for the circles and the disagreements.
const rows_for_problems = 12

pub fn show(edit app: App) {
  ui.with_size((columns, rows) => ui.column(height: :fill, gap: 1, () => {
    sections(edit app, columns, max_weight_rows: max(rows - rows_for_problems, 1))
  }))
}

fn sections(edit app: App, columns: Size, max_weight_rows: Size) {
  circle_warnings(app.own().analysis.value)
  match app.own().analysis.weighing {
    :no_criteria => ui.text("List your criteria first.")
    :unconnected(gap) => {
      ui.text("No weights yet. {wording.missing_link(app.decision(), gap)}", style: styles.warning)
    }
    :weighed(fit) => weight_bars(app.decision(), fit.weights, columns, max_weight_rows)
  }

  match app.own().consistency {
    :no_weights => {}
    :all_agree => ui.text("No answer disagrees with the others.", style: styles.good)
    :enough => ui.text(wording.consistent_enough, style: styles.good)
    :to_revisit(found) => return disagreement_list(edit app, found)
  }

  if ui.is_pressed(:enter, help: "next") { app.selection.go_to(:scores) }
}

fn circle_warnings(analysis: Analysis) {
  if analysis.circles.is_empty() { return }

  ui.column(height: :at_most(max_circle_rows), style: styles.warning, () => {
    ui.label(wording.circle_count(analysis), style: styles.strong)
    for circle in analysis.circles.first_items(max_circles_shown) {
      ui.text(wording.circle(analysis, circle))
    }

    hidden = analysis.circles.size - max_circles_shown
    if hidden > 0 { ui.label("and {hidden} more") }
  })
}

fn weight_bars(decision: Decision, weights: [Weight], columns: Size, max_weight_rows: Size) {
  name_width = min(styles.widest(decision.criteria), columns * 3 / 4)
  ui.column(() => {
    ui.label("Weights", style: styles.strong)
    height: ui.Length = :fixed(min(weights.size, max_weight_rows))
    ui.scroll_list("weights", weights.size, takes_focus: false, height: height, at => {
      ui.row(gap: 1, () => {
        ui.label(decision.criteria[at], width: :fixed(name_width))
        ui.label(wording.percent(weights[at]), align: :right, width: :fixed(6))
        ui.progress_bar(weights[at], scale, style: styles.accent)
      })
    })
  })

  if weights.size > max_weight_rows and ui.is_pressed(:char('w'), help: "more weights") {
    (_, end) = ui.visible_items("weights")
    ui.scroll_to("weights", if end < weights.size { end } else { 0 })
  }
}

fn disagreement_list(edit app: App, found: [Disagreement]) {
  decision = app.history.decision()
  edit selection = app.selection
  ui.column(() => {
    ui.label("Answers that disagree most", style: styles.strong)
    selection.disagreement = ui.list("disagreements", found.size, selection.disagreement, row => {
      ui.row(gap: 1, () => {
        ui.label("{wording.factor(found[row].factor)} off", align: :right, width: :fixed(10))
        ui.text(wording.disagreement(decision, found[row]), width: :fill)
      })
    })
  })

  if ui.is_pressed(:enter, help: "revisit") {
    selection.revisit(decision, found[selection.disagreement].pair)
  }
}
