// The third step: the weights that the comparisons give.
import extra/term_ui as ui
import /src/app { App }
import /src/decision { Decision }
import /src/styles
import /src/weights { Weight, scale }
import /src/wording

pub fn show(edit app: App) {
  match app.analysis().weighing {
    :no_criteria => ui.text("List your criteria first.")
    :unconnected(gap) => {
      ui.text("No weights yet. {wording.missing_link(app.decision(), gap)}", style: styles.warning)
    }
    :weighed(fit) => weight_bars(app.decision(), fit.weights)
  }
}

fn weight_bars(decision: Decision, weights: [Weight]) {
  ui.label("Weights", style: styles.strong)
  ui.scroll_list("weights", weights.size, takes_focus: false, at => ui.row(gap: 1, () => {
    ui.label(decision.criteria[at].name, width: :percent(30))
    ui.label(wording.percent(weights[at]), align: :right, width: :fixed(6))
    ui.progress_bar(weights[at], scale, style: styles.accent)
  }))
}
