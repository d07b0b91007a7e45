// The second step: saying how much more one criterion matters than another.
import extra/term_ui as ui
import extra/tui { Run }
import /src/app { App }
import /src/decision { Pair }
import /src/ratio { Ratio, times }
import /src/styles
import /src/typing
import /src/wording

pub fn show(edit app: App) {
  pairs = app.decision().pairs()
  if pairs.is_empty() {
    return ui.text("List at least two criteria, and then compare them here.")
  }

  // Removing a criterion can take the selected pair with it.
  if app.selection.pair >= pairs.size { app.selection.pair = 0 }
  pair = pairs[app.selection.pair]
  typing.read_keys(edit app, :comparison(pair))
  question(app, pair)
  app.selection.pair =
    ui.list("pairs", pairs.size, app.selection.pair, row => pair_row(app, pairs[row]))
  answer_keys(edit app, pair)
  help = if app.selection.is_revisiting { "back to review" } else { "next" }
  if ui.is_pressed(:enter, help: help) { app.selection.next_pair(app.history.decision()) }

  progress(edit app, pairs)
}

fn progress(edit app: App, pairs: [Pair]) {
  answered = pairs.count(pair => app.answers().comparison(pair.first, pair.second) is not none)
  count = "{answered} of {pairs.size} answered."
  :unconnected(gap) = app.own().analysis.weighing
    else return ui.text("{count} Every criterion is connected.", style: styles.good)

  ui.text("{count} {wording.missing_link(app.decision(), gap)}", style: styles.warning)
  if ui.is_pressed(:char('g'), help: "go to the gap") {
    app.selection.open_pair(app.history.decision(), gap)
  }
}

fn question(app: App, pair: Pair) {
  decision = app.decision()
  (first, second) = decision.names_of(pair)
  answer = app.answers().comparison(pair.first, pair.second)
  ui.column(() => {
    ui.label("Which matters more, and how many times as much?", style: styles.strong)
    ui.label("")
    ui.row(gap: 2, () => {
      ui.text(first, style: styles.accent, align: :right, width: :fill)
      ui.styled_text(slider(answer), wraps: false, width: :fit)
      ui.text(second, style: styles.accent, width: :fill)
    })

    if app.own().analysis.comparisons.get(pair.first, pair.second) is some(ratio) {
      ui.text(wording.judgment(decision, pair, ratio), align: :center)
    } else {
      ui.label("Slide with ← and →, or press 1 to 9.", style: styles.muted, align: :center)
    }

    if app.typing is :refused {
      ui.text(typing.refusal, style: styles.error, align: :center)
    } else {
      ui.text(objection(app, pair), style: styles.warning, align: :center)
    }
  })
}

// This is held back until a revisit, so that it doesn't steer the team's first answers.
fn objection(app: App, pair: Pair) -> Text {
  :weighed(fit) = app.own().analysis.weighing else return ""
  found = fit.disagreements.first_where(item => item.pair == pair) else return ""
  if app.selection.is_revisiting { "but {wording.implication(app.decision(), found)}" } else { "" }
}

// The mark leans toward the criterion that matters more.
fn slider(answer: Ratio?) -> List<Run> {
  var runs = List<Run>(), notch: Ratio? = times(9)
  while notch is some(ratio) {
    runs.push(
      if answer == ratio {
        Run { text: "[{ratio.strength()}]", style: styles.accent }
      } else {
        Run { text: " {ratio.strength()}", style: styles.muted }
      }
    )

    notch = ratio.lowered()
  }

  runs
}

// Shows the comparison in both directions.
fn pair_row(app: App, pair: Pair) {
  ui.row(gap: 1, () => {
    for side in [pair, pair.reversed()] {
      (first, second) = app.decision().names_of(side)
      answer = app.answers().comparison(side.first, side.second)
      ui.label(if answer is some(ratio) { "{ratio}" } else { "?" }, align: :right, width: :fixed(4))
      ui.label(" {first} to {second}", width: :fill)
    }
  })
}

fn answer_keys(edit app: App, pair: Pair) {
  answer = app.answers().comparison(pair.first, pair.second)
  start = answer else times(1)
  if ui.is_pressed(:left) and start.raised() is some(ratio) { app.answer(pair, ratio) }
  if ui.is_pressed(:right) and start.lowered() is some(ratio) { app.answer(pair, ratio) }

  given = answer else return
  if ui.is_pressed(:char('r'), help: "reverse") { app.answer(pair, given.reciprocal()) }
  if ui.is_pressed(:char('x'), help: "clear") { app.answer(pair, none) }
}
