// The last step: the ranking, and how far it can be trusted.
import extra/term_ui as ui
import extra/tui { Style }
import /src/analysis { Analysis, Ranked }
import /src/app { App }
import /src/findings { Findings }
import /src/ranking
import /src/score
import /src/styles
import /src/wording

pub fn show(edit app: App) {
  if app.analysis().outcome is :waiting(obstacle) and ui.is_pressed(:enter, help: "go there") {
    app.selection.go_to_obstacle(app.history.decision(), obstacle)
  }

  ui.scroll("result", () => ui.column(gap: 1, () => report(app.findings())))
}

fn report(findings: Findings) {
  team = findings.team
  match team.outcome {
    :waiting(obstacle) =>
      ui.text(wording.no_ranking(team.decision, obstacle), style: styles.warning)
    :ranked(ranked) => {
      verdict(team, ranked)
      ranking_table(team, ranked)
      weight_table(team, ranked)
    }
  }

  if team.outcome is :ranked(_) or team.decision.has_several_people() { circle_list(findings) }
  for section in wording.dissent(findings) { dissent_section(section) }
}

fn verdict(analysis: Analysis, ranked: Ranked) {
  ui.column(() => {
    ui.text(wording.verdict(analysis.decision, ranked), style: styles.accent)
    ui.text(wording.smallest_change(analysis.decision, ranked))
    for caution in wording.cautions(analysis, ranked) { ui.text(caution, style: styles.warning) }
  })
}

fn ranking_table(analysis: Analysis, ranked: Ranked) {
  rows = wording.ranking_rows(analysis.decision, ranked)
  range_width = styles.widest(rows.map(row => row.range)) + 1  // A scroll bar may come next.
  full_marks = wording.coarse(score.best * ranking.point)
  ui.column(
    () => for row in rows {
      ui.row(gap: 1, () => {
        ui.label(row.place, align: :right, width: :fixed(4))
        ui.text(row.name, width: :percent(30))
        ui.label(row.total, style: styles.strong, width: :fit)
        ui.progress_bar(wording.coarse(row.standing.total), full_marks, style: styles.accent)
        ui.label(row.range, width: :fixed(range_width))
      })
    }
  )
}

fn weight_table(analysis: Analysis, ranked: Ranked) {
  ui.column(() => {
    weight_row(wording.weight_headings, styles.muted)
    for at, cells in wording.weight_rows(analysis.decision, ranked) {
      weight_row(cells, Style { bold: ranked.smallest_upset?.criterion == at })
    }
  })
}

fn weight_row(cells: [Text], style: Style) {
  ui.row(
    gap: 2,
    style: style,
    () => for at, cell in cells {
      is_name = at == 0 or at == cells.size - 1
      if is_name {
        ui.text(cell, width: :fill)
      } else {
        ui.label(cell, align: :right, width: :fixed(7))
      }
    },
  )
}

fn circle_list(findings: Findings) {
  circles = wording.all_circles(findings)
  if circles.is_empty() { return }
  ui.column(style: styles.warning, () => for circle in circles { ui.text("Circular: {circle}") })
}

fn dissent_section(section: wording.Section) {
  ui.column(() => {
    ui.label(section.heading, style: styles.strong)

    // The mark shows where each starts, since a line may wrap.
    for line in section.lines {
      ui.row(() => {
        ui.label("- ", width: :fit)
        ui.text(line, width: :fill)
      })
    }
  })
}
