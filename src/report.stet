// The part of the record that people read, from its title down to the heading of its data.
import ./analysis { Analysis, Ranked }
import ./decision { Cell, Decision }
import ./findings { Findings, OwnFindings }
import ./markdown { aligned_table, escaped, section }
import ./score
import ./scoring
import ./wording

pub const comment_start = "<!-- scorecard rewrites"
const comment = "{comment_start} all but the notes that you add at the end. -->"
pub const data_heading = "## Data"

pub fn render(findings: Findings) -> Text {
  decision = findings.team.decision
  var blocks: List<Text> = ["# {escaped(decision.title)}", comment]
  match findings.team.outcome {
    :waiting(obstacle) => blocks.push(escaped(wording.no_ranking(decision, obstacle)))
    :ranked(ranked) => blocks += results(findings.team, ranked)
  }

  blocks += section("## Circular judgments", wording.all_circles(findings))
  for dissent in wording.dissent(findings) {
    blocks += section("## {dissent.heading}", dissent.lines)
  }

  blocks += if decision.people.is_empty() {
    own_answers(findings.own[0], "##")
  } else {
    everyones_answers(findings)
  }

  "{blocks.join("\n\n")}\n\n{data_heading}\n\n"
}

fn everyones_answers(findings: Findings) -> List<Text> {
  decision = findings.team.decision
  var blocks = section("## The team's comparisons", judgments(findings.team))
  blocks += scores("## The team's scores", decision)
  for person, name in decision.people {
    blocks.push("## Answers from {escaped(name)}")
    blocks += own_answers(findings.own[person], "###")
  }

  blocks
}

// `level` is the mark that begins each heading.
fn own_answers(own: OwnFindings, level: Str) -> List<Text> {
  decision = own.analysis.decision
  var blocks: List<Text> = match own.consistency {
    :no_weights | :all_agree => []
    :enough => [wording.consistent_enough]
    :to_revisit(disagreements) => {
      lines = disagreements.map(found => wording.disagreement(decision, found))
      section("{level} Answers that disagree, the worst first", lines)
    }
  }

  blocks += section("{level} Comparisons", judgments(own.analysis))
  blocks + scores("{level} Scores", decision)
}

fn results(analysis: Analysis, ranked: Ranked) -> List<Text> {
  decision = analysis.decision
  rows = wording.ranking_rows(decision, ranked)
  var blocks: List<Text> = [
    "**{escaped(wording.verdict(decision, ranked))}**",
    escaped(wording.smallest_change(decision, ranked)),
  ]

  blocks += wording.cautions(analysis, ranked).map(caution => escaped(caution))
  blocks + [
    "## Ranking",
    aligned_table(["Place", "Design", "Total", "Range"], rows.map(row => [
      row.place,
      row.name,
      row.total,
      row.range,
    ])),
    "## Weights",
    "Each row moves one weight, while the others keep their proportions.",
    aligned_table(wording.weight_headings, wording.weight_rows(decision, ranked)),
  ]
}

fn judgments(analysis: Analysis) -> List<Text> {
  analysis.comparisons.judgments()
    .map(given => { wording.judgment(analysis.decision, given.pair, given.ratio) })
}

fn scores(heading: Str, decision: Decision) -> List<Text> {
  if decision.designs.is_empty() { return [] }

  var headings: List<Text> = ["Design"]
  headings.extend(decision.criteria)
  rows = List.filled_by(decision.designs.size, design => {
    var row: List<Text> = [decision.designs[design]]
    for criterion in 0..decision.criteria.size {
      mean = scoring.mean_for(decision, Cell { design, criterion })
      row.push(if mean is some(range) { wording.score_range(range) } else { "" })
    }

    row
  })

  [
    heading,
    "{score.worst} is worst and {score.best} is best. A range counts as its middle.",
    aligned_table(headings, rows),
  ]
}
