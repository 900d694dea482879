// A report as text, for a person to read.
import printf
import unicode
import ./omissions { Obstacle, Omission }
import ./report { Report, Score }

pub fn summarize(report: Report) -> Text {
  point_count = report.labels.size + report.omitted.size
  rows: List<List<Text>> = [
    ["", "Labels", "Priority"],
    score_row("Old module", report.old_score, point_count),
    score_row("This search", report.new_score, point_count),
  ]

  var text = unicode.format_table(rows, [:left, :right, :right])
  text.add(
    "\nGained {report.gained.size.with_noun("label", "labels")} and lost {report.lost.size}. "
  )
  text.add(
    if report.search.is_best_possible {
      "No choice of these positions does better.\n"
    } else {
      "The map is too crowded to be sure that this is the best.\n"
    }
  )

  if not report.omitted.is_empty() { text.add("\nOmitted:\n") }
  for omission in report.omitted {
    text.add("  {printf.replace_control_chars(explanation(omission))}\n")
  }

  text
}

fn score_row(title: Str, score: Score, point_count: Int) -> List<Text> {
  [title, "{score.labels_shown} of {point_count}", "{score.total_priority}"]
}

fn explanation(omission: Omission) -> Text {
  if omission.blocked.is_empty() {
    return "{omission.name}: the old module proposed no box for it"
  }

  var obstacles = List<Obstacle>()
  for blocked in omission.blocked { obstacles.push_unique(blocked.by) }
  "{omission.name}: crowded out by {obstacles.map(obstacle => describe(obstacle)).join(", ")}"
}

fn describe(obstacle: Obstacle) -> Text {
  match obstacle {
    :edge => "the map's edge"
    :marker(owner) => "the marker of {owner.name}"
    :label(owner) => "the label of {owner.name}"
  }
}
