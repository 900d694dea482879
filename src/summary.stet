// A report as text, for a person to read.
import printf
import unicode
import ./omissions { Obstacle, Omission }
import ./report { Report, Score }

pub fn summarize(report: Report) -> Text {
  point_count = report.labels.size + report.omitted.size
  rows: List<List<Text>> = [
    ["", "Labels", "Priority"],
    score_row("Old module", report.old_score, point_count),
    score_row("This search", report.new_score, point_count),
  ]

  var text = unicode.format_table(rows, [:left, :right, :right])
  text.add(
    "\nGained {report.gained.size.with_noun("label", "labels")} and lost {report.lost.size}. "
  )
  text.add(
    if report.search.is_best_possible {
      "No choice of these positions does better.\n"
    } else {
      "The map is too crowded to be sure that this is the best.\n"
    }
  )

  if report.shortened is some(shortened) {
    // Both lists are in the order of the input.
    labels = report.labels.filter(label => label.is_short)
    text.add(section("Shortened", List.filled_by(shortened.size, at => {
      reason = crowding(shortened[at]) else "the old module proposed no box for its full name"
      "{shortened[at].name}, shown as {labels[at].name}: {reason}"
    })))
  }

  text.add(section("Omitted", report.omitted.map(omission => {
    reason = crowding(omission) else "the old module proposed no box for it"
    "{omission.name}: {reason}"
  })))

  text
}

fn section(title: Str, lines: [Text]) -> Text {
  if lines.is_empty() { return "" }
  var text = "\n{title}:\n"
  for line in lines { text.add("  {printf.replace_control_chars(line)}\n") }
  text
}

fn score_row(title: Str, score: Score, point_count: Int) -> List<Text> {
  [title, "{score.labels_shown} of {point_count}", "{score.total_priority}"]
}

// Returns none if there was no box to block.
fn crowding(omission: Omission) -> Text? {
  if omission.blocked.is_empty() { return none }

  var obstacles = List<Obstacle>()
  for blocked in omission.blocked { obstacles.push_unique(blocked.by) }
  "crowded out by {obstacles.map(obstacle => describe(obstacle)).join(", ")}"
}

fn describe(obstacle: Obstacle) -> Text {
  match obstacle {
    :edge => "the map's edge"
    :marker(owner) => "the marker of {owner.name}"
    :label(owner) => "the label of {owner.name}"
  }
}
