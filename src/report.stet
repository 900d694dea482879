// What the command prints.
import json { Json }
import ./comparison { Comparison }
import ./layout { Label, Layout }
import ./omissions { Omission }
import ./search { Progress }
import ./store_map { StoreMap }

pub data Score { labels_shown: Size, total_priority: Int }

pub data Report {
  old_score: Score,
  new_score: Score,
  search: Progress,
  gained: List<Size>,  // the points whose labels only the new layout shows
  lost: List<Size>,    // and those whose labels only the old one showed
  labels: List<Label>,
  omitted: List<Omission>,
}

Report is Json {
  old_score as "old"
  new_score as "new"
}

pub fn Report.of(map: StoreMap) -> Report {
  Comparison { offers, old_layout, new_layout, progress } = comparison.compare(map)
  Report {
    old_score: score(old_layout, map),
    new_score: score(new_layout, map),
    search: progress,
    gained: shown_only_in(new_layout, old_layout),
    lost: shown_only_in(old_layout, new_layout),
    labels: new_layout.labels,
    omitted: omissions.explain(map, offers, new_layout),
  }
}

fn score(layout: Layout, map: StoreMap) -> Score {
  Score { labels_shown: layout.labels.size, total_priority: layout.total_priority(map) }
}

fn shown_only_in(layout: Layout, other: Layout) -> List<Size> {
  missing = Set.of(other.omitted)
  layout.labels.map(label => label.point).filter(point => missing.has(point))
}
