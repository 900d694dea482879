// What the command prints.
import json { Json }
import tasks
import ./comparison { Comparison }
import ./layout { Label, Layout, is_ascending, is_legible, is_shown, priority_shown }
import ./old_module { Offer, OldModule, without_short_boxes }
import ./omissions { Omission, is_explained }
import ./report_spec {
  are_as_chosen, cannot_take_back_in_labels, has_first_free_box, has_preferred_position_if_free,
  is_the_best, is_valid_answer, lists_each_once, none_can_move_over_in_labels, priority_taken,
  score_as, was_offered,
}
import ./search { Progress }
import ./store_map { StoreMap }

pub data Score { labels_shown: Size, total_priority: Int }

pub data Report {
  old_score: Score,
  new_score: Score,
  search: Progress,
  gained: List<Size>,  // the points whose labels only the new layout shows
  lost: List<Size>,    // and those whose labels only the old one showed
  labels: List<Label>,
  omitted: List<Omission>,
  shortened: List<Omission>?,  // none if no point has a short name
}

Report is Json {
  old_score as "old"
  new_score as "new"
}

pub fn Report.of(map: StoreMap) -> Report {
  // There's a report whenever the old module answers and keeps the rules itself.
  claim OldModule.place called
  claim every OldModule.place(_) returned offers { succeeds == is_valid_answer(offers, map) }

  // It only quits if the call of the old module was stopped, and then with 1.
  claim never uses tasks.Exit.quit except [old_module.quit_after]
  claim before tasks.Exit.quit(exit_code) { exit_code == 1 }

  // No label covers another label, a marker or the map's edge.
  claim if succeeds { is_legible(result.labels, map) }

  // Each label is placed once or listed as omitted, and nothing else is listed.
  claim if succeeds {
    result.labels.size + result.omitted.size == map.points.size
      and every point in 0..map.points.size {
        result.labels.count(label => label.point == point)
            + result.omitted.count(omission => omission.point == point)
          == 1
      }
  }

  // The total priority shown is never lower than the old module's, and both are reported truly.
  claim if succeeds {
    any OldModule.place(asked) returned offers {
      asked == map
        and result.old_score.total_priority == priority_taken(offers, map)
        and result.new_score.total_priority == priority_shown(result.labels, map)
        and result.new_score.total_priority >= result.old_score.total_priority
    }
  }

  // Both counts are true, and `gained` and `lost` hold just the points that one result shows alone.
  claim if succeeds {
    any OldModule.place(asked) returned offers {
      asked == map
        and result.old_score.labels_shown == offers.count(offer => offer.taken is not none)
        and result.new_score.labels_shown == result.labels.size
        and (every point in result.gained + result.lost { point < offers.size })
        and every point, offer in offers {
          result.gained.has(point) == (is_shown(point, result.labels) and offer.taken is none)
            and result.lost.has(point)
              == (not is_shown(point, result.labels) and offer.taken is not none)
        }
    }
  }

  // Every list is in the order of the input, with no repeats.
  claim if succeeds {
    is_ascending(result.labels.map(label => label.point))
      and is_ascending(result.omitted.map(omission => omission.point))
      and is_ascending(result.gained)
      and is_ascending(result.lost)
  }

  // Each label is in a proposed box, or has something in the way of every one.
  claim if succeeds {
    any OldModule.place(asked) returned offers {
      asked == map
        and (every label in result.labels { was_offered(label, map, offers) })
        and (every omission in result.omitted {
          is_explained(omission, map, offers, result.labels)
        })
    }
  }

  // `shortened` lists just the shortened labels, in order, with something in the way of each full
  // box. It's there whenever a point has a short name.
  claim if succeeds {
    (result.shortened is none) == every point in map.points { point.short is none }
  }

  claim if succeeds and result.shortened is some(shortened) {
    shortened.map(entry => entry.point)
        == result.labels.filter(label => label.is_short).map(label => label.point)
      and any OldModule.place(asked) returned offers {
        asked == map and every entry in shortened {
          is_explained(entry, map, without_short_boxes(offers), result.labels)
        }
      }
  }

  // No label could move to a box that comes before its own.
  claim if succeeds {
    any OldModule.place(asked) returned offers {
      asked == map
        and every label in result.labels { has_first_free_box(label, map, offers, result.labels) }
    }
  }

  // A label that could simply move to its preferred position is there.
  claim if succeeds {
    any OldModule.place(asked) returned offers {
      asked == map and every label in result.labels {
        has_preferred_position_if_free(label, map, offers, result.labels)
      }
    }
  }

  // Without preferences, no name is lost to a single gained label of no higher priority.
  claim if succeeds and not map.has_preferences() {
    any OldModule.place(asked) returned offers {
      asked == map and every point in result.lost {
        cannot_take_back_in_labels(point, map, offers, result.labels)
      }
    }
  }

  // No name is omitted where one other label need only move over.
  claim if succeeds {
    any OldModule.place(asked) returned offers {
      asked == map and every omission in result.omitted {
        none_can_move_over_in_labels(omission.point, map, offers, result.labels)
      }
    }
  }

  // It only says that no choice of these positions does better when that's so.
  claim if succeeds and result.search.is_best_possible {
    any OldModule.place(asked) returned offers {
      asked == map and is_the_best(result.labels, map, offers)
    }
  }

  // The labels are the search's choices, which promises.stet compares between two maps.
  claim if succeeds {
    any OldModule.place(asked) returned offers {
      asked == map and any search.choose(searched, given) returned outcome {
        searched == map
          and given == offers
          and score_as(result.labels, outcome.choices, map, offers)
          and are_as_chosen(result.labels, outcome.choices, offers)
          and result.search == outcome.progress
      }
    }
  }

  Comparison { offers, old_layout, new_layout, progress } = comparison.compare(map)
  proof shown_or_omitted(new_layout, map)

  Report {
    old_score: score(old_layout, map),
    new_score: score(new_layout, map),
    search: progress,
    gained: shown_only_in(new_layout, old_layout),
    lost: shown_only_in(old_layout, new_layout),
    labels: new_layout.labels,
    omitted: omissions.explain(new_layout.omitted, map, offers, new_layout.labels),
    shortened: if map.has_short_names() {
      explain_shortened(map, offers, new_layout.labels)
    } else {
      none
    },
  }
}

fn explain_shortened(map: StoreMap, offers: [Offer], labels: [Label]) -> List<Omission> {
  proved require is_ascending(labels.map(label => label.point))
  proved require every label in labels { has_first_free_box(label, map, offers, labels) }
  claim result.map(entry => entry.point)
    == labels.filter(label => label.is_short).map(label => label.point)
  claim every entry in result {
    is_explained(entry, map, without_short_boxes(offers), labels)
  }

  points = labels.filter(label => label.is_short).map(label => label.point)
  omissions.explain(points, map, without_short_boxes(offers), labels)
}

fn score(layout: Layout, map: StoreMap) -> Score {
  Score { labels_shown: layout.labels.size, total_priority: layout.total_priority(map) }
}

fn shown_only_in(layout: Layout, other: Layout) -> List<Size> {
  claim every point in result { is_shown(point, layout.labels) and other.omitted.has(point) }
  claim every label in layout.labels {
    if other.omitted.has(label.point) { result.has(label.point) }
  }

  claim if is_ascending(layout.labels.map(label => label.point)) { is_ascending(result) }

  missing = Set.of(other.omitted)
  layout.labels.map(label => label.point).filter(point => missing.has(point))
}

proof fn shown_or_omitted(layout: Layout, map: StoreMap) {
  require lists_each_once(layout, map)
  claim every point in 0..map.points.size {
    layout.omitted.has(point) != is_shown(point, layout.labels)
  }
}
