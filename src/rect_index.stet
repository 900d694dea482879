// Finds which of many rectangles overlap a given one, without looking at them all.
//
// The rectangles are sorted so that neighbors on the map tend to be neighbors in the list. Each
// entry heads a run of the entries after it and knows that run's bounds, so a search skips every
// run that's out of reach. The order only affects speed.
import ./rect { Rect }

// `id` is the rectangle's index in the list that was given. Its run ends before entry `run_end`.
data Entry { id: Size, rect: Rect, run_end: Size, run_bounds: Rect, run_lowest_id: Size }

pub type RectIndex { pub readonly rects: List<Rect>, entries: List<Entry> }
  claim every entry in @entries { entry.id < @rects.size and entry.rect == @rects[entry.id] }
  claim every id in 0..@rects.size {
    any entry in @entries { entry.id == id }
  }
  claim @entries.all_distinct(entry => entry.id)
  claim every at, entry in @entries {
    at < entry.run_end <= @entries.size
      and every later in at..entry.run_end { entry.run_bounds.contains(@entries[later].rect) }
  }

pub fn RectIndex.of(take rects: List<Rect>) -> RectIndex {
  claim result.rects == old rects

  var order = List<Size>.filled_by(rects.size, id => id)
  order.sort_by(id => z_order(rects[id]))

  sorted = order.map(id => rects[id])
  entries = List.filled_by(order.size, at => {
    run_end = min(at + run_length(at), order.size)
    Entry {
      id: order[at],
      rect: sorted[at],
      run_end,
      run_bounds: bounds(sorted, at, run_end),
      run_lowest_id: order[at..run_end].min() else panic("a run has its own entry"),
    }
  })

  RectIndex { rects, entries }
}

fn bounds(rects: [Rect], start: Size, end: Size) -> Rect {
  require start < end <= rects.size
  claim every at in start..end { result.contains(rects[at]) }

  var so_far = rects[start]
  for next in start..end { so_far = so_far.union(rects[next]) }

  so_far
}

// The largest power of two that divides `at`, so that runs nest like the marks on a ruler.
fn run_length(at: Size) -> Int {
  claim result >= 1

  max(at & -at, 1)
}

// Interleaves the bits of the center's coordinates.
fn z_order(rect: Rect) -> u64 {
  x = u64(u32.wrap((rect.left + rect.right) / 2))
  y = u64(u32.wrap((rect.top + rect.bottom) / 2))
  var key = u64(0)
  for bit in 0..32 {
    key |= (((x >> bit) & 1) << (2 * bit)) | (((y >> bit) & 1) << (2 * bit + 1))
  }

  key
}

// Returns the first entry from `start` on that overlaps `area`, or the number of entries.
fn RectIndex.next_overlap(self, area: Rect, start: Size) -> Size {
  require start <= @entries.size
  claim start <= result <= @entries.size
  claim result == @entries.size or @entries[result].rect.overlaps(area)
  claim every skipped in start..result { not @entries[skipped].rect.overlaps(area) }

  var at = start
  while at < @entries.size {
    entry = @entries[at]
    if not entry.run_bounds.overlaps(area) {
      at = entry.run_end
    } else if entry.rect.overlaps(area) {
      break
    } else {
      at += 1
    }
  }

  at
}

// Returns the id of some rectangle that overlaps `area`, leaving out the one that's ignored.
pub fn RectIndex.find_overlap(self, area: Rect, ignored: Size? = none) -> Size? {
  claim if result is some(id) {
    id < @rects.size and id != ignored and @rects[id].overlaps(area)
  }

  claim if result is none {
    every id, rect in @rects { id == ignored or not rect.overlaps(area) }
  }

  var at = @next_overlap(area, 0)
  while at < @entries.size {
    invariant every done in 0..at {
      @entries[done].id == ignored or not @entries[done].rect.overlaps(area)
    }

    if @entries[at].id != ignored { return @entries[at].id }
    at = @next_overlap(area, at + 1)
  }

  none
}

// Counts the rectangles that overlap `area` and whose ids are below `end`, but stops at `limit`.
pub fn RectIndex.count_overlaps(self, area: Rect, end: Size, limit: Size) -> Size {
  // In a crowd, starting from the area's own neighbors reaches the limit soonest.
  key = z_order(area)
  middle = @entries.partition_point(entry => z_order(entry.rect) < key)
  var count = 0
  for (start, stop) in [(middle, @entries.size), (0, middle)] {
    var at = start
    while at < stop and count < limit {
      entry = @entries[at]
      if entry.run_lowest_id >= end or not entry.run_bounds.overlaps(area) {
        at = entry.run_end
      } else {
        if entry.id < end and entry.rect.overlaps(area) { count += 1 }
        at += 1
      }
    }
  }

  count
}

// Returns the ids of all the rectangles that overlap `area`, in no particular order.
pub fn RectIndex.overlaps(self, area: Rect) -> List<Size> {
  claim every id in result { id < @rects.size and @rects[id].overlaps(area) }
  claim every id, rect in @rects {
    if rect.overlaps(area) { result.has(id) }
  }

  claim result.all_distinct(id => id)

  var ids = List<Size>(), at = @next_overlap(area, 0)
  while at < @entries.size {
    invariant every id in ids {
      any done in 0..at { @entries[done].id == id }
    }

    ids.push(@entries[at].id)
    at = @next_overlap(area, at + 1)
  }

  ids
}
