import random
import ./plain_search { random_spots }

test "it knows what's in the way of each spot, as labels come and go" (seed: u64) {
  spots = random_spots(seed)
  var sheet = Sheet.blank(spots, point_count: 8), rng = random.new(seed)
  for _ in 0..20 {
    next = rng.below(spots.size)
    if sheet.placed[spots[next].point] is some(id) {
      sheet.lift(id)
    } else if sheet.is_free(next) {
      sheet.put(next)
    }

    for id, spot in spots {
      in_the_way = sheet.placed.filter_map(slot => slot).filter(label => {
        spots[label].point != spot.point and spots[label].box.overlaps(spot.box)
      })

      expect sheet.is_free(id) == in_the_way.is_empty()
      expect sheet.only_blocker(id) == if in_the_way is [label] { label } else { none }
    }
  }
}
