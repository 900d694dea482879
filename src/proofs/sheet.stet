// The lemma that finds a spot's only blocker from their count and their sum.
part of sheet

proof fn sum_is_the_only_one(placed: [Size?], spots: [Spot], spot: Spot) {
  claim every point, slot in placed {
    if is_blocker(slot, spots, spot) {
      is_alone = every other, each in placed { other == point or not is_blocker(each, spots, spot) }
      (placed.count(each => is_blocker(each, spots, spot)) == 1) == is_alone
        and if is_alone {
          placed.sum(each => id_if_blocker(each, spots, spot)) == id_if_blocker(slot, spots, spot)
        }
    }
  }
}
