// Asks the old module for its answer, and checks it.
import ./layout { BadLabel, Layout }
import ./old_module { Offer, OldModule }
import ./store_map { StoreMap }

pub type Failure = old_module_raised(Text) | wrong_offer_count(Size) | bad_old_label(BadLabel)

pub Failure is Shown {
  fn text(self) -> Text {
    match self {
      :old_module_raised(message) => "the old module failed: {message}"
      :wrong_offer_count(count) => "the old module answered for {count.with_noun("point", "points")}, which isn't what the map has"
      :bad_old_label(bad) => "the old module's label for points[{bad.point}] {bad.fault.text}"
    }
  }
}

fn ask_old_module(map: StoreMap) -> List<Offer> {
  claim if succeeds { result.size == map.points.size }

  offers = OldModule.place(map) catch e { fail Failure.old_module_raised(e.message) }
  if offers.size != map.points.size { fail Failure.wrong_offer_count(offers.size) }
  offers
}

pub fn old_layout(map: StoreMap) -> Layout {
  offers = ask_old_module(map)
  Layout.checked(map, offers.map(offer => offer.choice())) catch bad {
    fail Failure.bad_old_label(bad)
  }
}
