// The old Python module, legacy/first_fit.py. old_module.py answers the port by calling it.
import glue
import tasks
import ./rect { Rect }
import ./store_map { StoreMap }

// Where a label is, as seen from its marker.
pub type Position = top_right | top_left | bottom_right | bottom_left | right | left | top | bottom

pub data Proposal { position: Position, box: Rect }

// One point's proposals, best first, and the index of the one that the old module took.
pub data Offer { proposals: List<Proposal>, taken: Size? }
  where taken is not some(index) or index < proposals.size

pub port OldModule {
  // Returns an offer for each point, in order.
  place(map: StoreMap) readonly -> List<Offer> fails glue.LibraryError
}

// The port panics if the Python crashes, or if its answer doesn't fit the types above. This fails
// instead, as it does if the Python raises.
pub fn ask(map: StoreMap) -> List<Offer> {
  claim if succeeds {
    any OldModule.place(asked) returned offers { asked == map and offers == result }
  }

  tasks.isolated(() => OldModule.place(map)) catch tasks.StopReport(stop) {
    message = if stop.reason is :panic {
      "it crashed, or gave a box or a choice that isn't valid"
    } else {
      "{stop}"
    }

    fail glue.LibraryError { message }
  }
}
