// The old Python module, legacy/first_fit.py. old_module.py answers the port by calling it.
import glue
import ./rect { Rect }
import ./store_map { StoreMap }

// Where a label is, as seen from its marker.
pub type Position = top_right | top_left | bottom_right | bottom_left | right | left | top | bottom

pub data Proposal { position: Position, box: Rect }

// One point's proposals, best first, and the index of the one that the old module took.
pub data Offer { proposals: List<Proposal>, taken: Size? }
  where taken is not some(index) or index < proposals.size

pub port OldModule {
  // Returns an offer for each point, in order.
  place(map: StoreMap) readonly -> List<Offer> fails glue.LibraryError
}
