// The old Python module, legacy/first_fit.py. old_module.py answers the port by calling it.
import glue
import io
import system
import tasks
import ./rect { Rect }
import ./store_map { StoreMap }

// Where a label is, as seen from its marker.
pub type Position = top_right | top_left | bottom_right | bottom_left | right | left | top | bottom

// `is_short` is true of a box for the point's short name.
pub data Proposal { position: Position, box: Rect, is_short: Bool = false }

// One point's proposals, best first, and the index of the one that the old module took. The full
// boxes come before the short ones, and the old module only takes a full one.
pub data Offer { proposals: List<Proposal>, taken: Size? }
  where proposals[full_count(proposals)..].all(proposal => proposal.is_short),
    taken is not some(index) or index < full_count(proposals)

fn full_count(proposals: [Proposal]) -> Size {
  proposals.find_where(proposal => proposal.is_short) else proposals.size
}

// The answer for the same map with its short names removed.
pub fn without_short_boxes(offers: [Offer]) -> List<Offer> {
  claim are_full_boxes_of(result, offers)

  offers.map(offer => Offer {
    proposals: offer.proposals[..full_count(offer.proposals)],
    taken: offer.taken,
  })
}

pub spec fn are_full_boxes_of(full: [Offer], offers: [Offer]) -> Bool {
  full.size == offers.size and every point, offer in offers {
    full[point].taken == offer.taken
      and full[point].proposals.is_prefix_of(offer.proposals)
      and every index, proposal in offer.proposals {
        proposal.is_short == (index >= full[point].proposals.size)
      }
  }
}

pub port OldModule {
  // Returns an offer for each point, in order.
  place(map: StoreMap) readonly -> List<Offer> fails glue.LibraryError
}

// Fails if the Python raises. The port panics if the Python crashes, or if its answer doesn't fit
// the types above, and this then ends the command with 1 in place of 101.
pub fn ask(map: StoreMap) -> List<Offer> {
  claim OldModule.place called
  claim every OldModule.place(_) returned offers { succeeds and result == offers }
  claim if succeeds {
    any OldModule.place(asked) returned offers { asked == map and offers == result }
  }

  // Only the call is isolated, since a search in there would get just one core.
  tasks.isolated(() => OldModule.place(map)) catch tasks.StopReport(stop) { quit_after(stop) }
}

// A stop ends the run, as the panic would have. To the prover, `isolated` may stop at any moment,
// so a failure here would count as a way to refuse a valid answer.
fn quit_after(stop: tasks.StopReport) -> never {
  reason = if stop.reason is :panic {
    "it crashed, or gave a box or a choice that isn't valid"
  } else {
    "{stop}"
  }

  tasks.quit(io.report(1, "more-labels: the old module failed: {system.unquoted_line(reason)}"))
}
