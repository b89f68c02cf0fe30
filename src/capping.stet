// Chooses the old containers that a stretch may refer to.
import ./container { ContainerId, Location }

pub spec fn bytes_supplied(offers: [Location], supplier: ContainerId) -> Int {
  offers.sum(offer => if offer.container == supplier { offer.size } else { 0 })
}

// `kept` has at most `cap` of the containers that offer something. A container is left out only if
// the cap is reached, and every kept one supplies at least as many bytes.
pub spec fn is_best_choice(kept: Set<ContainerId>, offers: [Location], cap: Int) -> Bool {
  kept.size <= cap
    and every supplier in kept {
      any offer in offers { offer.container == supplier }
    }
    and every offer in offers {
      kept.has(offer.container)
        or (kept.size == cap and every supplier in kept {
          bytes_supplied(offers, supplier) >= bytes_supplied(offers, offer.container)
        })
    }
}

// `offers` has the old copy of each of the stretch's chunks that has one.
pub fn choose(offers: [Location], cap: Size) -> Set<ContainerId> {
  claim is_best_choice(result, offers, cap)

  supplies = tally(offers)
  var ranking = supplies.keys()

  // The newer container wins a tie, since the next backup is likelier to want it too.
  ranking.sort_by(supplier => (-supplies[supplier], -supplier))
  Set.of(ranking.first_items(cap))
}

fn tally(offers: [Location]) -> Map<ContainerId, Int> {
  claim every offer in offers { result.has(offer.container) }
  claim every supplier, supply in result {
    supply == bytes_supplied(offers, supplier)
      and any offer in offers { offer.container == supplier }
  }

  var supplies = Map<ContainerId, Int>()
  for offer in offers { supplies.get_or_insert(offer.container, 0) += offer.size }
  supplies
}
