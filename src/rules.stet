// What reconcile's claims on acceptance, cartons, transfers and holds mean. None of this runs.
part of reconciliation

// Acceptance

// Whether the paperwork is free of contradictions.
pub spec fn is_consistent(paperwork: Paperwork) -> Bool {
  can_repack(paperwork)
    and loading.list_pallets_once(paperwork.trailers)
    and holding.can_hold(paperwork.holds, paperwork.trailers)
}

spec fn can_repack(paperwork: Paperwork) -> Bool {
  opaque
  paperwork.cartons.all_distinct(carton => carton.id)
    and units.agree(paperwork.transfers, paperwork.cartons, paperwork.sizes)
    and ledger_of(paperwork).is_sound()
    and dock.can_follow(paperwork.cartons, paperwork.moves)
    and dock.none_is_early(paperwork.cartons, paperwork.moves)
}

// Cartons

// Whether every carton, received or new, is in exactly one load.
spec fn has_each_carton_once(loads: [Load], paperwork: Paperwork) -> Bool {
  every carton in paperwork.cartons {
    loads.sum(load => load.cartons.count(loaded => loaded.id == carton.id)) == 1
  }
}

// Whether there's a load for each trailer and then one for the dock, and no carton leaves on the
// wrong trailer, or is left behind by its own.
spec fn follows_trailer_lists(loads: [Load], paperwork: Paperwork) -> Bool {
  loads.size == paperwork.trailers.size + 1
    and loads[paperwork.trailers.size].place == :dock
    and every at, trailer in paperwork.trailers {
      loads[at].place == :trailer(trailer.id) and every carton in paperwork.cartons {
        loads[at].cartons.any(loaded => loaded.id == carton.id)
          == trailer.pallets.has(last_pallet(carton, paperwork.moves))
      }
    }
}

// Whether these are just the pallets that a trailer lists, and that no carton ends up on.
spec fn are_just_the_empty(pallets: [EmptyPallet], paperwork: Paperwork) -> Bool {
  every empty: EmptyPallet {
    pallets.has(empty)
      == (empty.is_listed_by(paperwork.trailers)
        and paperwork.cartons.all(carton => last_pallet(carton, paperwork.moves) != empty.pallet))
  }
}

// Whether each of these cartons is on a trailer, and so are all the pieces that they began with.
pub spec fn Reconciliation.has_shipped(self, cartons: [Carton]) -> Bool {
  are_on_trailers(cartons, @loads)
}

spec fn are_on_trailers(cartons: [Carton], loads: [Load]) -> Bool {
  opaque
  shipped = loads.filter(load => load.place is :trailer(_))
  cartons.all(carton => shipped.any(load => load.cartons.any(loaded => loaded.id == carton.id)))
    and every article: Article {
      shipped.sum(load => pieces_held(load.cartons, article)) == pieces_held(cartons, article)
    }
}

// Transfers

// Whether only the paperwork's cartons are loaded, each on the pallet that it was last moved to,
// and with what the transfers leave in it.
spec fn has_cartons_as_they_end(loads: [Load], paperwork: Paperwork) -> Bool {
  every load in loads {
    every loaded in load.cartons {
      any carton in paperwork.cartons { is_end_of(loaded, carton, paperwork) }
    }
  }
}

spec fn is_end_of(loaded: Carton, carton: Carton, paperwork: Paperwork) -> Bool {
  loaded == Carton { ..carton, pallet: last_pallet(carton, paperwork.moves), items: loaded.items }
    and ledger_of(paperwork).leaves(carton, loaded.items)
}

// Whether each carton has a recount for just those of its counts that changed.
spec fn are_just_the_changes(recounts: Map<Text, List<Recount>>, paperwork: Paperwork) -> Bool {
  every carton in paperwork.cartons {
    ledger_of(paperwork).changes(carton.id, recounts.get(carton.id) else [])
  }
}

spec fn ledger_of(paperwork: Paperwork) -> Ledger {
  Ledger { cartons: paperwork.cartons, transfers: paperwork.transfers }
}

// Holds

// Whether no trailer takes a carton that's on a held pallet.
spec fn keeps_held_pallets_back(loads: [Load], paperwork: Paperwork) -> Bool {
  every load in loads {
    every loaded in load.cartons {
      load.place == :dock or paperwork.holds.all(hold => hold.pallet != loaded.pallet)
    }
  }
}
