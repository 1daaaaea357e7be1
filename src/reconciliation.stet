// Takes a run's paperwork through repacking, loading and allocation.
import ./dock { Dock, last_pallet }
import ./documents { InvoiceLine }
import ./freight { Article, Carton, Pieces, pieces_held, pieces_in }
import ./holding { HeldPallet }
import ./ledger { Ledger }
import ./loading { EmptyPallet, Load }
import ./matching
import ./pack_sizes
import ./packing { PackingLine }
import ./paperwork { Paperwork }
import ./repeats { Repeat }
import ./tally { Recount }

part proofs/reconciliation

pub data Reconciliation {
  loads: List<Load>,
  packing_lines: List<PackingLine>,
  invoice_lines: List<InvoiceLine>,
  shortages: List<Pieces>,  // for each invoice line
  empty_pallets: List<EmptyPallet>,
  held_pallets: List<HeldPallet>,
  unknown_holds: List<Text>,  // their pallets' ids
  repeats: List<Repeat>,
  recounts: Map<Text, List<Recount>>,  // by carton
}

pub fn reconcile(paperwork: Paperwork) -> Reconciliation {
  // Gathering has refused any total that's too large, so there's always an answer.
  proved require pieces_in(paperwork.cartons) <= Int.max_value()
  claim never panics
  claim terminates

  // **Paperwork is refused just when it contradicts itself.**
  claim succeeds == is_consistent(paperwork)

  // **No list comes from a transfer whose unit contradicts its `from` carton's notice.**
  claim if succeeds {
    pack_sizes.units_agree(paperwork.transfers, paperwork.cartons, paperwork.packs)
  }

  // **Every carton, received or new, ends up on exactly one trailer, or remains at the dock.**
  claim if succeeds {
    every carton in paperwork.cartons {
      result.loads.sum(load => load.cartons.count(loaded => loaded.id == carton.id)) == 1
    }
  }

  // Nothing else is loaded. Each carton is on the pallet that it was last moved to, and **ends with
  // what it began with, plus what was put in, less what was taken out.**
  claim if succeeds {
    every load in result.loads {
      every loaded in load.cartons {
        any carton in paperwork.cartons { is_end_of(loaded, carton, paperwork) }
      }
    }
  }

  // Just the counts that changed are reported.
  claim if succeeds {
    every carton in paperwork.cartons {
      ledger_of(paperwork).changes(carton.id, result.recounts.get(carton.id) else [])
    }
  }

  // There's a load for each trailer, and then one for the dock.
  claim if succeeds {
    result.loads.size == paperwork.trailers.size + 1
      and result.loads[paperwork.trailers.size].place == :dock
      and every at, trailer in paperwork.trailers { result.loads[at].place == :trailer(trailer.id) }
  }

  // No carton leaves on the wrong trailer, or is left behind by its own.
  claim if succeeds {
    every at, trailer in paperwork.trailers {
      every carton in paperwork.cartons {
        pallet = last_pallet(carton, paperwork.moves)
        result.loads[at].cartons.any(loaded => loaded.id == carton.id)
          == trailer.pallets.has(pallet)
      }
    }
  }

  // If nothing remains at the dock, every carton and every piece is on a trailer.
  claim if succeeds and result.loads[paperwork.trailers.size].cartons.is_empty() {
    result.has_shipped(paperwork.cartons)
  }

  // Packing lines. **Goods with different origins are never combined on one line.**
  claim if succeeds { result.invoice_lines == paperwork.lines }
  claim if succeeds {
    matching.keeps_origins_apart(result.packing_lines, paperwork.lines)
  }

  claim if succeeds {
    matching.traces_every_piece(result.packing_lines, result.loads)
  }

  claim if succeeds and paperwork.trailers.all_distinct(trailer => trailer.id) {
    matching.lists_what_each_holds(result.packing_lines, result.loads)
  }

  // Flags. **No piece is lost or counted twice, and nothing is flagged that could have been
  // matched.**
  claim if succeeds {
    matching.lists_every_piece(result.packing_lines, paperwork.cartons)
  }

  claim if succeeds {
    matching.accounts_for_invoices(result.packing_lines, result.shortages, paperwork.lines)
  }

  claim if succeeds {
    matching.flags_as_last_resort(result.packing_lines, result.shortages, paperwork.lines)
  }

  claim if succeeds {
    matching.allocates_all_it_can(result.packing_lines, paperwork.lines)
  }

  // A pallet is flagged as empty just when a trailer lists it, and no carton ends up on it.
  claim if succeeds {
    every empty: EmptyPallet {
      result.empty_pallets.has(empty)
        == (empty.is_listed_by(paperwork.trailers)
          and paperwork.cartons.all(carton => last_pallet(carton, paperwork.moves) != empty.pallet))
    }
  }

  // **A held pallet is never on a trailer's packing list.**
  claim if succeeds {
    every load in result.loads {
      every loaded in load.cartons {
        load.place == :dock or paperwork.holds.all(hold => hold.pallet != loaded.pallet)
      }
    }
  }

  // Each held pallet is reported, with just the cartons that it ends with at the dock.
  claim if succeeds { holding.are_for(result.held_pallets, paperwork.holds) }
  claim if succeeds {
    every pallet in result.held_pallets {
      pallet.cartons == result.loads[paperwork.trailers.size].cartons.filter(
        carton => carton.pallet == pallet.id
      )
    }
  }

  // A hold is flagged just when nothing names its pallet.
  claim if succeeds {
    every id: Text {
      result.unknown_holds.has(id)
        == (paperwork.holds.any(hold => hold.pallet == id) and not paperwork.names_pallet(id))
    }
  }

  // Each set of transfers that are alike is flagged once, and nothing else is.
  claim if succeeds {
    repeats.are_for(result.repeats, paperwork.transfers)
      and result.repeats.is_empty() == repeats.has_none(paperwork.transfers)
  }

  (cartons, recounts) = repacked(paperwork)
  loads = loading.load(cartons, paperwork.trailers)
  holding.check(paperwork.holds, paperwork.trailers)
  proof each_is_loaded_once(loads, cartons, paperwork)
  proof all_is_shipped(loads, paperwork.cartons)

  matched = matching.match_up(loads, paperwork.lines)
  held_pallets = holding.held_pallets(loads[paperwork.trailers.size].cartons, paperwork.holds)
  Reconciliation {
    loads,
    packing_lines: matched.lines,
    invoice_lines: paperwork.lines,
    shortages: matched.shortages,
    empty_pallets: loading.empty_pallets(cartons, paperwork.trailers),
    held_pallets,
    unknown_holds: paperwork.unknown_holds(),
    repeats: repeats.find(paperwork.transfers),
    recounts,
  }
}

// **An accepted hold changes no packing list, and never hides a shortage, a surplus or an origin
// mismatch.** All else comes out just as it would with no holds.
pub proof fn holds_change_nothing_else(paperwork: Paperwork) {
  require pieces_in(paperwork.cartons) <= Int.max_value(), is_consistent(paperwork)
  claim identical(reconcile(Paperwork { ..paperwork, holds: [] }), Reconciliation {
    ..reconcile(paperwork),
    held_pallets: [],
    unknown_holds: [],
  })
}

// Returns the cartons as they end up, and the counts that changed in each.
fn repacked(paperwork: Paperwork) -> (List<Carton>, Map<Text, List<Recount>>) {
  proved require pieces_in(paperwork.cartons) <= Int.max_value()
  claim never panics
  claim terminates
  claim succeeds == can_repack(paperwork)
  claim if succeeds { are_ends(result.0, paperwork) }
  claim if succeeds {
    every carton in paperwork.cartons {
      ledger_of(paperwork).changes(carton.id, result.1.get(carton.id) else [])
    }
  }

  // **Repacking never changes the number of pieces of any article.**
  claim if succeeds { pieces_in(result.0) == pieces_in(paperwork.cartons) }
  claim if succeeds {
    every article: Article {
      pieces_held(result.0, article) == pieces_held(paperwork.cartons, article)
    }
  }

  var floor = Dock.receive(paperwork.cartons)

  // This comes first, since a wrong size could also overdraw a carton, which would hide the cause.
  pack_sizes.check_units(paperwork.transfers, floor.cartons, paperwork.packs)

  // Transfers take no notice of pallets, or moves of items, so they needn't be interleaved.
  recounts = floor.transfer(paperwork.transfers)
  spec refilled = floor.cartons.values()
  proof dock.refilling_keeps_pieces(refilled, ledger_of(paperwork))
  proof dock.moves_ignore_items(refilled, ledger_of(paperwork), paperwork.moves)
  floor.repack(paperwork.moves)
  cartons = floor.carton_list()
  prove cartons
    == refilled.map(carton => Carton { ..carton, pallet: last_pallet(carton, paperwork.moves) })

  (cartons, recounts)
}

spec fn ledger_of(paperwork: Paperwork) -> Ledger {
  Ledger { cartons: paperwork.cartons, transfers: paperwork.transfers }
}

spec fn is_end_of(loaded: Carton, carton: Carton, paperwork: Paperwork) -> Bool {
  loaded == Carton { ..carton, pallet: last_pallet(carton, paperwork.moves), items: loaded.items }
    and ledger_of(paperwork).leaves(carton, loaded.items)
}

// Whether each of these cartons is on a trailer, and so are all the pieces that they began with.
pub spec fn Reconciliation.has_shipped(self, cartons: [Carton]) -> Bool {
  are_on_trailers(cartons, @loads)
}

spec fn are_on_trailers(cartons: [Carton], loads: [Load]) -> Bool {
  opaque
  shipped = loads.filter(load => load.place is :trailer(_))
  cartons.all(carton => shipped.any(load => load.cartons.any(loaded => loaded.id == carton.id)))
    and every article: Article {
      shipped.sum(load => pieces_held(load.cartons, article)) == pieces_held(cartons, article)
    }
}

pub spec fn is_consistent(paperwork: Paperwork) -> Bool {
  can_repack(paperwork)
    and loading.list_pallets_once(paperwork.trailers)
    and holding.can_hold(paperwork.holds, paperwork.trailers)
}

spec fn can_repack(paperwork: Paperwork) -> Bool {
  opaque
  paperwork.cartons.all_distinct(carton => carton.id)
    and pack_sizes.units_agree(paperwork.transfers, paperwork.cartons, paperwork.packs)
    and ledger_of(paperwork).is_sound()
    and dock.can_follow(paperwork.cartons, paperwork.moves)
    and dock.none_is_early(paperwork.cartons, paperwork.moves)
}
