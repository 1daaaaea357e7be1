// Takes a run's paperwork through repacking, loading and allocation. The terms that its claims use
// are in rules.stet and matching.stet.
import ./dock { Dock, last_pallet }
import ./dock_pallets { DockPallet }
import ./documents { InvoiceLine }
import ./freight { Article, Carton, Pieces, pieces_held, pieces_in }
import ./holding
import ./ledger { Ledger }
import ./loading { EmptyPallet, Load }
import ./matching
import ./packing { PackingLine }
import ./paperwork { Paperwork }
import ./repeats { Repeat }
import ./tally { Recount }
import ./units

part rules, proofs/reconciliation

pub data Reconciliation {
  loads: List<Load>,
  packing_lines: List<PackingLine>,
  invoice_lines: List<InvoiceLine>,
  shortages: List<Pieces>,  // for each invoice line
  empty_pallets: List<EmptyPallet>,
  dock_pallets: List<DockPallet>,
  repeats: List<Repeat>,
  recounts: Map<Text, List<Recount>>,  // by carton
}

pub fn Reconciliation.has_cartons_at_dock(self) -> Bool {
  @dock_pallets.any(pallet => not pallet.cartons.is_empty())
}

pub fn reconcile(paperwork: Paperwork) -> Reconciliation {
  // Gathering has refused any total that's too large, so there's always an answer.
  proved require pieces_in(paperwork.cartons) <= Int.max_value()
  claim never panics
  claim terminates

  // Acceptance. **No list comes from records that contradict each other,** and no others are
  // refused.
  claim succeeds == is_consistent(paperwork)
  claim if succeeds {
    units.agree(paperwork.transfers, paperwork.cartons, paperwork.sizes)
  }

  // Cartons. **Each ends up on exactly one trailer, or remains at the dock.**
  claim if succeeds {
    has_each_carton_once(result.loads, paperwork)
      and follows_trailer_lists(result.loads, paperwork)
      and are_just_the_empty(result.empty_pallets, paperwork)
      and (result.has_cartons_at_dock() or result.has_shipped(paperwork.cartons))
  } by {
    loads_are_sound(result.loads, repacked(paperwork).0, paperwork)
    all_is_shipped(result.loads, paperwork.cartons)
  }

  // Transfers. **Each carton ends with what it began with, plus what was put in, less what was
  // taken out.**
  claim if succeeds {
    has_cartons_as_they_end(result.loads, paperwork)
      and are_just_the_changes(result.recounts, paperwork)
      and repeats.are_for(result.repeats, paperwork.transfers)
      and result.repeats.is_empty() == repeats.has_none(paperwork.transfers)
  }

  // Holds. **A held pallet is never on a trailer's packing list.**
  claim if succeeds {
    at_dock = loading.at_dock(result.loads)
    keeps_held_pallets_back(result.loads, paperwork)
      and result.has_cartons_at_dock() == not at_dock.is_empty()
      and dock_pallets.are_for(result.dock_pallets, at_dock, paperwork, result.packing_lines)
  }

  // Packing lines. **Goods with different origins are never combined on one line.**
  claim if succeeds {
    result.invoice_lines == paperwork.lines
      and matching.keeps_origins_apart(result.packing_lines, paperwork.lines)
      and matching.traces_every_piece(result.packing_lines, result.loads)
  }

  claim if succeeds and paperwork.trailers.all_distinct(trailer => trailer.id) {
    matching.lists_what_each_holds(result.packing_lines, result.loads)
  }

  // Flags. **No piece is lost or counted twice, and nothing is flagged that could have been
  // matched.**
  claim if succeeds {
    matching.lists_every_piece(result.packing_lines, paperwork.cartons)
      and matching.accounts_for_invoices(result.packing_lines, result.shortages, paperwork.lines)
      and matching.flags_as_last_resort(result.packing_lines, result.shortages, paperwork.lines)
      and matching.allocates_all_it_can(result.packing_lines, paperwork.lines)
  }

  (cartons, recounts) = repacked(paperwork)
  loads = loading.load(cartons, paperwork.trailers)
  holding.check(paperwork.holds, paperwork.trailers)

  // The dock's load is last, so the trailers' goods are allocated first.
  matched = matching.match_up(loads, paperwork.lines)
  staying = dock_pallets.find(loading.at_dock(loads), paperwork, matched.lines)
  Reconciliation {
    loads,
    packing_lines: matched.lines,
    invoice_lines: paperwork.lines,
    shortages: matched.shortages,
    empty_pallets: loading.empty_pallets(cartons, paperwork.trailers),
    dock_pallets: staying,
    repeats: repeats.find(paperwork.transfers),
    recounts,
  }
}

// **An accepted hold changes no packing list, and never hides a shortage, a surplus or an origin
// mismatch.** Only the dock's pallets come out other than they would with no holds.
pub proof fn holds_change_nothing_else(paperwork: Paperwork) {
  require pieces_in(paperwork.cartons) <= Int.max_value(), is_consistent(paperwork)
  claim identical(
    Reconciliation { ..reconcile(Paperwork { ..paperwork, holds: [] }), dock_pallets: [] },
    Reconciliation { ..reconcile(paperwork), dock_pallets: [] },
  )
}

// Returns the cartons as they end up, and the counts that changed in each.
fn repacked(paperwork: Paperwork) -> (List<Carton>, Map<Text, List<Recount>>) {
  proved require pieces_in(paperwork.cartons) <= Int.max_value()
  claim never panics
  claim terminates
  claim succeeds == can_repack(paperwork)
  claim if succeeds {
    are_ends(result.0, paperwork) and are_just_the_changes(result.1, paperwork)
  }

  // **Repacking never changes the number of pieces of any article.**
  claim if succeeds { pieces_in(result.0) == pieces_in(paperwork.cartons) }
  claim if succeeds {
    every article: Article {
      pieces_held(result.0, article) == pieces_held(paperwork.cartons, article)
    }
  }

  var floor = Dock.receive(paperwork.cartons)

  // This comes first, since a wrong size could also overdraw a carton, which would hide the cause.
  units.check(paperwork.transfers, floor.cartons, paperwork.sizes)

  // Transfers take no notice of pallets, or moves of items, so they needn't be interleaved.
  recounts = floor.apply_transfers(paperwork.transfers)
  spec refilled = floor.cartons.values()
  proof dock.refilling_keeps_pieces(refilled, ledger_of(paperwork))
  proof dock.moves_ignore_items(refilled, ledger_of(paperwork), paperwork.moves)
  floor.apply_moves(paperwork.moves)
  cartons = floor.carton_list()
  prove cartons
    == refilled.map(carton => Carton { ..carton, pallet: last_pallet(carton, paperwork.moves) })

  (cartons, recounts)
}
