// Takes a run's paperwork through repacking, loading and allocation.
import ./allocation
import ./dock { Dock, last_pallet }
import ./documents { InvoiceLine }
import ./freight { Article, Carton, Pieces, pieces_held, pieces_in }
import ./holding { HeldPallet }
import ./ledger { Ledger }
import ./loading { EmptyPallet, Load }
import ./pack_sizes
import ./packing { Heading, PackingLine, is_in_load, pieces_listed, pieces_loaded, pieces_marked }
import ./paperwork { Paperwork }
import ./repeats { Repeat }
import ./tally { Recount }

part proofs/reconciliation

pub data Reconciliation {
  loads: List<Load>,
  packing_lines: List<PackingLine>,
  invoice_lines: List<InvoiceLine>,
  shortages: List<Pieces>,  // for each invoice line
  empty_pallets: List<EmptyPallet>,
  held_pallets: List<HeldPallet>,
  unknown_holds: List<Text>,  // their pallets' ids
  repeats: List<Repeat>,
  recounts: Map<Text, List<Recount>>,  // by carton
}

pub fn reconcile(paperwork: Paperwork) -> Reconciliation {
  // Gathering has refused any total that's too large, so there's always an answer.
  proved require pieces_in(paperwork.cartons) <= Int.max_value()
  claim never panics
  claim terminates

  // **Paperwork is refused just when it contradicts itself.**
  claim succeeds == is_consistent(paperwork)

  // **No list comes from a transfer whose unit contradicts its `from` carton's notice.**
  claim if succeeds {
    pack_sizes.units_agree(paperwork.transfers, paperwork.cartons, paperwork.packs)
  }

  // **Every carton, received or new, ends up on exactly one trailer, or remains at the dock.**
  claim if succeeds {
    every carton in paperwork.cartons {
      result.loads.sum(load => load.cartons.count(loaded => loaded.id == carton.id)) == 1
    }
  }

  // Nothing else is loaded. Each carton is on the pallet that it was last moved to, and **ends with
  // what it began with, plus what was put in, less what was taken out.**
  claim if succeeds {
    every load in result.loads {
      every loaded in load.cartons {
        any carton in paperwork.cartons { is_end_of(loaded, carton, paperwork) }
      }
    }
  }

  // Just the counts that changed are reported.
  claim if succeeds {
    every carton in paperwork.cartons {
      ledger_of(paperwork).changes(carton.id, result.recounts.get(carton.id) else [])
    }
  }

  // There's a load for each trailer, and then one for the dock.
  claim if succeeds {
    result.loads.size == paperwork.trailers.size + 1
      and result.loads[paperwork.trailers.size].place == :dock
      and every at, trailer in paperwork.trailers { result.loads[at].place == :trailer(trailer.id) }
  }

  // No carton leaves on the wrong trailer, or is left behind by its own.
  claim if succeeds {
    every at, trailer in paperwork.trailers {
      every carton in paperwork.cartons {
        pallet = last_pallet(carton, paperwork.moves)
        result.loads[at].cartons.any(loaded => loaded.id == carton.id)
          == trailer.pallets.has(pallet)
      }
    }
  }

  // If nothing remains at the dock, every carton and every piece is on a trailer.
  claim if succeeds and result.loads[paperwork.trailers.size].cartons.is_empty() {
    result.has_shipped(paperwork.cartons)
  }

  // The packing lines have as many pieces as the shipping notices, of each article and in all.
  claim if succeeds {
    every article: Article {
      pieces_listed(result.packing_lines, :everywhere, article)
        == pieces_held(paperwork.cartons, article)
    }
  }

  claim if succeeds {
    result.packing_lines.sum(line => line.pieces) == pieces_in(paperwork.cartons)
  }

  // **Each list's lines add up to what its own cartons hold,** by invoice, SKU and origin. Lines
  // find their list by the trailer's id, so that has to be unique.
  claim if succeeds and paperwork.trailers.all_distinct(trailer => trailer.id) {
    every load in result.loads {
      every article: Article {
        pieces_listed(result.packing_lines, :only(load.place), article)
          == pieces_held(load.cartons, article)
      }
    }
  } by {
    loads_are_apart(result.loads)
  }

  // No line is split in two, and the cartons that a line names are in its place and hold its goods.
  claim if succeeds { result.packing_lines.all_distinct(line => line.heading) }

  claim if succeeds {
    every line in result.packing_lines {
      every part in line.parts {
        part.lot.place == line.heading.place
          and part.lot.goods.invoice == line.heading.invoice
          and part.lot.goods.sku == line.heading.sku
          and any load in result.loads { is_in_load(part.lot, load) }
      }
    }
  }

  // A line's parts make up all of it, so what's claimed of them covers every piece.
  claim if succeeds {
    every line in result.packing_lines { line.pieces == line.parts.sum(part => part.pieces) }
  }

  // **Goods with different origins are never combined on one line,** whether of a packing list or
  // of an invoice.
  claim if succeeds {
    every line in result.packing_lines {
      every part in line.parts { part.lot.goods.origin == line.heading.origin }
    }
  }

  claim if succeeds {
    result.invoice_lines == paperwork.lines and every line in result.packing_lines {
      if line.heading.outcome is :invoiced(at) {
        at < paperwork.lines.size and line.heading.origin == paperwork.lines[at].goods.origin
      }
    }
  }

  // **Each piece invoiced is filled, mismatched or short,** and only one of those.
  claim if succeeds {
    result.shortages.size == paperwork.lines.size and every at, billed in paperwork.lines {
      billed.goods.pieces
        == pieces_marked(result.packing_lines, :invoiced(at))
          + pieces_marked(result.packing_lines, :origin_mismatch(at))
          + result.shortages[at]
    }
  }

  // No packing line is empty, and what each says of an invoice line is true.
  claim if succeeds {
    every line in result.packing_lines {
      line.pieces > 0 and is_truthful(line.heading, paperwork.lines)
    }
  }

  // **Nothing is flagged that could have been matched.** If a packing line is flagged, every
  // invoice line that it fits is full. If it's a surplus, no line for its invoice and SKU is short.
  claim if succeeds {
    every line in result.packing_lines {
      is_flagged_only_if_full(line.heading, result.packing_lines, paperwork.lines)
    }
  }

  claim if succeeds {
    every line in result.packing_lines {
      every at, billed in paperwork.lines {
        if line.heading.outcome is :surplus and is_for(line.heading, billed) {
          result.shortages[at] == 0
        }
      }
    }
  }

  // However the goods are paired off, no piece passes unflagged unless it both arrived and was
  // invoiced, and no such piece is held up by a flag.
  claim if succeeds {
    every article: Article {
      pieces_allocated(result.packing_lines, article)
        == min(pieces_held(paperwork.cartons, article), pieces_billed(paperwork.lines, article))
    }
  }

  // A pallet is flagged as empty just when a trailer lists it, and no carton ends up on it.
  claim if succeeds {
    every empty: EmptyPallet {
      result.empty_pallets.has(empty)
        == (empty.is_listed_by(paperwork.trailers)
          and paperwork.cartons.all(carton => last_pallet(carton, paperwork.moves) != empty.pallet))
    }
  }

  // **A held pallet is never on a trailer's packing list.**
  claim if succeeds {
    every load in result.loads {
      every loaded in load.cartons {
        load.place == :dock or paperwork.holds.all(hold => hold.pallet != loaded.pallet)
      }
    }
  }

  // Each held pallet is reported, with just the cartons that it ends with at the dock.
  claim if succeeds { holding.are_for(result.held_pallets, paperwork.holds) }
  claim if succeeds {
    every pallet in result.held_pallets {
      pallet.cartons == result.loads[paperwork.trailers.size].cartons.filter(
        carton => carton.pallet == pallet.id
      )
    }
  }

  // A hold is flagged just when nothing names its pallet.
  claim if succeeds {
    every id: Text {
      result.unknown_holds.has(id)
        == (paperwork.holds.any(hold => hold.pallet == id) and not paperwork.names_pallet(id))
    }
  }

  // Each set of transfers that are alike is flagged once, and nothing else is.
  claim if succeeds {
    repeats.are_for(result.repeats, paperwork.transfers)
      and result.repeats.is_empty() == repeats.has_none(paperwork.transfers)
  }

  (cartons, recounts) = repacked(paperwork)
  loads = loading.load(cartons, paperwork.trailers)
  holding.check(paperwork.holds, paperwork.trailers)
  proof each_is_loaded_once(loads, cartons, paperwork)
  proof all_is_shipped(loads, paperwork.cartons)

  // The dock's load is last, so the trailers' goods are allocated first.
  lots = packing.lots_of(loads)
  allocated =
    allocation.allocate(lots.map(lot => lot.goods), paperwork.lines.map(line => line.goods))
  packing_lines = packing.packing_lines(packing.parts_of(lots, allocated.shares))

  // What's known of the shares carries over to the lines that add them up.
  prove every at in 0..paperwork.lines.size {
    pieces_marked(packing_lines, :invoiced(at)) == allocation.pieces_invoiced(allocated.shares, at)
  }

  prove every at in 0..paperwork.lines.size {
    pieces_marked(packing_lines, :origin_mismatch(at))
      == allocation.pieces_mismatched(allocated.shares, at)
  }

  prove every article: Article {
    pieces_listed(packing_lines, :everywhere, article) == pieces_held(paperwork.cartons, article)
  } by {
    prove pieces_loaded(loads, :everywhere, article) == pieces_held(cartons, article)
  }

  // Each line was flagged only as a last resort, so each article is matched as far as it can be.
  prove every line in packing_lines {
    is_truthful(line.heading, paperwork.lines)
      and is_flagged_only_if_full(line.heading, packing_lines, paperwork.lines)
  }

  prove every article: Article {
    pieces_allocated(packing_lines, article) == min(
      pieces_listed(packing_lines, :everywhere, article),
      pieces_billed(paperwork.lines, article),
    )
  } by {
    all_is_matched(packing_lines, paperwork.lines, article)
  }

  held_pallets = holding.held_pallets(loads[paperwork.trailers.size].cartons, paperwork.holds)
  Reconciliation {
    loads,
    packing_lines,
    invoice_lines: paperwork.lines,
    shortages: allocated.shortages,
    empty_pallets: loading.empty_pallets(cartons, paperwork.trailers),
    held_pallets,
    unknown_holds: paperwork.unknown_holds(),
    repeats: repeats.find(paperwork.transfers),
    recounts,
  }
}

// **An accepted hold changes no packing list, and never hides a shortage, a surplus or an origin
// mismatch.** All else comes out just as it would with no holds.
pub proof fn holds_change_nothing_else(paperwork: Paperwork) {
  require pieces_in(paperwork.cartons) <= Int.max_value(), is_consistent(paperwork)
  claim identical(reconcile(Paperwork { ..paperwork, holds: [] }), Reconciliation {
    ..reconcile(paperwork),
    held_pallets: [],
    unknown_holds: [],
  })
}

// Returns the cartons as they end up, and the counts that changed in each.
fn repacked(paperwork: Paperwork) -> (List<Carton>, Map<Text, List<Recount>>) {
  proved require pieces_in(paperwork.cartons) <= Int.max_value()
  claim never panics
  claim terminates
  claim succeeds == can_repack(paperwork)
  claim if succeeds { are_ends(result.0, paperwork) }
  claim if succeeds {
    every carton in paperwork.cartons {
      ledger_of(paperwork).changes(carton.id, result.1.get(carton.id) else [])
    }
  }

  // **Repacking never changes the number of pieces of any article.**
  claim if succeeds { pieces_in(result.0) == pieces_in(paperwork.cartons) }
  claim if succeeds {
    every article: Article {
      pieces_held(result.0, article) == pieces_held(paperwork.cartons, article)
    }
  }

  var floor = Dock.receive(paperwork.cartons)

  // This comes first, since a wrong size could also overdraw a carton, which would hide the cause.
  pack_sizes.check_units(paperwork.transfers, floor.cartons, paperwork.packs)

  // Transfers take no notice of pallets, or moves of items, so they needn't be interleaved.
  recounts = floor.transfer(paperwork.transfers)
  spec refilled = floor.cartons.values()
  proof dock.refilling_keeps_pieces(refilled, ledger_of(paperwork))
  proof dock.moves_ignore_items(refilled, ledger_of(paperwork), paperwork.moves)
  floor.repack(paperwork.moves)
  cartons = floor.carton_list()
  prove cartons
    == refilled.map(carton => Carton { ..carton, pallet: last_pallet(carton, paperwork.moves) })

  (cartons, recounts)
}

spec fn ledger_of(paperwork: Paperwork) -> Ledger {
  Ledger { cartons: paperwork.cartons, transfers: paperwork.transfers }
}

spec fn is_end_of(loaded: Carton, carton: Carton, paperwork: Paperwork) -> Bool {
  loaded == Carton { ..carton, pallet: last_pallet(carton, paperwork.moves), items: loaded.items }
    and ledger_of(paperwork).leaves(carton, loaded.items)
}

// Whether each of these cartons is on a trailer, and so are all the pieces that they began with.
pub spec fn Reconciliation.has_shipped(self, cartons: [Carton]) -> Bool {
  are_on_trailers(cartons, @loads)
}

spec fn are_on_trailers(cartons: [Carton], loads: [Load]) -> Bool {
  opaque
  shipped = loads.filter(load => load.place is :trailer(_))
  cartons.all(carton => shipped.any(load => load.cartons.any(loaded => loaded.id == carton.id)))
    and every article: Article {
      shipped.sum(load => pieces_held(load.cartons, article)) == pieces_held(cartons, article)
    }
}

pub spec fn is_consistent(paperwork: Paperwork) -> Bool {
  can_repack(paperwork)
    and loading.list_pallets_once(paperwork.trailers)
    and holding.can_hold(paperwork.holds, paperwork.trailers)
}

spec fn can_repack(paperwork: Paperwork) -> Bool {
  opaque
  paperwork.cartons.all_distinct(carton => carton.id)
    and pack_sizes.units_agree(paperwork.transfers, paperwork.cartons, paperwork.packs)
    and ledger_of(paperwork).is_sound()
    and dock.can_follow(paperwork.cartons, paperwork.moves)
    and dock.none_is_early(paperwork.cartons, paperwork.moves)
}

spec fn is_truthful(heading: Heading, lines: [InvoiceLine]) -> Bool {
  match heading.outcome {
    :invoiced(at) =>
      at < lines.size and is_for(heading, lines[at]) and heading.origin == lines[at].goods.origin
    :origin_mismatch(at) =>
      at < lines.size and is_for(heading, lines[at]) and heading.origin != lines[at].goods.origin
    :surplus => true
  }
}

spec fn is_flagged_only_if_full(
  heading: Heading,
  packed: [PackingLine],
  lines: [InvoiceLine],
) -> Bool {
  heading.outcome is :invoiced(_) or every at: Size {
    if lines.get(at) is some(line)
        and is_for(heading, line)
        and heading.origin == line.goods.origin {
      pieces_marked(packed, :invoiced(at)) == line.goods.pieces
    }
  }
}

// Whether a packing line has an invoice line's invoice and SKU, whatever their origins.
spec fn is_for(heading: Heading, line: InvoiceLine) -> Bool {
  heading.invoice == line.goods.invoice and heading.sku == line.goods.sku
}

spec fn pieces_allocated(lines: [PackingLine], article: Article) -> Int {
  lines.sum(line => {
    if line.heading.outcome is :invoiced(_) and line.heading.is_of(:everywhere, article) {
      line.pieces
    } else {
      0
    }
  })
}

spec fn pieces_billed(lines: [InvoiceLine], article: Article) -> Int {
  lines.sum(line => if line.goods.is_of(article) { line.goods.pieces } else { 0 })
}
