// Matches the loaded goods with the invoices, and says what's true of the packing lines that
// result.
import ./allocation
import ./documents { InvoiceLine }
import ./freight { Article, Carton, Pieces, pieces_held, pieces_in }
import ./loading { Load }
import ./packing { Heading, PackingLine, is_in_load, pieces_listed, pieces_loaded, pieces_marked }

part proofs/matching

// `shortages` has the pieces that are missing from each invoice line.
pub data Matching { lines: List<PackingLine>, shortages: List<Pieces> }

// The earlier loads' goods are allocated first.
pub fn match_up(loads: [Load], billed: [InvoiceLine]) -> Matching {
  proved require loads.sum(load => pieces_in(load.cartons)) <= Int.max_value()
  claim never panics
  claim terminates
  claim keeps_origins_apart(result.lines, billed)
  claim traces_every_piece(result.lines, loads)
  claim if loads.all_distinct(load => load.place) {
    lists_what_each_holds(result.lines, loads)
  } by {
    loads_are_apart(loads)
  }

  claim accounts_for_invoices(result.lines, result.shortages, billed)
  claim flags_as_last_resort(result.lines, result.shortages, billed)
  claim allocates_all_it_can(result.lines, billed)

  // The lines have as many pieces as the loads, in all and of each article.
  claim result.lines.sum(line => line.pieces) == loads.sum(load => pieces_in(load.cartons))
  claim packing.pieces_in_lines(result.lines) == result.lines.sum(line => line.pieces)
  claim every article: Article {
    pieces_listed(result.lines, :everywhere, article)
      == loads.sum(load => pieces_held(load.cartons, article))
  }

  lots = packing.lots_of(loads)
  allocated = allocation.allocate(lots.map(lot => lot.goods), billed.map(line => line.goods))
  lines = packing.packing_lines(packing.parts_of(lots, allocated.shares))

  // What's known of the shares carries over to the lines that add them up.
  prove every at in 0..billed.size {
    pieces_marked(lines, :invoiced(at)) == allocation.pieces_invoiced(allocated.shares, at)
  }

  prove every at in 0..billed.size {
    pieces_marked(lines, :origin_mismatch(at)) == allocation.pieces_mismatched(allocated.shares, at)
  }

  // Each line was flagged only as a last resort, so each article is matched as far as it can be.
  prove every line in lines {
    is_truthful(line.heading, billed) and is_flagged_only_if_full(line.heading, lines, billed)
  }

  prove every article: Article {
    pieces_allocated(lines, article)
      == min(pieces_listed(lines, :everywhere, article), pieces_billed(billed, article))
  } by {
    all_is_matched(lines, billed, article)
  }

  Matching { lines, shortages: allocated.shortages }
}

// **Goods with different origins are never combined on one line,** whether of a packing list or of
// an invoice. What a packing line says of an invoice line is true.
pub spec fn keeps_origins_apart(lines: [PackingLine], billed: [InvoiceLine]) -> Bool {
  opaque
  every line in lines {
    line.parts.all(part => part.lot.goods.origin == line.heading.origin)
      and is_truthful(line.heading, billed)
  }
}

// No line is empty or split in two. Its parts make up all of it, and each names a carton that's in
// its place and holds its goods.
pub spec fn traces_every_piece(lines: [PackingLine], loads: [Load]) -> Bool {
  opaque
  lines.all_distinct(line => line.heading) and every line in lines {
    0 < line.pieces == line.parts.sum(part => part.pieces) and every part in line.parts {
      part.lot.place == line.heading.place
        and part.lot.goods.invoice == line.heading.invoice
        and part.lot.goods.sku == line.heading.sku
        and any load in loads { is_in_load(part.lot, load) }
    }
  }
}

// **Each list's lines add up to what its own cartons hold,** by invoice, SKU and origin. Lines find
// their list by its place, so this needs each trailer's id to be unique.
pub spec fn lists_what_each_holds(lines: [PackingLine], loads: [Load]) -> Bool {
  opaque
  every load in loads {
    every article: Article {
      pieces_listed(lines, :only(load.place), article) == pieces_held(load.cartons, article)
    }
  }
}

// **No piece is lost or counted twice.** The lines have as many as the cartons, in all and of each
// article.
pub spec fn lists_every_piece(lines: [PackingLine], cartons: [Carton]) -> Bool {
  lines.sum(line => line.pieces) == pieces_in(cartons) and every article: Article {
    pieces_listed(lines, :everywhere, article) == pieces_held(cartons, article)
  }
}

// **Each piece invoiced is filled, mismatched or short,** and only one of those.
pub spec fn accounts_for_invoices(
  lines: [PackingLine],
  shortages: [Pieces],
  billed: [InvoiceLine],
) -> Bool {
  opaque
  shortages.size == billed.size and every at, each in billed {
    each.goods.pieces
      == pieces_marked(lines, :invoiced(at))
        + pieces_marked(lines, :origin_mismatch(at))
        + shortages[at]
  }
}

// **Nothing is flagged that could have been matched.** If a packing line is flagged, every invoice
// line that it fits is full. If it's a surplus, no line for its invoice and SKU is short.
pub spec fn flags_as_last_resort(
  lines: [PackingLine],
  shortages: [Pieces],
  billed: [InvoiceLine],
) -> Bool {
  opaque
  shortages.size == billed.size and every line in lines {
    is_flagged_only_if_full(line.heading, lines, billed) and every at, each in billed {
      if line.heading.outcome is :surplus and is_for(line.heading, each) { shortages[at] == 0 }
    }
  }
}

// However the goods are paired off, no piece passes unflagged unless it's both listed and invoiced,
// and no such piece is held up by a flag.
pub spec fn allocates_all_it_can(lines: [PackingLine], billed: [InvoiceLine]) -> Bool {
  opaque
  every article: Article {
    pieces_allocated(lines, article)
      == min(pieces_listed(lines, :everywhere, article), pieces_billed(billed, article))
  }
}

spec fn is_truthful(heading: Heading, lines: [InvoiceLine]) -> Bool {
  match heading.outcome {
    :invoiced(at) =>
      at < lines.size and is_for(heading, lines[at]) and heading.origin == lines[at].goods.origin
    :origin_mismatch(at) =>
      at < lines.size and is_for(heading, lines[at]) and heading.origin != lines[at].goods.origin
    :surplus => true
  }
}

spec fn is_flagged_only_if_full(
  heading: Heading,
  packed: [PackingLine],
  lines: [InvoiceLine],
) -> Bool {
  heading.outcome is :invoiced(_) or every at: Size {
    if lines.get(at) is some(line)
        and is_for(heading, line)
        and heading.origin == line.goods.origin {
      pieces_marked(packed, :invoiced(at)) == line.goods.pieces
    }
  }
}

// Whether a packing line has an invoice line's invoice and SKU, whatever their origins.
spec fn is_for(heading: Heading, line: InvoiceLine) -> Bool {
  heading.invoice == line.goods.invoice and heading.sku == line.goods.sku
}

spec fn pieces_allocated(lines: [PackingLine], article: Article) -> Int {
  lines.sum(line => {
    if line.heading.outcome is :invoiced(_) and line.heading.is_of(:everywhere, article) {
      line.pieces
    } else {
      0
    }
  })
}

spec fn pieces_billed(lines: [InvoiceLine], article: Article) -> Int {
  lines.sum(line => if line.goods.is_of(article) { line.goods.pieces } else { 0 })
}
