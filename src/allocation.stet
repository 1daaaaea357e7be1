// Accounts for every piece that was received, and every piece that was invoiced.
import ./freight { Goods, Pieces }
import ./pairing { Pair, fits, from_lot, pair_off, to_line }

// What became of some pieces. A line is given by its position. Pieces with an origin mismatch would
// have filled that line if the origins had agreed, and aren't allocated to it.
pub type Outcome = invoiced(line: Size) | origin_mismatch(line: Size) | surplus

pub data Share { lot: Size, outcome: Outcome, pieces: Pieces }

// `shortages` has the pieces that are missing from each line.
pub data Allocation { shares: List<Share>, shortages: List<Pieces> }

// Earlier lots and lines come first, so a surplus falls on the last lots.
pub fn allocate(lots: [Goods], lines: [Goods]) -> Allocation {
  // **No piece is lost or counted twice.**
  claim every at, lot in lots { lot.pieces == pieces_from(result.shares, at) }
  claim result.shares.sum(share => share.pieces) == lots.sum(lot => lot.pieces)
  claim result.shortages.size == lines.size
  claim every at, line in lines {
    line.pieces
      == pieces_invoiced(result.shares, at)
        + pieces_mismatched(result.shares, at)
        + result.shortages[at]
  }

  // **An invoice line takes only goods of its own origin.**
  claim every share in result.shares { is_truthful(share, lots, lines) }

  // **Nothing is flagged that could have been matched.** If goods are flagged, every line that they
  // fit is full. If they're a surplus, no line for their invoice and SKU is short.
  claim every share in result.shares {
    every at, line in lines {
      if share.outcome is not :invoiced(_) and fits(lots[share.lot], line, :same_origin) {
        pieces_invoiced(result.shares, at) == line.pieces
      }
    }
  }

  claim every share in result.shares {
    every at, line in lines {
      if share.outcome is :surplus and fits(lots[share.lot], line, :any_origin) {
        result.shortages[at] == 0
      }
    }
  }

  var spare = copy lots, unfilled = copy lines
  matches = pair_off(edit spare, edit unfilled, :same_origin)
  mismatches = pair_off(edit spare, edit unfilled, :any_origin)
  Allocation {
    shares: shares_of(matches, mismatches, spare),
    shortages: unfilled.map(line => line.pieces),
  }
}

fn shares_of(matches: [Pair], mismatches: [Pair], spare: [Goods]) -> List<Share> {
  claim every at, goods in spare {
    pieces_from(result, at) == from_lot(matches, at) + from_lot(mismatches, at) + goods.pieces
  }

  claim result.sum(share => share.pieces)
    == (matches + mismatches).sum(pair => pair.pieces) + spare.sum(goods => goods.pieces)
  claim every line: Size { pieces_invoiced(result, line) == to_line(matches, line) }
  claim every line: Size { pieces_mismatched(result, line) == to_line(mismatches, line) }
  claim every share in result {
    match share.outcome {
      :invoiced(line) => matches.has(Pair { lot: share.lot, line, pieces: share.pieces })
      :origin_mismatch(line) => mismatches.has(Pair { lot: share.lot, line, pieces: share.pieces })
      :surplus => share.lot < spare.size and 0 < share.pieces == spare[share.lot].pieces
    }
  }

  matches.map(pair => share_of(pair, :invoiced(pair.line)))
    + mismatches.map(pair => share_of(pair, :origin_mismatch(pair.line)))
    + surpluses(spare)
}

fn share_of(pair: Pair, outcome: Outcome) -> Share {
  Share { lot: pair.lot, outcome, pieces: pair.pieces }
}

fn surpluses(spare: [Goods]) -> List<Share> {
  claim every at, goods in spare { pieces_from(result, at) == goods.pieces }
  claim every share in result {
    share.outcome == :surplus
      and share.lot < spare.size
      and 0 < share.pieces == spare[share.lot].pieces
  }

  var shares = List<Share>()
  for lot, goods in spare {
    invariant every at, each in spare {
      pieces_from(shares, at) == if at < lot { each.pieces } else { 0 }
    }

    if goods.pieces > 0 {
      shares.push(Share { lot, outcome: :surplus, pieces: goods.pieces })
    }
  }

  shares
}

pub spec fn pieces_from(shares: [Share], lot: Int) -> Int {
  shares.sum(share => if share.lot == lot { share.pieces } else { 0 })
}

pub spec fn pieces_invoiced(shares: [Share], line: Int) -> Int {
  shares.sum(share => if share.outcome is :invoiced(at) and at == line { share.pieces } else { 0 })
}

pub spec fn pieces_mismatched(shares: [Share], line: Int) -> Int {
  shares.sum(share => {
    if share.outcome is :origin_mismatch(at) and at == line { share.pieces } else { 0 }
  })
}

pub spec fn is_truthful(share: Share, lots: [Goods], lines: [Goods]) -> Bool {
  lot = lots.get(share.lot) else return false
  share.pieces > 0 and match share.outcome {
    :invoiced(at) => at < lines.size and fits(lot, lines[at], :same_origin)
    :origin_mismatch(at) =>
      at < lines.size and fits(lot, lines[at], :any_origin) and lot.origin != lines[at].origin
    :surplus => true
  }
}
