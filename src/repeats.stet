// Transfers that may have been scanned more than once. They could all be real, so each is counted.
import ./settling { Transfer }

// Whether the two could be scans of one transfer.
pub spec fn are_alike(first: Transfer, second: Transfer) -> Bool {
  first.at == second.at
    and first.from == second.from
    and first.to == second.to
    and first.invoice == second.invoice
    and first.sku == second.sku
    and first.origin == second.origin
    and first.pieces == second.pieces
}

pub spec fn times_given(transfer: Transfer, transfers: [Transfer]) -> Int {
  transfers.count(each => are_alike(each, transfer))
}

pub spec fn has_none(transfers: [Transfer]) -> Bool {
  every transfer in transfers { times_given(transfer, transfers) <= 1 }
}
