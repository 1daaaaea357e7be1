// Transfers that may have been scanned more than once. They could all be real, so each is counted.
import ./freight { Country, Pieces }
import ./transfer { Transfer }

// Whether the two could be scans of one transfer.
pub spec fn are_alike(first: Transfer, second: Transfer) -> Bool {
  first.at == second.at
    and first.from == second.from
    and first.to == second.to
    and first.invoice == second.invoice
    and first.sku == second.sku
    and first.origin == second.origin
    and first.pieces == second.pieces
}

pub spec fn times_given(transfer: Transfer, transfers: [Transfer]) -> Int {
  transfers.count(each => are_alike(each, transfer))
}

pub spec fn has_none(transfers: [Transfer]) -> Bool {
  every transfer in transfers { times_given(transfer, transfers) <= 1 }
}

// One of a set of transfers that are alike, and how many are in the set.
pub data Repeat { transfer: Transfer, times: Size }

// Whether each transfer that's given more than once has one repeat with its true count, and there
// are no others.
pub spec fn are_for(repeats: [Repeat], transfers: [Transfer]) -> Bool {
  opaque
  repeats.all(repeat => 1 < repeat.times == times_given(repeat.transfer, transfers))
    and (every at, repeat in repeats {
      every earlier in 0..at { not are_alike(repeats[earlier].transfer, repeat.transfer) }
    })
    and every transfer in transfers {
      times_given(transfer, transfers) <= 1
        or repeats.any(repeat => are_alike(repeat.transfer, transfer))
    }
}

pub fn find(transfers: [Transfer]) -> List<Repeat> {
  claim are_for(result, transfers)
  claim result.is_empty() == has_none(transfers)

  var groups = transfers.group_by(scan_of).entry_list()

  // Transfers are alike just when they have the same scan, so each group is one set of them.
  prove every transfer in transfers {
    times_given(transfer, transfers)
      == transfers.filter(each => scan_of(each) == scan_of(transfer)).size
  }

  prove every group in groups {
    transfers.has(group.value[0])
      and scan_of(group.value[0]) == group.key
      and group.value.size == times_given(group.value[0], transfers)
  }

  prove every transfer in transfers {
    groups.any(group => {
      group.key == scan_of(transfer) and group.value.size == times_given(transfer, transfers)
    })
  }

  groups.retain(group => group.value.size > 1)
  prove groups.all_distinct(group => group.key)
  groups.map(group => Repeat { transfer: group.value[0], times: group.value.size })
}

// What a transfer says, wherever and however it's written.
data Scan {
  at: Moment,
  from: Text,
  to: Text,
  invoice: Text?,
  sku: Text,
  origin: Country,
  pieces: Pieces,
}

fn scan_of(transfer: Transfer) -> Scan {
  Transfer { at, from, to, invoice, sku, origin, pieces, .. } = transfer
  Scan { at, from, to, invoice, sku, origin, pieces }
}
