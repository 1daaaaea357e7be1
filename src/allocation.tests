import ./samples { bolts }

fn share(lot: Size, outcome: Outcome, pieces: Pieces) -> Share { Share { lot, outcome, pieces } }

test "what's missing is a shortage" {
  expect allocate([bolts(4)], [bolts(3), bolts(3)]) == Allocation {
    shares: [share(0, :invoiced(0), 3), share(0, :invoiced(1), 1)],
    shortages: [0, 2],
  }
}

test "a surplus falls on the last lots" {
  expect allocate([bolts(4), bolts(4)], [bolts(5)]).shares
    == [share(0, :invoiced(0), 4), share(1, :invoiced(0), 1), share(1, :surplus, 3)]
}

test "goods of another origin are a mismatch, and not also a shortage and a surplus" {
  expect allocate([bolts(5, "CN")], [bolts(5, "MX")])
    == Allocation { shares: [share(0, :origin_mismatch(0), 5)], shortages: [0] }
}

test "a mismatch covers no more pieces than both sides have" {
  expect allocate([bolts(3, "CN")], [bolts(5, "MX")]).shortages == [2]
  expect allocate([bolts(7, "CN")], [bolts(5, "MX")]).shares
    == [share(0, :origin_mismatch(0), 5), share(0, :surplus, 2)]
}

test "an early lot of another origin doesn't take the place of a later match" {
  expect allocate([bolts(5, "CN"), bolts(5, "MX")], [bolts(5, "MX")]).shares
    == [share(1, :invoiced(0), 5), share(0, :surplus, 5)]
}

test "either side may be empty" {
  expect allocate([], [bolts(2)]) == Allocation { shares: [], shortages: [2] }
  expect allocate([bolts(2)], []) == Allocation { shares: [share(0, :surplus, 2)], shortages: [] }
}
