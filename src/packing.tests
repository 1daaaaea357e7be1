import ./allocation
import ./samples { bolts, carton }

// Returns each packing line for these loads, against an invoice for 10 bolts from MX.
fn lines_for(loads: [Load]) -> List<Text> {
  lots = lots_of(loads)
  shares = allocation.allocate(lots.map(lot => lot.goods), [bolts(10)]).shares
  packing_lines(parts_of(lots, shares)).map(line => {
    "{line.heading.place}: {line.pieces} {line.heading.origin} {line.heading.outcome}"
  })
}

fn on_trailer(items: [Goods]) -> Load {
  Load { place: :trailer("T1"), cartons: items.map(goods => carton("C", "P1", [goods])) }
}

test "like goods from several cartons share a line" {
  expect lines_for([on_trailer([bolts(4), bolts(6)])]) == ["trailer T1: 10 MX invoiced(0)"]
}

test "each origin has its own line, even among flagged goods" {
  expect lines_for([on_trailer([bolts(4), bolts(3, "CN"), bolts(4, "US"), bolts(1, "CN")])]) == [
    "trailer T1: 4 MX invoiced(0)",
    "trailer T1: 3 CN origin_mismatch(0)",
    "trailer T1: 3 US origin_mismatch(0)",
    "trailer T1: 1 US surplus",
    "trailer T1: 1 CN surplus",
  ]
}

test "each place has its own lines" {
  left = Load { place: :dock, cartons: [carton("C2", "P2", [bolts(5)])] }
  expect lines_for([on_trailer([bolts(7)]), left])
    == ["trailer T1: 7 MX invoiced(0)", "the dock: 3 MX invoiced(0)", "the dock: 2 MX surplus"]
}
