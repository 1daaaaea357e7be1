import ./dock { Move }
import ./loading { Trailer }
import ./samples { bolts, carton, on_line }

// Two cartons arrive on P1 for an invoice of 6 bolts, and T1 takes the pallet P2.
fn reconciled(moved: [Text]) -> Reconciliation {
  source = on_line(1)
  reconcile(Paperwork {
    cartons: [carton("C1", "P1", [bolts(4)]), carton("C2", "P1", [bolts(5)])],
    lines: [InvoiceLine { number: "1", goods: bolts(6), source }],
    moves: moved.map(id => Move { at: Moment.epoch(), carton: id, from: "P1", to: "P2", source }),
    trailers: [Trailer { id: "T1", pallets: ["P2"], source }],
  })
}

fn Reconciliation.lines(self) -> List<Text> {
  @packing_lines.map(line => "{line.heading.place}: {line.pieces} {line.heading.outcome}")
}

test "a moved carton leaves with its new pallet, and is allocated before what stays" {
  outcome = reconciled(["C2"])
  expect outcome.loads.map(load => load.cartons.map(each => each.id).join(" ")) == ["C2", "C1"]
  expect outcome.lines()
    == ["trailer T1: 5 invoiced(0)", "the dock: 1 invoiced(0)", "the dock: 3 surplus"]
  expect outcome.empty_pallets.is_empty()
}

test "goods that stay at the dock aren't a shortage" {
  outcome = reconciled([])
  expect outcome.lines() == ["the dock: 6 invoiced(0)", "the dock: 3 surplus"]
  expect outcome.shortages == [0]
  expect outcome.empty_pallets == [EmptyPallet { trailer: "T1", pallet: "P2" }]
}
