import ./documents { InvoiceLine }
import ./reconciliation
import ./samples { bolts, carton, on_line }

fn held(invoiced: Pieces, is_unknown: Bool = false) -> Standing {
  :held(Held { reason: "wet", invoiced, is_unknown })
}

test "each pallet that stays or is held comes once, by id, with its standing" {
  source = on_line(1)
  (c1, c2, c3) =
    (carton("C1", "P2", [bolts(4)]), carton("C2", "P1", [bolts(1)]), carton("C3", "P2", [bolts(9)]))
  reconciled = reconciliation.reconcile(Paperwork {
    pallets: ["P1", "P2", "P3"],
    cartons: [c1, c2, c3],
    lines: [InvoiceLine { number: "1", goods: bolts(7), source }],
    holds: ["P3", "P2", "P0"].map(pallet => Hold { pallet, reason: "wet", source }),
  })

  expect reconciled.dock_pallets == [
    DockPallet { id: "P0", cartons: [], standing: held(invoiced: 0, is_unknown: true) },
    DockPallet { id: "P1", cartons: [c2], standing: :forgotten },
    DockPallet { id: "P2", cartons: [c1, c3], standing: held(invoiced: 6) },
    DockPallet { id: "P3", cartons: [], standing: held(invoiced: 0) },
  ]
}
