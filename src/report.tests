import ./documents { InvoiceLine }
import ./freight { Carton, Goods }
import ./loading { Trailer }
import ./paperwork { Paperwork }
import ./reconciliation
import ./samples { bolts, carton, on_line }

// T1 takes the pallet P1, and the invoice is for 10 bolts from MX.
fn report_on(cartons: [Carton]) -> Report {
  source = on_line(1)
  Report.of(reconciliation.reconcile(Paperwork {
    cartons,
    lines: [InvoiceLine { number: "1", goods: bolts(10), source }],
    trailers: [Trailer { id: "T1", pallets: ["P1"], source }],
  }))
}

fn flags_on(cartons: [Carton]) -> List<Text> {
  report = report_on(cartons)
  expect report.has_flags
  report.text.lines()[3..].map(line => "{line}")
}

test "goods that match aren't flagged, but a pallet that stays at the dock is" {
  text = """
    Trailer T1: 1 pallet, 1 carton, 9 pieces
    At the dock: 1 pallet, 1 carton, 1 piece

    LEFT AT THE DOCK: pallet P2 is on no trailer list, and holds 1 carton, 1 piece

    """
  expect report_on([carton("C1", "P1", [bolts(9)]), carton("C2", "P2", [bolts(1)])])
    == Report { text, has_flags: true }
}

test "a shortage names its invoice line" {
  expect flags_on([carton("C1", "P1", [bolts(7)])])
    == ["SHORTAGE: 3 pieces of BOLT from MX didn't arrive, of 10 on invoice I1 line 1"]
}

test "a surplus names each of its cartons once" {
  expect flags_on([carton("C1", "P1", [bolts(11), bolts(1)]), carton("C2", "P1", [bolts(1)])])
    == ["SURPLUS: 3 pieces of BOLT from MX, beyond invoice I1 (trailer T1, cartons C1, C2)"]
}

test "goods for an invoice that's missing are a surplus" {
  expect flags_on([carton("C1", "P1", [bolts(10), Goods { ..bolts(1), invoice: "I2" }])]) == [
    "SURPLUS: 1 piece of BOLT from MX, for invoice I2, of which no lines were given (trailer T1, carton C1)",
  ]
}

test "a mismatch names both origins, and an empty pallet its trailer" {
  expect flags_on([carton("C1", "P2", [bolts(10, "CN")])]) == [
    "ORIGIN MISMATCH: 10 pieces of BOLT from CN, where invoice I1 line 1 declares MX (the dock, carton C1)",
    "EMPTY PALLET: trailer T1 lists pallet P1, which holds no cartons",
    "LEFT AT THE DOCK: pallet P2 is on no trailer list, and holds 1 carton, 10 pieces",
  ]
}
