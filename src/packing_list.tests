import ./loading { Trailer }
import ./paperwork { Paperwork }
import ./reconciliation
import ./samples { bolts, carton, on_line }

// The trailer takes the pallets P1 and P2, and the invoice is for 1,000 and then 5 bolts from MX.
fn lists_for(cartons: [Carton], trailer: Str = "T1") -> List<OutputFile> {
  source = on_line(1)
  files(reconciliation.reconcile(Paperwork {
    cartons,
    lines: [
      InvoiceLine { number: "9", goods: bolts(1000), source },
      InvoiceLine { number: "10", goods: bolts(5), source },
    ],
    trailers: [Trailer { id: trailer, pallets: ["P1", "P2"], source }],
  }))
}

test "a packing list has the goods by invoice line, and then every carton by pallet" {
  lists = lists_for([
    carton("C1", "P2", [bolts(7, "CN"), bolts(600)]),
    carton("C3", "P1"),
    carton("C2", "P1", [bolts(402)]),
  ])
  expected = """
    PACKING LIST FOR TRAILER T1
    2 pallets, 3 cartons, 1,009 pieces

    Invoice  Line  SKU   Origin  Pieces  Flag
    I1       9     BOLT  MX       1,000
    I1       10    BOLT  MX           2
    I1       -     BOLT  CN           3  ORIGIN MISMATCH: line 10 declares MX
    I1       -     BOLT  CN           4  SURPLUS

    Pallet  Carton  Notice  Invoice  SKU   Origin  Pieces
    P1      C2      N1      I1       BOLT  MX         402
    P1      C3      N1      -        -     -            0
    P2      C1      N1      I1       BOLT  CN           7
    P2      C1      N1      I1       BOLT  MX         600

    """
  expect lists[0] == OutputFile { name: "trailer-T1.txt", text: expected }
}

test "an empty trailer and the dock each get a list" {
  lists = lists_for([carton("C1", "P9", [bolts(1)])])
  expect lists.map(list => list.name) == ["trailer-T1.txt", "dock.txt"]
  expect lists[0].text.starts_with("PACKING LIST FOR TRAILER T1\n0 pallets, 0 cartons, 0 pieces\n")
  expect lists[1].text.starts_with("REMAINING AT THE DOCK\n1 pallet, 1 carton, 1 piece\n")
}

test "a trailer's id can't choose another file" {
  expect lists_for([], trailer: "/../dock")[0].name == "trailer-%2F..%2Fdock.txt"
}
