// New cartons, and pieces that are transferred between cartons.
import server/scenarios { read_file, write_file }
import ../markup { bolts, carton, goods, invoice, move, new_carton, pack, pallet, transfer }
import ./tool {
  all_clear, expect_refusal, flagged, run, with_tool, write_freight, write_invoice, write_notice,
  write_record, write_trailer,
}

test "a new carton is counted, listed and flagged like any other" with scenarios {
  printed = """
    Trailer T1: 1 pallet, 1 carton, 10 pieces
    At the dock: 1 pallet, 1 carton, 0 pieces

    LEFT AT THE DOCK: pallet HOLD is on no trailer list, and holds 1 carton, 0 pieces

    """
  with_tool(() => {
    write_record("SHIFT-1", [move("X1", "P1", "HOLD"), new_carton("X1", "P1")])
    expect run() == flagged(printed)
    expect read_file("lists/dock.txt") is some(list)
      and list.ends_with("HOLD    X1      -       -        -    -            0\n")
  })
}

test "a new carton can't have another carton's id" with scenarios {
  (ids, message) = each<(List<Text>, Str)>(
    (["C2"], "2: carton C2 already appears at notice:4"),
    (["X1", "X1"], "3: carton X1 already appears at SHIFT-1:2"),
  )
  with_tool(() => {
    write_freight([pallet("P1", bolts("C1", 10) + carton("C2"))], invoiced: 10)
    write_record("SHIFT-1", ids.map(id => new_carton(id, "HOLD")))
    expect_refusal(run("notice SHIFT-1"), "SHIFT-1:{message}")
  })
}

test "extra pieces can be pulled into a new carton, and held back" with scenarios {
  printed = """
    Trailer T1: 1 pallet, 1 carton, 10 pieces
    At the dock: 1 pallet, 1 carton, 2 pieces
    Repacked: carton C1 (trailer T1) now holds 10 pieces of BOLT from MX for invoice INV-1 (was 12)
    Repacked: carton X1 (the dock) now holds 2 pieces of BOLT from MX for invoice INV-1 (was 0)

    SURPLUS: 2 pieces of BOLT from MX, beyond invoice INV-1 (the dock, carton X1)
    LEFT AT THE DOCK: pallet HOLD is on no trailer list, and holds 1 carton, 2 pieces

    """
  pulled = transfer("C1", "X1", goods(2, billed_on: "INV-1"), "14:05:00Z")
  with_tool(() => {
    write_freight([pallet("P1", bolts("C1", 12))], invoiced: 10)
    write_record("SHIFT-1", [new_carton("X1", "HOLD"), pulled])
    expect run() == flagged(printed)
  })
}

test "a carton can be emptied, by the case, into one on another trailer" with scenarios {
  printed = """
    Trailer T1: 1 pallet, 1 carton, 0 pieces
    Trailer T2: 1 pallet, 1 carton, 1,230 pieces
    At the dock: 0 pallets, 0 cartons, 0 pieces
    Repacked: carton C1 (trailer T1) now holds 0 pieces of BOLT from MX for invoice INV-1 (was 1,200)
    Repacked: carton C2 (trailer T2) now holds 1,200 pieces of BOLT from MX for invoice INV-1 (was 0)

    Nothing is flagged.

    """
  with_tool(() => {
    write_notice([
      pallet("P1", carton("C1", [goods(700), goods(500)])),
      pallet("P2", carton("C2", [goods(30, origin: "CN")])),
    ])
    write_invoice([goods(1200), goods(30, origin: "CN")])
    write_record("SHIFT-1", [
      pack("box", 50),
      pack("case", 4, of: "box"),
      transfer("C1", "C2", goods(6, origin: "mx", unit: "case")),
    ])
    write_trailer(2, ["P2"])
    expect run("notice invoice SHIFT-1 t1 t2") == all_clear(printed)
  })
}

test "two records can start, fill and move cartons, all at the same time" with scenarios {
  printed = """
    Trailer T1: 1 pallet, 2 cartons, 1 piece
    Trailer T2: 1 pallet, 1 carton, 9 pieces
    At the dock: 0 pallets, 0 cartons, 0 pieces
    Repacked: carton C1 (trailer T1) now holds 1 piece of BOLT from MX for invoice INV-1 (was 10)
    Repacked: carton X2 (trailer T2) now holds 9 pieces of BOLT from MX for invoice INV-1 (was 0)

    Nothing is flagged.

    """
  with_tool(() => {
    write_record("SHIFT-10", [
      move("X2", "STAGE", "P2", "08:00:00-06:00"),
      transfer("X1", "X2", goods(9, billed_on: "INV-1"), "08:00:00-06:00"),
    ])
    write_record("SHIFT-9", [
      transfer("C1", "X1", goods(9)),
      new_carton("X2", "STAGE"),
      new_carton("X1", "P1"),
    ])
    write_trailer(2, ["P2"])
    expect run("notice invoice SHIFT-10 SHIFT-9 t1 t2") == all_clear(printed)
  })
}

test "repacked cartons are reported by id, but new ones are allocated last" with scenarios {
  printed = """
    Trailer T1: 1 pallet, 3 cartons, 17 pieces
    At the dock: 0 pallets, 0 cartons, 0 pieces
    Repacked: carton A10 (trailer T1) now holds 2 pieces of BOLT from MX for invoice INV-1 (was 0)
    Repacked: carton A2 (trailer T1) now holds 2 pieces of BOLT from MX for invoice INV-1 (was 0)
    Repacked: carton A2 (trailer T1) now holds 4 pieces of HINGE from CN for invoice INV-1 (was 0)
    Repacked: carton A2 (trailer T1) now holds 3 pieces of BOLT from MX for invoice INV-2 (was 0)
    Repacked: carton C1 (trailer T1) now holds 6 pieces of BOLT from MX for invoice INV-1 (was 10)
    Repacked: carton C1 (trailer T1) now holds 0 pieces of HINGE from CN for invoice INV-1 (was 4)
    Repacked: carton C1 (trailer T1) now holds 0 pieces of BOLT from MX for invoice INV-2 (was 3)

    ORIGIN MISMATCH: 4 pieces of HINGE from CN, where invoice INV-1 line 2 declares MX (trailer T1, carton A2)
    SURPLUS: 3 pieces of BOLT from MX, beyond invoice INV-1 (trailer T1, cartons A10, A2)

    """
  hinges = goods(4, "HINGE", "CN")
  other_bolts = goods(3, billed_on: "INV-2")
  with_tool(() => {
    write_notice([pallet("P1", carton("C1", [hinges, goods(10), other_bolts]))])
    write_file("i1", invoice("INV-1", [goods(7), goods(4, "HINGE")]))
    write_file("i2", invoice("INV-2", [goods(3)]))
    write_record("SHIFT-1", [
      new_carton("A2", "P1"),
      new_carton("A10", "P1", "14:01:00Z"),
      transfer("C1", "A2", hinges, "14:02:00Z"),
      transfer("C1", "A2", other_bolts, "14:03:00Z"),
      transfer("C1", "A2", goods(2), "14:04:00Z"),
      transfer("C1", "A10", goods(2), "14:05:00Z"),
    ])
    expect run("notice i1 i2 SHIFT-1 t1") == flagged(printed)
  })
}

test "only the cartons that a transfer names have their rows merged and sorted" with scenarios {
  items = [goods(1, "NUT"), goods(2), goods(3)]
  cartons = carton("C1", items) + carton("C2", items) + bolts("C3", 4)
  rows = """
    Pallet  Carton  Notice  Invoice  SKU   Origin  Pieces
    P1      C1      ASN-1   INV-1    NUT   MX           1
    P1      C1      ASN-1   INV-1    BOLT  MX           2
    P1      C1      ASN-1   INV-1    BOLT  MX           3
    P1      C2      ASN-1   INV-1    BOLT  MX           9
    P1      C2      ASN-1   INV-1    NUT   MX           1
    P1      C3      ASN-1   -        -     -            0

    """
  with_tool(() => {
    write_freight([pallet("P1", cartons)], invoiced: 14)
    write_record("SHIFT-1", [transfer("C3", "C2", goods(4))])
    expect run().exit_code == 1
    expect read_file("lists/trailer-T1.txt") is some(list) and list.ends_with(rows)
  })
}

test "a transfer that breaks a rule is refused at its line" with scenarios {
  (cartons, elements, message) = each<(Text, List<Text>, Str)>(
    (
      carton("C1", [goods(5), goods(20, origin: "CN")]) + bolts("C2", 10),
      [transfer("C2", "C1", goods(10), "14:01:00Z"), transfer("C1", "C2", goods(6))],
      "carton C1 lacks 1 piece of BOLT from MX for invoice INV-1 at that time",
    ),
    (
      carton("C1", [goods(10), goods(3, billed_on: "INV-2")]) + carton("C2"),
      [transfer("C1", "C2", goods(3, billed_on: "INV-2")), transfer("C1", "C2", goods(5))],
      "carton C1 held BOLT from MX under several invoices, so one has to be named",
    ),
    (
      bolts("C1", 10),
      [new_carton("X1", "P1", "14:01:00Z"), transfer("C1", "X1", goods(2))],
      "carton X1 wasn't started until later, at SHIFT-1:2",
    ),
  )
  with_tool(() => {
    write_freight([pallet("P1", cartons)], invoiced: 10)
    write_record("SHIFT-1", elements)
    expect_refusal(run("notice SHIFT-1"), "SHIFT-1:3: {message}")
  })
}
