// Pack sizes on which the documents disagree.
import server/scenarios { read_file, write_file }
import ../markup { carton, goods, hold, invoice, move, new_carton, notice, pack, pallet, transfer }
import ./tool {
  all_clear, expect_refusal, flagged, run, with_tool, write_freight, write_notice, write_record,
  write_trailer,
}

test "a transfer is refused if its carton's notice has another size for its unit" with scenarios {
  // A box of 5,000 would also overdraw the carton, but the size is what needs mending.
  (size, shown) = each((5, "5 pieces"), (1, "1 piece"), (5000, "5,000 pieces"))
  message = "a box of BOLT is {shown} here, but 50 pieces on carton C1's shipping notice ASN-1"
  pallets = pallet("P1", carton("C1", [goods(2, unit: "box")])) + pallet("P2", carton("C2"))
  with_tool(() => {
    write_freight([pack("box", 50), pallets], invoiced: 100)
    write_record("SHIFT-1", [pack("box", size), transfer("C1", "C2", goods(1, unit: "box"))])
    write_trailer(2, ["P2"])
    expect_refusal(run("notice invoice SHIFT-1 t1 t2"), "SHIFT-1:3: {message}")
  })
}

test "only the unit that's used is compared, and only for the from carton" with scenarios {
  printed = """
    Trailer T1: 1 pallet, 2 cartons, 395 pieces
    Trailer T2: 1 pallet, 1 carton, 235 pieces
    At the dock: 0 pallets, 0 cartons, 0 pieces
    Repacked: carton C1 (trailer T1) now holds 200 pieces of BOLT from MX for invoice INV-1 (was 600)
    Repacked: carton C2 (trailer T2) now holds 235 pieces of BOLT from MX for invoice INV-1 (was 30)
    Repacked: carton X1 (trailer T1) now holds 195 pieces of BOLT from MX for invoice INV-1 (was 0)

    Nothing is flagged.

    """
  first = pallet("P1", carton("C1", [goods(3, unit: "case")]))
  second = pallet("P2", carton("C2", [goods(1, unit: "case")]))
  with_tool(() => {
    write_freight([pack("box", 50), pack("case", 4, of: "box"), first], invoiced: 630)
    write_file("n2", notice("ASN-2", [pack("case", 30), second]))
    write_record("SHIFT-1", [
      pack("box", 5),
      pack("case", 40, of: "box"),
      new_carton("X1", "P1"),
      transfer("C1", "C2", goods(1, unit: "case")),
      transfer("C1", "X1", goods(1, unit: "case")),
      transfer("X1", "C2", goods(1, unit: "box"), "14:05:00Z"),
    ])
    write_trailer(2, ["P2"])
    expect run("notice n2 invoice SHIFT-1 t1 t2") == all_clear(printed)
  })
}

test "a wrong unit is reported before a fault in a hold, a move or a transfer" with scenarios {
  cartons = carton("C1", [goods(2, unit: "box")]) + carton("C2")
  with_tool(() => {
    write_notice([pack("box", 50), pallet("P1", cartons)])
    write_record("SHIFT-1", [
      hold("P1"),
      hold("P1"),
      move("C1", "P7", "P8"),
      transfer("C2", "C1", goods(1)),
      pack("box", 5),
      transfer("C1", "C2", goods(1, unit: "box"), "14:05:00Z"),
    ])
    expect_refusal(
      run("notice SHIFT-1"),
      "SHIFT-1:7: a box of BOLT is 5 pieces here, but 50 pieces on carton C1's shipping notice ASN-1",
    )
  })
}

test "an invoice has its own pack sizes, and may lack goods or be missing" with scenarios {
  items = [goods(1, unit: "case"), goods(7, "NUT", "US", billed_on: "INV-9")]
  printed = """
    Trailer T1: 1 pallet, 1 carton, 207 pieces
    At the dock: 0 pallets, 0 cartons, 0 pieces

    SHORTAGE: 1 piece of LATCH from US didn't arrive, of 1 on invoice INV-2 line 1
    SURPLUS: 7 pieces of NUT from US, for invoice INV-9, of which no lines were given (trailer T1, carton C1)

    """
  on_trailer = """
    PACKING LIST FOR TRAILER T1
    1 pallet, 1 carton, 207 pieces

    Invoice  Line  SKU   Origin  Pieces  Flag
    INV-1    1     BOLT  MX         200
    INV-9    -     NUT   US           7  SURPLUS

    Pallet  Carton  Notice  Invoice  SKU   Origin  Pieces
    P1      C1      ASN-1   INV-1    BOLT  MX         200
    P1      C1      ASN-1   INV-9    NUT   US           7

    """
  with_tool(() => {
    write_notice([pack("box", 50), pack("case", 4, of: "box"), pallet("P1", carton("C1", items))])
    write_file(
      "i1",
      invoice("INV-1", [goods(8, unit: "box"), goods(0, "HINGE")], [pack("box", 25)]),
    )
    write_file("i2", invoice("INV-2", [goods(1, "LATCH", "US")]))
    expect run("notice i1 i2 t1") == flagged(printed)
    expect read_file("lists/trailer-T1.txt") == on_trailer
  })
}
