// Transfers that may have been scanned more than once.
import server/scenarios { run_command, write_file }
import ../markup { bolts, carton, goods, hold, invoice, pack, pallet, transfer }
import ./tool { flagged, run, with_tool, write_freight, write_notice, write_record, write_trailer }

test "a transfer that two records give is counted twice, and flagged" with scenarios {
  printed = """
    Trailer T1: 1 pallet, 1 carton, 1 piece
    Trailer T2: 1 pallet, 1 carton, 4 pieces
    At the dock: 0 pallets, 0 cartons, 0 pieces
    Repacked: carton C1 (trailer T1) now holds 1 piece of BOLT from MX for invoice INV-1 (was 5)
    Repacked: carton C2 (trailer T2) now holds 4 pieces of BOLT from MX for invoice INV-1 (was 0)

    REPEATED TRANSFER: 2 pieces of BOLT from MX, from carton C1 to C2, counted 2 times

    """
  with_tool(() => {
    write_freight([pallet("P1", bolts("C1", 5)), pallet("P2", carton("C2"))], invoiced: 5)
    write_record("SHIFT-1", [transfer("C1", "C2", goods(2))])
    write_record("SHIFT-2", [transfer("C1", "C2", goods(2), "08:00:00-06:00")])
    write_trailer(2, ["P2"])
    expect run("notice invoice SHIFT-1 SHIFT-2 t1 t2") == flagged(printed)
  })
}

test "each set of like transfers has one flag, and those are sorted as text" with scenarios {
  printed = """
    Trailer T1: 1 pallet, 1 carton, 12 pieces
    At the dock: 1 pallet, 1 carton, 33 pieces
    Repacked: carton C1 (trailer T1) now holds 9 pieces of BOLT from MX for invoice INV-1 (was 40)
    Repacked: carton C1 (trailer T1) now holds 3 pieces of BOLT from MX for invoice INV-2 (was 5)
    Repacked: carton C2 (the dock) now holds 31 pieces of BOLT from MX for invoice INV-1 (was 0)
    Repacked: carton C2 (the dock) now holds 2 pieces of BOLT from MX for invoice INV-2 (was 0)
    Held: pallet P8 stays at the dock with 0 cartons, 0 pieces (damaged)

    EMPTY PALLET: trailer T1 lists pallet P7, which holds no cartons
    UNKNOWN HOLD: pallet P8 is held, but no shipping notice, move or new carton names it
    REPEATED TRANSFER: 10 pieces of BOLT from MX, from carton C1 to C2, counted 2 times
    REPEATED TRANSFER: 2 pieces of BOLT from MX, from carton C1 to C2, counted 3 times
    LEFT AT THE DOCK: pallet P2 is on no trailer list, and holds 1 carton, 33 pieces

    """
  (two, ten) = (goods(2, billed_on: "INV-1"), goods(10, billed_on: "INV-1"))
  pair = goods(1, unit: "pair", billed_on: "INV-1")
  taken: List<Text> = [
    two,
    ten,
    pair,
    goods(2, billed_on: "INV-2"),
    goods(3, billed_on: "INV-1"),
    goods(2, origin: "mx", billed_on: "INV-1"),
    ten,
  ]
  with_tool(() => {
    write_notice([
      pallet("P1", carton("C1", [goods(40), goods(5, billed_on: "INV-2")])),
      pallet("P2", carton("C2")),
    ])
    write_file("i1", invoice("INV-1", [goods(40)]))
    write_file("i2", invoice("INV-2", [goods(5)]))
    write_record(
      "SHIFT-1",
      taken.map(each => transfer("C1", "C2", each, "14:05:00Z"))
        + [pack("pair", 2), transfer("C1", "C2", two, "14:05:01Z"), hold("P8", "damaged")],
    )
    write_trailer(1, ["P1", "P7"])
    expect run("notice i1 i2 SHIFT-1 t1") == flagged(printed)
  })
}

test "sets of like transfers that differ only in time or invoice each get a flag" with scenarios {
  other = each(
    transfer("C1", "C2", goods(1), "14:00:00.000001Z"),
    transfer("C1", "C2", goods(1, billed_on: "INV-1")),
  )
  first = transfer("C1", "C2", goods(1))
  flag = "REPEATED TRANSFER: 1 piece of BOLT from MX, from carton C1 to C2, counted 2 times\n"
  with_tool(() => {
    write_freight([pallet("P1", bolts("C1", 5) + carton("C2"))], invoiced: 5)
    write_record("SHIFT-1", [first, other])
    write_record("SHIFT-2", [first, other])
    expect run_command("--out once notice invoice SHIFT-1 t1").exit_code == 0
    expect run_command("--out twice notice invoice SHIFT-1 SHIFT-2 t1").stdout
      .ends_with("\n\n{flag}{flag}")
  })
}
