// Pallets that are kept at the dock on purpose.
import server/scenarios { read_file }
import ../markup { bolts, carton, goods, hold, move, new_carton, pallet, transfer }
import ./tool {
  all_clear, expect_refusal, flagged, run, with_tool, write_freight, write_invoice, write_notice,
  write_record, write_trailer, write_two_pallets,
}

test "a held pallet follows the repacked cartons, and its surplus is still flagged" with scenarios {
  printed = """
    Trailer T1: 1 pallet, 1 carton, 10 pieces
    At the dock: 1 pallet, 1 carton, 2 pieces
    Repacked: carton C1 (trailer T1) now holds 10 pieces of BOLT from MX for invoice INV-1 (was 12)
    Repacked: carton X1 (the dock) now holds 2 pieces of BOLT from MX for invoice INV-1 (was 0)
    Held: pallet HOLD stays at the dock with 1 carton, 2 pieces (return to supplier)

    SURPLUS: 2 pieces of BOLT from MX, beyond invoice INV-1 (the dock, carton X1)

    """
  with_tool(() => {
    write_freight([pallet("P1", bolts("C1", 12))], invoiced: 10)
    write_record("SHIFT-1", [
      new_carton("X1", "HOLD"),
      transfer("C1", "X1", goods(2), "14:05:00Z"),
      hold("HOLD", "return to supplier"),
    ])
    expect run() == flagged(printed)
  })
}

test "a held pallet says how many of its pieces the customer was to get" with scenarios {
  printed = """
    Trailer T1: 1 pallet, 1 carton, 7 pieces
    At the dock: 1 pallet, 1 carton, 5 pieces
    Repacked: carton C1 (trailer T1) now holds 7 pieces of BOLT from MX for invoice INV-1 (was 12)
    Repacked: carton X1 (the dock) now holds 5 pieces of BOLT from MX for invoice INV-1 (was 0)
    Held: pallet HOLD stays at the dock with 1 carton, 5 pieces, including 3 invoiced pieces (return to supplier)

    SURPLUS: 2 pieces of BOLT from MX, beyond invoice INV-1 (the dock, carton X1)

    """
  with_tool(() => {
    write_freight([pallet("P1", bolts("C1", 12))], invoiced: 10)
    write_record("SHIFT-1", [
      new_carton("X1", "HOLD"),
      transfer("C1", "X1", goods(5), "14:05:00Z"),
      hold("HOLD", "return to supplier"),
    ])
    expect run() == flagged(printed)
  })
}

test "held pallets go by id as text, and a forgotten one is still flagged" with scenarios {
  pallets = [
    pallet("P1", bolts("C1", 10)),
    pallet("P2", bolts("C2", 700) + bolts("C3", 500)),
    pallet("P3", bolts("C4", 40)),
    pallet("P10", bolts("C5", 1)),
  ]
  printed = """
    Trailer T1: 1 pallet, 1 carton, 10 pieces
    At the dock: 3 pallets, 4 cartons, 1,241 pieces
    Held: pallet P10 stays at the dock with 1 carton, 1 piece, including 1 invoiced piece (wet & torn)
    Held: pallet P2 stays at the dock with 2 cartons, 1,200 pieces, including 1,200 invoiced pieces (customs exam)

    LEFT AT THE DOCK: pallet P3 is on no trailer list, and holds 1 carton, 40 pieces

    """
  with_tool(() => {
    write_freight(pallets, invoiced: 1251)
    write_record("SHIFT-1", [hold("P2")])
    write_record("SHIFT-2", [hold(" P10 ", " wet &amp; torn ")])
    expect run("notice invoice SHIFT-1 SHIFT-2 t1") == flagged(printed)
  })
}

test "a hold covers what's on its pallet at the end, and hides no flag" with scenarios {
  printed = """
    Trailer T1: 1 pallet, 1 carton, 20 pieces
    At the dock: 1 pallet, 2 cartons, 11 pieces
    Held: pallet P2 stays at the dock with 2 cartons, 11 pieces, including 7 invoiced pieces (check origin)

    SHORTAGE: 3 pieces of BOLT from MX didn't arrive, of 10 on invoice INV-1 line 2
    ORIGIN MISMATCH: 4 pieces of HINGE from CN, where invoice INV-1 line 1 declares MX (the dock, carton C1)

    """
  with_tool(() => {
    write_notice([
      pallet("P1", carton("C1", [goods(4, "HINGE", "CN")])),
      pallet("P2", carton("C2", [goods(20, "HINGE")]) + bolts("C3", 7)),
    ])
    write_invoice([goods(24, "HINGE"), goods(10)])
    write_record("SHIFT-1", [
      hold("P2", "check origin"),
      move("C2", "P2", "P1"),
      move("C1", "P1", "P2", "14:05:00Z"),
    ])
    expect run() == flagged(printed)
  })
}

test "a hold on a mistyped pallet gets its line, and both pallets are flagged" with scenarios {
  printed = """
    Trailer T1: 1 pallet, 1 carton, 10 pieces
    At the dock: 1 pallet, 1 carton, 5 pieces
    Held: pallet p2 stays at the dock with 0 cartons, 0 pieces (customs exam)

    UNKNOWN HOLD: pallet p2 is held, but no shipping notice, move or new carton names it
    LEFT AT THE DOCK: pallet P2 is on no trailer list, and holds 1 carton, 5 pieces

    """
  with_tool(() => {
    write_two_pallets()
    write_record("SHIFT-1", [hold("p2")])
    expect run() == flagged(printed)
  })
}

test "a hold is flagged if nothing names its pallet, but not if it's only empty" with scenarios {
  printed = """
    Trailer T1: 1 pallet, 1 carton, 10 pieces
    At the dock: 0 pallets, 0 cartons, 0 pieces
    Held: pallet C1 stays at the dock with 0 cartons, 0 pieces (customs exam)
    Held: pallet P2 stays at the dock with 0 cartons, 0 pieces (broken boards)
    Held: pallet SCALE stays at the dock with 0 cartons, 0 pieces (stays here)
    Held: pallet p1 stays at the dock with 0 cartons, 0 pieces (customs exam)

    UNKNOWN HOLD: pallet C1 is held, but no shipping notice, move or new carton names it
    UNKNOWN HOLD: pallet p1 is held, but no shipping notice, move or new carton names it

    """
  with_tool(() => {
    write_freight([pallet("P1", bolts("C1", 10)), pallet("P2")], invoiced: 10)
    write_record("SHIFT-1", [
      hold("p1"),
      hold("C1"),
      hold("P2", "broken boards"),
      hold("SCALE", "stays here"),
      move("C1", "P1", "SCALE"),
      move("C1", "SCALE", "P1", "14:05:00Z"),
    ])
    expect run() == flagged(printed)
  })
}

test "a held pallet that was emptied leaves nothing to flag" with scenarios {
  printed = """
    Trailer T1: 1 pallet, 2 cartons, 15 pieces
    At the dock: 0 pallets, 0 cartons, 0 pieces
    Held: pallet P2 stays at the dock with 0 cartons, 0 pieces (broken boards)

    Nothing is flagged.

    """
  with_tool(() => {
    write_two_pallets()
    write_record("SHIFT-1", [move("C2", "P2", "P1"), hold("P2", "broken boards")])
    expect run() == all_clear(printed)
  })
}

test "a held carton, even an empty one, keeps a run from exit code 0" with scenarios {
  (carton, pieces, invoiced) =
    each((bolts("C2", 5), 5, ", including 5 invoiced pieces"), (carton("C2"), 0, ""))
  printed = """
    Trailer T1: 1 pallet, 1 carton, 10 pieces
    At the dock: 1 pallet, 1 carton, {pieces} pieces
    Held: pallet P2 stays at the dock with 1 carton, {pieces} pieces{invoiced} (customs exam)

    ON HOLD: only held cartons stay at the dock, and nothing else needs attention

    """
  with_tool(() => {
    write_freight([pallet("P1", bolts("C1", 10)), pallet("P2", carton)], invoiced: 10 + pieces)
    write_record("SHIFT-1", [hold("P2")])
    expect run() == flagged(printed)
  })
}

test "a pallet can't be held twice, in one record or in two" with scenarios {
  (early, late, second) = each<(List<Text>, List<Text>, Str)>(
    ([hold("P2")], [hold("P2")], "SHIFT-2:2"),
    ([hold("P2"), hold("P7"), hold(" P2 ", "damaged")], [], "SHIFT-1:4"),
  )
  with_tool(() => {
    write_two_pallets()
    write_record("SHIFT-1", early)
    write_record("SHIFT-2", late)
    expect_refusal(
      run("notice invoice SHIFT-2 SHIFT-1 t1"),
      "{second}: a hold on pallet P2 already appears at SHIFT-1:2",
    )
  })
}

test "a trailer can't list a held pallet, even one with no cartons" with scenarios {
  id = each("P2", "P9")
  with_tool(() => {
    write_two_pallets()
    write_record("SHIFT-1", [hold("P7", "damaged"), hold(id)])
    write_trailer(1, ["P1", id])
    expect_refusal(run(), "SHIFT-1:3: pallet {id} is held, but trailer T1 lists it")
  })
}

test "a hold needs a reason" with scenarios {
  with_tool(() => {
    write_two_pallets()
    write_record("SHIFT-1", [hold("P7", "damaged"), "<hold pallet='P2'/>"])
    expect_refusal(run(), "SHIFT-1:3: <hold> needs the attribute reason")
  })
}

test "a pallet that's listed twice is reported before its hold" with scenarios {
  with_tool(() => {
    write_record("SHIFT-1", [hold("P1")])
    write_trailer(2, ["P2", "P1"])
    expect_refusal(run("notice SHIFT-1 t1 t2"), "t2:1: pallet P1 is already listed for trailer T1")
  })
}

test "if the right goods stay, those of a wrong origin that leave are a surplus" with scenarios {
  pallets = [
    pallet("P1", carton("C1", [goods(10, origin: "CN")])),
    pallet("P2", bolts("C2", 6)),
    pallet("P3", bolts("C3", 3)),
    pallet("P10", bolts("C4", 4)),
  ]
  printed = """
    Trailer T1: 1 pallet, 1 carton, 10 pieces
    At the dock: 3 pallets, 3 cartons, 13 pieces
    Held: pallet P10 stays at the dock with 1 carton, 4 pieces, including 1 invoiced piece (wet)
    Held: pallet P2 stays at the dock with 1 carton, 6 pieces, including 6 invoiced pieces (customs exam)

    SURPLUS: 10 pieces of BOLT from CN, beyond invoice INV-1 (trailer T1, carton C1)
    SURPLUS: 3 pieces of BOLT from MX, beyond invoice INV-1 (the dock, carton C4)
    LEFT AT THE DOCK: pallet P3 is on no trailer list, and holds 1 carton, 3 pieces

    """
  on_trailer = """
    PACKING LIST FOR TRAILER T1
    1 pallet, 1 carton, 10 pieces

    Invoice  Line  SKU   Origin  Pieces  Flag
    INV-1    -     BOLT  CN          10  SURPLUS

    Pallet  Carton  Notice  Invoice  SKU   Origin  Pieces
    P1      C1      ASN-1   INV-1    BOLT  CN          10

    """
  at_dock = """
    REMAINING AT THE DOCK
    3 pallets, 3 cartons, 13 pieces

    Invoice  Line  SKU   Origin  Pieces  Flag
    INV-1    1     BOLT  MX          10
    INV-1    -     BOLT  MX           3  SURPLUS

    Pallet  Carton  Notice  Invoice  SKU   Origin  Pieces
    P10     C4      ASN-1   INV-1    BOLT  MX           4
    P2      C2      ASN-1   INV-1    BOLT  MX           6
    P3      C3      ASN-1   INV-1    BOLT  MX           3

    """
  with_tool(() => {
    write_freight(pallets, invoiced: 10)
    write_record("SHIFT-1", [hold("P2"), hold("P10", "wet")])
    expect run() == flagged(printed)
    expect read_file("lists/trailer-T1.txt") == on_trailer
    expect read_file("lists/dock.txt") == at_dock
  })
}
