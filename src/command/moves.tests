// Cartons that move between pallets, and pallets that are left at the dock.
import server/scenarios
import ../markup { bolts, carton, goods, move, pallet }
import ./tool {
  all_clear, expect_refusal, flagged, run, with_tool, write_freight, write_record, write_trailer,
}

test "freight whose trailer list was forgotten is flagged" with scenarios {
  printed = """
    At the dock: 1 pallet, 1 carton, 10 pieces

    LEFT AT THE DOCK: pallet P1 is on no trailer list, and holds 1 carton, 10 pieces

    """
  with_tool(() => { expect run("notice invoice") == flagged(printed) })
}

test "a carton that's moved to a mistyped pallet is flagged" with scenarios {
  printed = """
    Trailer T1: 1 pallet, 1 carton, 10 pieces
    At the dock: 1 pallet, 1 carton, 5 pieces

    LEFT AT THE DOCK: pallet P09 is on no trailer list, and holds 1 carton, 5 pieces

    """
  with_tool(() => {
    write_freight([pallet("P1", bolts("C1", 10) + bolts("C2", 5))], invoiced: 15)
    write_record("SHIFT-1", [move("C1", "P1", "P9"), move("C2", "P1", "P09")])
    write_trailer(1, ["P9"])
    expect run() == flagged(printed)
  })
}

test "pallets at the dock are flagged last and by id, whatever their cartons hold" with scenarios {
  pallets = [
    pallet("P1", bolts("C1", 10)),
    pallet("P2", bolts("C2", 1000) + bolts("C3", 200)),
    pallet("P3"),
    pallet("P10", carton("C4")),
    pallet("HOLD", carton("C5", [goods(1, "NUT")])),
  ]
  printed = """
    Trailer T1: 1 pallet, 1 carton, 10 pieces
    At the dock: 3 pallets, 4 cartons, 1,201 pieces

    SHORTAGE: 5 pieces of BOLT from MX didn't arrive, of 1,215 on invoice INV-1 line 1
    SURPLUS: 1 piece of NUT from MX, beyond invoice INV-1 (the dock, carton C5)
    EMPTY PALLET: trailer T1 lists pallet P7, which holds no cartons
    LEFT AT THE DOCK: pallet HOLD is on no trailer list, and holds 1 carton, 1 piece
    LEFT AT THE DOCK: pallet P10 is on no trailer list, and holds 1 carton, 0 pieces
    LEFT AT THE DOCK: pallet P2 is on no trailer list, and holds 2 cartons, 1,200 pieces

    """
  with_tool(() => {
    write_freight(pallets, invoiced: 1215)
    write_trailer(1, ["P1", "P7"])
    expect run("notice invoice t1") == flagged(printed)
  })
}

const all_on_trailer = """
  Trailer T1: 1 pallet, 1 carton, 10 pieces
  At the dock: 0 pallets, 0 cartons, 0 pieces

  Nothing is flagged.

  """

test "two records can move one carton at the same time, in different zones" with scenarios {
  with_tool(() => {
    write_record("SHIFT-9", [move("C1", "P1", "STAGE")])
    write_record("SHIFT-10", [move("C1", "STAGE", "P9", "08:00:00-06:00")])
    write_trailer(1, ["P9"])
    expect run("notice invoice SHIFT-9 SHIFT-10 t1") == all_clear(all_on_trailer)
  })
}

test "a carton can go out and back, and then leave, all at the same time" with scenarios {
  moves = [move("C1", "P1", "P9"), move("C1", "SCALE", "P1"), move("C1", "P1", "SCALE")]
  with_tool(() => {
    write_record("SHIFT-1", moves)
    write_trailer(1, ["P9"])
    expect run() == all_clear(all_on_trailer)
  })
}

test "moves that fit no order are refused, at one of that carton's moves" with scenarios {
  (moves, message) = each<(List<Text>, Str)>(
    // The carton never reaches this round trip.
    (
      [move("C1", "P1", "P9"), move("C1", "P2", "P3"), move("C1", "P3", "P2")],
      "3: carton C1 was on pallet P9 at that time, not on P2",
    ),
    // C1's moves are sound, but C2's is scanned twice.
    (
      [
        move("C1", "STAGE", "P9"),
        move("C1", "P1", "STAGE"),
        move("C2", "P1", "P9"),
        move("C2", "P1", "P9"),
      ],
      "5: carton C2 was on pallet P9 at that time, not on P1",
    ),
    // These would be sound if they had the same time.
    (
      [move("C1", "P1", "STAGE", "14:00:01Z"), move("C1", "STAGE", "P9")],
      "3: carton C1 was on pallet P1 at that time, not on STAGE",
    ),
  )
  with_tool(() => {
    write_freight([pallet("P1", bolts("C1", 10) + bolts("C2", 5))], invoiced: 15)
    write_record("SHIFT-1", moves)
    write_trailer(1, ["P9"])
    expect_refusal(run(), "SHIFT-1:{message}")
  })
}
