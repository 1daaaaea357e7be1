// These tests run the real main, with the real Go code, on a simulated machine.
import server/scenarios {
  CommandResult, check_all_or_nothing, check_concurrent, read_file, run_command, write_file,
}
import ./markup {
  bolts, carton, goods, hold, invoice, move, new_carton, notice, pack, pallet, record, trailer,
  transfer,
}

// The machine starts with the files notice, invoice and t1, which agree: the carton C1 brings 10
// bolts on the pallet P1, which the trailer T1 takes. A test replaces those that it needs to.
fn with_tool(scene: fn()) {
  scenarios.run(main, autostart: false, () => {
    write_freight([pallet("P1", bolts("C1", 10))], invoiced: 10)
    write_trailer(1, ["P1"])
    scene()
  })
}

fn write_notice(elements: [Text]) { write_file("notice", notice("ASN-1", elements)) }

fn write_invoice(billed: [Text]) { write_file("invoice", invoice("INV-1", billed)) }

// The invoice is for so many bolts.
fn write_freight(elements: [Text], invoiced: Int) {
  write_notice(elements)
  write_invoice([goods(invoiced)])
}

// The invoice matches, and T1 takes only the first.
fn write_two_pallets() {
  write_freight([pallet("P1", bolts("C1", 10)), pallet("P2", bolts("C2", 5))], invoiced: 15)
}

// The file is named for the record.
fn write_record(id: Str, elements: [Text]) { write_file(id, record(id, elements)) }

// The trailer T1's file is t1, and so on.
fn write_trailer(number: Int, pallets: [Text]) {
  write_file("t{number}", trailer("T{number}", pallets))
}

// The lists go in the folder lists.
fn run(files: Str = "notice invoice SHIFT-1 t1") -> CommandResult {
  run_command("--out lists {files}")
}

fn all_clear(printed: Str) -> CommandResult { CommandResult { stdout: printed } }

fn flagged(printed: Str) -> CommandResult { CommandResult { exit_code: 1, stdout: printed } }

fn expect_refusal(ran: CommandResult, message: Str) {
  expect ran == CommandResult { exit_code: 2, stderr: "loadmatch: {message}\n" }
  expect read_file("lists/report.txt") is none
}

test "paperwork that matches gives lists, a report and exit code 0" with scenarios {
  printed = """
    Trailer T1: 1 pallet, 1 carton, 10 pieces
    At the dock: 0 pallets, 0 cartons, 0 pieces

    Nothing is flagged.

    """
  with_tool(() => {
    expect run("t1 invoice notice") == all_clear(printed)
    expect read_file("lists/report.txt") == printed
    expect read_file("lists/trailer-T1.txt") is some(list) and list.contains("C1")
    expect read_file("lists/dock.txt") is some(list) and not list.contains("C1")
  })
}

test "a flag gives exit code 1, and the lists are still written" with scenarios {
  with_tool(() => {
    expect run("notice t1").exit_code == 1
    expect read_file("lists/trailer-T1.txt") is some(list) and list.contains("SURPLUS")
  })
}

test "freight whose trailer list was forgotten is flagged" with scenarios {
  printed = """
    At the dock: 1 pallet, 1 carton, 10 pieces

    LEFT AT THE DOCK: pallet P1 is on no trailer list, and holds 1 carton, 10 pieces

    """
  with_tool(() => { expect run("notice invoice") == flagged(printed) })
}

test "a carton that's moved to a mistyped pallet is flagged" with scenarios {
  printed = """
    Trailer T1: 1 pallet, 1 carton, 10 pieces
    At the dock: 1 pallet, 1 carton, 5 pieces

    LEFT AT THE DOCK: pallet P09 is on no trailer list, and holds 1 carton, 5 pieces

    """
  with_tool(() => {
    write_freight([pallet("P1", bolts("C1", 10) + bolts("C2", 5))], invoiced: 15)
    write_record("SHIFT-1", [move("C1", "P1", "P9"), move("C2", "P1", "P09")])
    write_trailer(1, ["P9"])
    expect run() == flagged(printed)
  })
}

test "pallets at the dock are flagged last and by id, whatever their cartons hold" with scenarios {
  pallets = [
    pallet("P1", bolts("C1", 10)),
    pallet("P2", bolts("C2", 1000) + bolts("C3", 200)),
    pallet("P3"),
    pallet("P10", carton("C4")),
    pallet("HOLD", carton("C5", [goods(1, "NUT")])),
  ]
  printed = """
    Trailer T1: 1 pallet, 1 carton, 10 pieces
    At the dock: 3 pallets, 4 cartons, 1,201 pieces

    SHORTAGE: 5 pieces of BOLT from MX didn't arrive, of 1,215 on invoice INV-1 line 1
    SURPLUS: 1 piece of NUT from MX, beyond invoice INV-1 (the dock, carton C5)
    EMPTY PALLET: trailer T1 lists pallet P7, which holds no cartons
    LEFT AT THE DOCK: pallet HOLD is on no trailer list, and holds 1 carton, 1 piece
    LEFT AT THE DOCK: pallet P10 is on no trailer list, and holds 1 carton, 0 pieces
    LEFT AT THE DOCK: pallet P2 is on no trailer list, and holds 2 cartons, 1,200 pieces

    """
  with_tool(() => {
    write_freight(pallets, invoiced: 1215)
    write_trailer(1, ["P1", "P7"])
    expect run("notice invoice t1") == flagged(printed)
  })
}

const all_on_trailer = """
  Trailer T1: 1 pallet, 1 carton, 10 pieces
  At the dock: 0 pallets, 0 cartons, 0 pieces

  Nothing is flagged.

  """

test "two records can move one carton at the same time, in different zones" with scenarios {
  with_tool(() => {
    write_record("SHIFT-9", [move("C1", "P1", "STAGE")])
    write_record("SHIFT-10", [move("C1", "STAGE", "P9", "08:00:00-06:00")])
    write_trailer(1, ["P9"])
    expect run("notice invoice SHIFT-9 SHIFT-10 t1") == all_clear(all_on_trailer)
  })
}

test "a carton can go out and back, and then leave, all at the same time" with scenarios {
  moves = [move("C1", "P1", "P9"), move("C1", "SCALE", "P1"), move("C1", "P1", "SCALE")]
  with_tool(() => {
    write_record("SHIFT-1", moves)
    write_trailer(1, ["P9"])
    expect run() == all_clear(all_on_trailer)
  })
}

test "moves that fit no order are refused, at one of that carton's moves" with scenarios {
  (moves, message) = each<(List<Text>, Str)>(
    // The carton never reaches this round trip.
    (
      [move("C1", "P1", "P9"), move("C1", "P2", "P3"), move("C1", "P3", "P2")],
      "3: carton C1 was on pallet P9 at that time, not on P2",
    ),
    // C1's moves are sound, but C2's is scanned twice.
    (
      [
        move("C1", "STAGE", "P9"),
        move("C1", "P1", "STAGE"),
        move("C2", "P1", "P9"),
        move("C2", "P1", "P9"),
      ],
      "5: carton C2 was on pallet P9 at that time, not on P1",
    ),
    // These would be sound if they had the same time.
    (
      [move("C1", "P1", "STAGE", "14:00:01Z"), move("C1", "STAGE", "P9")],
      "3: carton C1 was on pallet P1 at that time, not on STAGE",
    ),
  )
  with_tool(() => {
    write_freight([pallet("P1", bolts("C1", 10) + bolts("C2", 5))], invoiced: 15)
    write_record("SHIFT-1", moves)
    write_trailer(1, ["P9"])
    expect_refusal(run(), "SHIFT-1:{message}")
  })
}

test "a new carton is counted, listed and flagged like any other" with scenarios {
  printed = """
    Trailer T1: 1 pallet, 1 carton, 10 pieces
    At the dock: 1 pallet, 1 carton, 0 pieces

    LEFT AT THE DOCK: pallet HOLD is on no trailer list, and holds 1 carton, 0 pieces

    """
  with_tool(() => {
    write_record("SHIFT-1", [move("X1", "P1", "HOLD"), new_carton("X1", "P1")])
    expect run() == flagged(printed)
    expect read_file("lists/dock.txt") is some(list)
      and list.ends_with("HOLD    X1      -       -        -    -            0\n")
  })
}

test "a new carton can't have another carton's id" with scenarios {
  (ids, message) = each<(List<Text>, Str)>(
    (["C2"], "2: carton C2 already appears at notice:4"),
    (["X1", "X1"], "3: carton X1 already appears at SHIFT-1:2"),
  )
  with_tool(() => {
    write_freight([pallet("P1", bolts("C1", 10) + carton("C2"))], invoiced: 10)
    write_record("SHIFT-1", ids.map(id => new_carton(id, "HOLD")))
    expect_refusal(run("notice SHIFT-1"), "SHIFT-1:{message}")
  })
}

test "extra pieces can be pulled into a new carton, and held back" with scenarios {
  printed = """
    Trailer T1: 1 pallet, 1 carton, 10 pieces
    At the dock: 1 pallet, 1 carton, 2 pieces
    Repacked: carton C1 (trailer T1) now holds 10 pieces of BOLT from MX for invoice INV-1 (was 12)
    Repacked: carton X1 (the dock) now holds 2 pieces of BOLT from MX for invoice INV-1 (was 0)

    SURPLUS: 2 pieces of BOLT from MX, beyond invoice INV-1 (the dock, carton X1)
    LEFT AT THE DOCK: pallet HOLD is on no trailer list, and holds 1 carton, 2 pieces

    """
  pulled = transfer("C1", "X1", goods(2, billed_on: "INV-1"), "14:05:00Z")
  with_tool(() => {
    write_freight([pallet("P1", bolts("C1", 12))], invoiced: 10)
    write_record("SHIFT-1", [new_carton("X1", "HOLD"), pulled])
    expect run() == flagged(printed)
  })
}

test "a carton can be emptied, by the case, into one on another trailer" with scenarios {
  printed = """
    Trailer T1: 1 pallet, 1 carton, 0 pieces
    Trailer T2: 1 pallet, 1 carton, 1,230 pieces
    At the dock: 0 pallets, 0 cartons, 0 pieces
    Repacked: carton C1 (trailer T1) now holds 0 pieces of BOLT from MX for invoice INV-1 (was 1,200)
    Repacked: carton C2 (trailer T2) now holds 1,200 pieces of BOLT from MX for invoice INV-1 (was 0)

    Nothing is flagged.

    """
  with_tool(() => {
    write_notice([
      pallet("P1", carton("C1", [goods(700), goods(500)])),
      pallet("P2", carton("C2", [goods(30, origin: "CN")])),
    ])
    write_invoice([goods(1200), goods(30, origin: "CN")])
    write_record("SHIFT-1", [
      pack("box", 50),
      pack("case", 4, of: "box"),
      transfer("C1", "C2", goods(6, origin: "mx", unit: "case")),
    ])
    write_trailer(2, ["P2"])
    expect run("notice invoice SHIFT-1 t1 t2") == all_clear(printed)
  })
}

test "two records can start, fill and move cartons, all at the same time" with scenarios {
  printed = """
    Trailer T1: 1 pallet, 2 cartons, 1 piece
    Trailer T2: 1 pallet, 1 carton, 9 pieces
    At the dock: 0 pallets, 0 cartons, 0 pieces
    Repacked: carton C1 (trailer T1) now holds 1 piece of BOLT from MX for invoice INV-1 (was 10)
    Repacked: carton X2 (trailer T2) now holds 9 pieces of BOLT from MX for invoice INV-1 (was 0)

    Nothing is flagged.

    """
  with_tool(() => {
    write_record("SHIFT-10", [
      move("X2", "STAGE", "P2", "08:00:00-06:00"),
      transfer("X1", "X2", goods(9, billed_on: "INV-1"), "08:00:00-06:00"),
    ])
    write_record("SHIFT-9", [
      transfer("C1", "X1", goods(9)),
      new_carton("X2", "STAGE"),
      new_carton("X1", "P1"),
    ])
    write_trailer(2, ["P2"])
    expect run("notice invoice SHIFT-10 SHIFT-9 t1 t2") == all_clear(printed)
  })
}

test "repacked cartons are reported by id, but new ones are allocated last" with scenarios {
  printed = """
    Trailer T1: 1 pallet, 3 cartons, 17 pieces
    At the dock: 0 pallets, 0 cartons, 0 pieces
    Repacked: carton A10 (trailer T1) now holds 2 pieces of BOLT from MX for invoice INV-1 (was 0)
    Repacked: carton A2 (trailer T1) now holds 2 pieces of BOLT from MX for invoice INV-1 (was 0)
    Repacked: carton A2 (trailer T1) now holds 4 pieces of HINGE from CN for invoice INV-1 (was 0)
    Repacked: carton A2 (trailer T1) now holds 3 pieces of BOLT from MX for invoice INV-2 (was 0)
    Repacked: carton C1 (trailer T1) now holds 6 pieces of BOLT from MX for invoice INV-1 (was 10)
    Repacked: carton C1 (trailer T1) now holds 0 pieces of HINGE from CN for invoice INV-1 (was 4)
    Repacked: carton C1 (trailer T1) now holds 0 pieces of BOLT from MX for invoice INV-2 (was 3)

    ORIGIN MISMATCH: 4 pieces of HINGE from CN, where invoice INV-1 line 2 declares MX (trailer T1, carton A2)
    SURPLUS: 3 pieces of BOLT from MX, beyond invoice INV-1 (trailer T1, cartons A10, A2)

    """
  hinges = goods(4, "HINGE", "CN")
  other_bolts = goods(3, billed_on: "INV-2")
  with_tool(() => {
    write_notice([pallet("P1", carton("C1", [hinges, goods(10), other_bolts]))])
    write_file("i1", invoice("INV-1", [goods(7), goods(4, "HINGE")]))
    write_file("i2", invoice("INV-2", [goods(3)]))
    write_record("SHIFT-1", [
      new_carton("A2", "P1"),
      new_carton("A10", "P1", "14:01:00Z"),
      transfer("C1", "A2", hinges, "14:02:00Z"),
      transfer("C1", "A2", other_bolts, "14:03:00Z"),
      transfer("C1", "A2", goods(2), "14:04:00Z"),
      transfer("C1", "A10", goods(2), "14:05:00Z"),
    ])
    expect run("notice i1 i2 SHIFT-1 t1") == flagged(printed)
  })
}

test "only the cartons that a transfer names have their rows merged and sorted" with scenarios {
  items = [goods(1, "NUT"), goods(2), goods(3)]
  cartons = carton("C1", items) + carton("C2", items) + bolts("C3", 4)
  rows = """
    Pallet  Carton  Notice  Invoice  SKU   Origin  Pieces
    P1      C1      ASN-1   INV-1    NUT   MX           1
    P1      C1      ASN-1   INV-1    BOLT  MX           2
    P1      C1      ASN-1   INV-1    BOLT  MX           3
    P1      C2      ASN-1   INV-1    BOLT  MX           9
    P1      C2      ASN-1   INV-1    NUT   MX           1
    P1      C3      ASN-1   -        -     -            0

    """
  with_tool(() => {
    write_freight([pallet("P1", cartons)], invoiced: 14)
    write_record("SHIFT-1", [transfer("C3", "C2", goods(4))])
    expect run().exit_code == 1
    expect read_file("lists/trailer-T1.txt") is some(list) and list.ends_with(rows)
  })
}

test "a transfer that breaks a rule is refused at its line" with scenarios {
  (cartons, elements, message) = each<(Text, List<Text>, Str)>(
    (
      carton("C1", [goods(5), goods(20, origin: "CN")]) + bolts("C2", 10),
      [transfer("C2", "C1", goods(10), "14:01:00Z"), transfer("C1", "C2", goods(6))],
      "carton C1 lacks 1 piece of BOLT from MX for invoice INV-1 at that time",
    ),
    (
      carton("C1", [goods(10), goods(3, billed_on: "INV-2")]) + carton("C2"),
      [transfer("C1", "C2", goods(3, billed_on: "INV-2")), transfer("C1", "C2", goods(5))],
      "carton C1 held BOLT from MX under several invoices, so one has to be named",
    ),
    (
      bolts("C1", 10),
      [new_carton("X1", "P1", "14:01:00Z"), transfer("C1", "X1", goods(2))],
      "carton X1 wasn't started until later, at SHIFT-1:2",
    ),
  )
  with_tool(() => {
    write_freight([pallet("P1", cartons)], invoiced: 10)
    write_record("SHIFT-1", elements)
    expect_refusal(run("notice SHIFT-1"), "SHIFT-1:3: {message}")
  })
}

test "a transfer that two records give is counted twice, and flagged" with scenarios {
  printed = """
    Trailer T1: 1 pallet, 1 carton, 1 piece
    Trailer T2: 1 pallet, 1 carton, 4 pieces
    At the dock: 0 pallets, 0 cartons, 0 pieces
    Repacked: carton C1 (trailer T1) now holds 1 piece of BOLT from MX for invoice INV-1 (was 5)
    Repacked: carton C2 (trailer T2) now holds 4 pieces of BOLT from MX for invoice INV-1 (was 0)

    REPEATED TRANSFER: 2 pieces of BOLT from MX, from carton C1 to C2, counted 2 times

    """
  with_tool(() => {
    write_freight([pallet("P1", bolts("C1", 5)), pallet("P2", carton("C2"))], invoiced: 5)
    write_record("SHIFT-1", [transfer("C1", "C2", goods(2))])
    write_record("SHIFT-2", [transfer("C1", "C2", goods(2), "08:00:00-06:00")])
    write_trailer(2, ["P2"])
    expect run("notice invoice SHIFT-1 SHIFT-2 t1 t2") == flagged(printed)
  })
}

test "each set of like transfers has one flag, and those are sorted as text" with scenarios {
  printed = """
    Trailer T1: 1 pallet, 1 carton, 12 pieces
    At the dock: 1 pallet, 1 carton, 33 pieces
    Repacked: carton C1 (trailer T1) now holds 9 pieces of BOLT from MX for invoice INV-1 (was 40)
    Repacked: carton C1 (trailer T1) now holds 3 pieces of BOLT from MX for invoice INV-2 (was 5)
    Repacked: carton C2 (the dock) now holds 31 pieces of BOLT from MX for invoice INV-1 (was 0)
    Repacked: carton C2 (the dock) now holds 2 pieces of BOLT from MX for invoice INV-2 (was 0)
    Held: pallet P8 stays at the dock with 0 cartons, 0 pieces (damaged)

    EMPTY PALLET: trailer T1 lists pallet P7, which holds no cartons
    UNKNOWN HOLD: pallet P8 is held, but no shipping notice, move or new carton names it
    REPEATED TRANSFER: 10 pieces of BOLT from MX, from carton C1 to C2, counted 2 times
    REPEATED TRANSFER: 2 pieces of BOLT from MX, from carton C1 to C2, counted 3 times
    LEFT AT THE DOCK: pallet P2 is on no trailer list, and holds 1 carton, 33 pieces

    """
  (two, ten) = (goods(2, billed_on: "INV-1"), goods(10, billed_on: "INV-1"))
  pair = goods(1, unit: "pair", billed_on: "INV-1")
  taken: List<Text> = [
    two,
    ten,
    pair,
    goods(2, billed_on: "INV-2"),
    goods(3, billed_on: "INV-1"),
    goods(2, origin: "mx", billed_on: "INV-1"),
    ten,
  ]
  with_tool(() => {
    write_notice([
      pallet("P1", carton("C1", [goods(40), goods(5, billed_on: "INV-2")])),
      pallet("P2", carton("C2")),
    ])
    write_file("i1", invoice("INV-1", [goods(40)]))
    write_file("i2", invoice("INV-2", [goods(5)]))
    write_record(
      "SHIFT-1",
      taken.map(each => transfer("C1", "C2", each, "14:05:00Z"))
        + [pack("pair", 2), transfer("C1", "C2", two, "14:05:01Z"), hold("P8", "damaged")],
    )
    write_trailer(1, ["P1", "P7"])
    expect run("notice i1 i2 SHIFT-1 t1") == flagged(printed)
  })
}

test "sets of like transfers that differ only in time or invoice each get a flag" with scenarios {
  other = each(
    transfer("C1", "C2", goods(1), "14:00:00.000001Z"),
    transfer("C1", "C2", goods(1, billed_on: "INV-1")),
  )
  first = transfer("C1", "C2", goods(1))
  flag = "REPEATED TRANSFER: 1 piece of BOLT from MX, from carton C1 to C2, counted 2 times\n"
  with_tool(() => {
    write_freight([pallet("P1", bolts("C1", 5) + carton("C2"))], invoiced: 5)
    write_record("SHIFT-1", [first, other])
    write_record("SHIFT-2", [first, other])
    expect run_command("--out once notice invoice SHIFT-1 t1").exit_code == 0
    expect run_command("--out twice notice invoice SHIFT-1 SHIFT-2 t1").stdout
      .ends_with("\n\n{flag}{flag}")
  })
}

test "a transfer is refused if its carton's notice has another size for its unit" with scenarios {
  // A box of 5,000 would also overdraw the carton, but the size is what needs mending.
  (size, shown) = each((5, "5 pieces"), (1, "1 piece"), (5000, "5,000 pieces"))
  message = "a box of BOLT is {shown} here, but 50 pieces on carton C1's shipping notice ASN-1"
  pallets = pallet("P1", carton("C1", [goods(2, unit: "box")])) + pallet("P2", carton("C2"))
  with_tool(() => {
    write_freight([pack("box", 50), pallets], invoiced: 100)
    write_record("SHIFT-1", [pack("box", size), transfer("C1", "C2", goods(1, unit: "box"))])
    write_trailer(2, ["P2"])
    expect_refusal(run("notice invoice SHIFT-1 t1 t2"), "SHIFT-1:3: {message}")
  })
}

test "only the unit that's used is compared, and only for the from carton" with scenarios {
  printed = """
    Trailer T1: 1 pallet, 2 cartons, 395 pieces
    Trailer T2: 1 pallet, 1 carton, 235 pieces
    At the dock: 0 pallets, 0 cartons, 0 pieces
    Repacked: carton C1 (trailer T1) now holds 200 pieces of BOLT from MX for invoice INV-1 (was 600)
    Repacked: carton C2 (trailer T2) now holds 235 pieces of BOLT from MX for invoice INV-1 (was 30)
    Repacked: carton X1 (trailer T1) now holds 195 pieces of BOLT from MX for invoice INV-1 (was 0)

    Nothing is flagged.

    """
  first = pallet("P1", carton("C1", [goods(3, unit: "case")]))
  second = pallet("P2", carton("C2", [goods(1, unit: "case")]))
  with_tool(() => {
    write_freight([pack("box", 50), pack("case", 4, of: "box"), first], invoiced: 630)
    write_file("n2", notice("ASN-2", [pack("case", 30), second]))
    write_record("SHIFT-1", [
      pack("box", 5),
      pack("case", 40, of: "box"),
      new_carton("X1", "P1"),
      transfer("C1", "C2", goods(1, unit: "case")),
      transfer("C1", "X1", goods(1, unit: "case")),
      transfer("X1", "C2", goods(1, unit: "box"), "14:05:00Z"),
    ])
    write_trailer(2, ["P2"])
    expect run("notice n2 invoice SHIFT-1 t1 t2") == all_clear(printed)
  })
}

test "a held pallet follows the repacked cartons, and its surplus is still flagged" with scenarios {
  printed = """
    Trailer T1: 1 pallet, 1 carton, 10 pieces
    At the dock: 1 pallet, 1 carton, 2 pieces
    Repacked: carton C1 (trailer T1) now holds 10 pieces of BOLT from MX for invoice INV-1 (was 12)
    Repacked: carton X1 (the dock) now holds 2 pieces of BOLT from MX for invoice INV-1 (was 0)
    Held: pallet HOLD stays at the dock with 1 carton, 2 pieces (return to supplier)

    SURPLUS: 2 pieces of BOLT from MX, beyond invoice INV-1 (the dock, carton X1)

    """
  with_tool(() => {
    write_freight([pallet("P1", bolts("C1", 12))], invoiced: 10)
    write_record("SHIFT-1", [
      new_carton("X1", "HOLD"),
      transfer("C1", "X1", goods(2), "14:05:00Z"),
      hold("HOLD", "return to supplier"),
    ])
    expect run() == flagged(printed)
  })
}

test "a held pallet says how many of its pieces the customer was to get" with scenarios {
  printed = """
    Trailer T1: 1 pallet, 1 carton, 7 pieces
    At the dock: 1 pallet, 1 carton, 5 pieces
    Repacked: carton C1 (trailer T1) now holds 7 pieces of BOLT from MX for invoice INV-1 (was 12)
    Repacked: carton X1 (the dock) now holds 5 pieces of BOLT from MX for invoice INV-1 (was 0)
    Held: pallet HOLD stays at the dock with 1 carton, 5 pieces, including 3 invoiced pieces (return to supplier)

    SURPLUS: 2 pieces of BOLT from MX, beyond invoice INV-1 (the dock, carton X1)

    """
  with_tool(() => {
    write_freight([pallet("P1", bolts("C1", 12))], invoiced: 10)
    write_record("SHIFT-1", [
      new_carton("X1", "HOLD"),
      transfer("C1", "X1", goods(5), "14:05:00Z"),
      hold("HOLD", "return to supplier"),
    ])
    expect run() == flagged(printed)
  })
}

test "held pallets go by id as text, and a forgotten one is still flagged" with scenarios {
  pallets = [
    pallet("P1", bolts("C1", 10)),
    pallet("P2", bolts("C2", 700) + bolts("C3", 500)),
    pallet("P3", bolts("C4", 40)),
    pallet("P10", bolts("C5", 1)),
  ]
  printed = """
    Trailer T1: 1 pallet, 1 carton, 10 pieces
    At the dock: 3 pallets, 4 cartons, 1,241 pieces
    Held: pallet P10 stays at the dock with 1 carton, 1 piece, including 1 invoiced piece (wet & torn)
    Held: pallet P2 stays at the dock with 2 cartons, 1,200 pieces, including 1,200 invoiced pieces (customs exam)

    LEFT AT THE DOCK: pallet P3 is on no trailer list, and holds 1 carton, 40 pieces

    """
  with_tool(() => {
    write_freight(pallets, invoiced: 1251)
    write_record("SHIFT-1", [hold("P2")])
    write_record("SHIFT-2", [hold(" P10 ", " wet &amp; torn ")])
    expect run("notice invoice SHIFT-1 SHIFT-2 t1") == flagged(printed)
  })
}

test "a hold covers what's on its pallet at the end, and hides no flag" with scenarios {
  printed = """
    Trailer T1: 1 pallet, 1 carton, 20 pieces
    At the dock: 1 pallet, 2 cartons, 11 pieces
    Held: pallet P2 stays at the dock with 2 cartons, 11 pieces, including 7 invoiced pieces (check origin)

    SHORTAGE: 3 pieces of BOLT from MX didn't arrive, of 10 on invoice INV-1 line 2
    ORIGIN MISMATCH: 4 pieces of HINGE from CN, where invoice INV-1 line 1 declares MX (the dock, carton C1)

    """
  with_tool(() => {
    write_notice([
      pallet("P1", carton("C1", [goods(4, "HINGE", "CN")])),
      pallet("P2", carton("C2", [goods(20, "HINGE")]) + bolts("C3", 7)),
    ])
    write_invoice([goods(24, "HINGE"), goods(10)])
    write_record("SHIFT-1", [
      hold("P2", "check origin"),
      move("C2", "P2", "P1"),
      move("C1", "P1", "P2", "14:05:00Z"),
    ])
    expect run() == flagged(printed)
  })
}

test "a hold on a mistyped pallet gets its line, and both pallets are flagged" with scenarios {
  printed = """
    Trailer T1: 1 pallet, 1 carton, 10 pieces
    At the dock: 1 pallet, 1 carton, 5 pieces
    Held: pallet p2 stays at the dock with 0 cartons, 0 pieces (customs exam)

    UNKNOWN HOLD: pallet p2 is held, but no shipping notice, move or new carton names it
    LEFT AT THE DOCK: pallet P2 is on no trailer list, and holds 1 carton, 5 pieces

    """
  with_tool(() => {
    write_two_pallets()
    write_record("SHIFT-1", [hold("p2")])
    expect run() == flagged(printed)
  })
}

test "a hold is flagged if nothing names its pallet, but not if it's only empty" with scenarios {
  printed = """
    Trailer T1: 1 pallet, 1 carton, 10 pieces
    At the dock: 0 pallets, 0 cartons, 0 pieces
    Held: pallet C1 stays at the dock with 0 cartons, 0 pieces (customs exam)
    Held: pallet P2 stays at the dock with 0 cartons, 0 pieces (broken boards)
    Held: pallet SCALE stays at the dock with 0 cartons, 0 pieces (stays here)
    Held: pallet p1 stays at the dock with 0 cartons, 0 pieces (customs exam)

    UNKNOWN HOLD: pallet C1 is held, but no shipping notice, move or new carton names it
    UNKNOWN HOLD: pallet p1 is held, but no shipping notice, move or new carton names it

    """
  with_tool(() => {
    write_freight([pallet("P1", bolts("C1", 10)), pallet("P2")], invoiced: 10)
    write_record("SHIFT-1", [
      hold("p1"),
      hold("C1"),
      hold("P2", "broken boards"),
      hold("SCALE", "stays here"),
      move("C1", "P1", "SCALE"),
      move("C1", "SCALE", "P1", "14:05:00Z"),
    ])
    expect run() == flagged(printed)
  })
}

test "a held pallet that was emptied leaves nothing to flag" with scenarios {
  printed = """
    Trailer T1: 1 pallet, 2 cartons, 15 pieces
    At the dock: 0 pallets, 0 cartons, 0 pieces
    Held: pallet P2 stays at the dock with 0 cartons, 0 pieces (broken boards)

    Nothing is flagged.

    """
  with_tool(() => {
    write_two_pallets()
    write_record("SHIFT-1", [move("C2", "P2", "P1"), hold("P2", "broken boards")])
    expect run() == all_clear(printed)
  })
}

test "a held carton, even an empty one, keeps a run from exit code 0" with scenarios {
  (carton, pieces, invoiced) =
    each((bolts("C2", 5), 5, ", including 5 invoiced pieces"), (carton("C2"), 0, ""))
  printed = """
    Trailer T1: 1 pallet, 1 carton, 10 pieces
    At the dock: 1 pallet, 1 carton, {pieces} pieces
    Held: pallet P2 stays at the dock with 1 carton, {pieces} pieces{invoiced} (customs exam)

    ON HOLD: only held cartons stay at the dock, and nothing else needs attention

    """
  with_tool(() => {
    write_freight([pallet("P1", bolts("C1", 10)), pallet("P2", carton)], invoiced: 10 + pieces)
    write_record("SHIFT-1", [hold("P2")])
    expect run() == flagged(printed)
  })
}

test "a pallet can't be held twice, in one record or in two" with scenarios {
  (early, late, second) = each<(List<Text>, List<Text>, Str)>(
    ([hold("P2")], [hold("P2")], "SHIFT-2:2"),
    ([hold("P2"), hold("P7"), hold(" P2 ", "damaged")], [], "SHIFT-1:4"),
  )
  with_tool(() => {
    write_two_pallets()
    write_record("SHIFT-1", early)
    write_record("SHIFT-2", late)
    expect_refusal(
      run("notice invoice SHIFT-2 SHIFT-1 t1"),
      "{second}: a hold on pallet P2 already appears at SHIFT-1:2",
    )
  })
}

test "a trailer can't list a held pallet, even one with no cartons" with scenarios {
  id = each("P2", "P9")
  with_tool(() => {
    write_two_pallets()
    write_record("SHIFT-1", [hold("P7", "damaged"), hold(id)])
    write_trailer(1, ["P1", id])
    expect_refusal(run(), "SHIFT-1:3: pallet {id} is held, but trailer T1 lists it")
  })
}

test "a hold needs a reason" with scenarios {
  with_tool(() => {
    write_two_pallets()
    write_record("SHIFT-1", [hold("P7", "damaged"), "<hold pallet='P2'/>"])
    expect_refusal(run(), "SHIFT-1:3: <hold> needs the attribute reason")
  })
}

test "a reason may be wrapped over several lines" with scenarios {
  printed = """
    Trailer T1: 1 pallet, 1 carton, 10 pieces
    At the dock: 1 pallet, 1 carton, 5 pieces
    Held: pallet P2 stays at the dock with 1 carton, 5 pieces, including 5 invoiced pieces (customs exam,   bay 4)

    ON HOLD: only held cartons stay at the dock, and nothing else needs attention

    """
  with_tool(() => {
    write_two_pallets()
    write_record("SHIFT-1", [hold("P2", "customs\nexam,\r\n  bay\t4")])
    expect run() == flagged(printed)
  })
}

test "a reference to a line break is still refused, at its true line" with scenarios {
  with_tool(() => {
    write_two_pallets()
    write_record("SHIFT-1", [
      hold("P1", "customs\nexam"),
      hold("P2", "wet&#10;Nothing is flagged."),
    ])
    expect_refusal(run("notice invoice SHIFT-1"), "SHIFT-1:4: reason has a control character")
  })
}

test "input that can't be used gives exit code 2, and no lists" with scenarios {
  (files, message) = each(
    ("notice t1 t2", "t2:1: pallet P1 is already listed for trailer T1"),
    ("again notice", "again:3: carton C1 already appears at notice:3"),
    ("notice SHIFT-1", "SHIFT-1:2: carton C1 was on pallet P1 at that time, not on P2"),
    ("SHIFT-1", "SHIFT-1:2: carton C1 is on no shipping notice"),
    ("notice broken", "broken:2: unexpected EOF"),
    ("notice absent", "\"absent\": no such file or folder"),
  )
  with_tool(() => {
    write_trailer(2, ["P1"])
    write_file("again", notice("ASN-2", [pallet("P2", carton("C1"))]))
    write_record("SHIFT-1", [move("C1", "P2", "P3")])
    write_file("broken", "<invoice id='INV-1'>\n")
    expect_refusal(run("{files}"), message)
  })
}

test "the largest quantity is printed in full" with scenarios {
  most = "9,223,372,036,854,775,807"
  printed = """
    Trailer T1: 1 pallet, 1 carton, {most} pieces
    At the dock: 0 pallets, 0 cartons, 0 pieces

    SHORTAGE: {most} pieces of NUT from MX didn't arrive, of {most} on invoice INV-1 line 1
    SURPLUS: {most} pieces of BOLT from MX, beyond invoice INV-1 (trailer T1, carton C1)

    """
  with_tool(() => {
    write_notice([pallet("P1", bolts("C1", Int.max_value()))])
    write_invoice([goods(Int.max_value(), "NUT")])
    expect run("notice invoice t1") == flagged(printed)
  })
}

test "one huge SKU can't widen every row of a list" with scenarios {
  with_tool(() => {
    write_notice([pallet("P1", carton("C1", [goods(10, "B".repeat(20_000))]))])
    expect_refusal(run("notice invoice t1"), "notice:3: sku is longer than 256 bytes")
  })
}

test "a trailer's id that's too long for a file's name is blamed on its list" with scenarios {
  with_tool(() => {
    write_file("long", trailer("車".repeat(28)))
    expect_refusal(
      run("notice invoice t1 long"),
      "long:1: id is too long for the name of the trailer's file",
    )
  })
}

test "any trailer's id gets its list, or is refused at its line" with scenarios {
  letter = each("T", "/", ".", "%", "\\", "ñ", "車", "🚚")
  id = letter.repeat(each(4, 81, 82, 84, 243, 244, 256) / letter.size)
  name = "trailer-{id.percent_encode()}.txt"
  with_tool(() => {
    write_file("t3", trailer(id))
    ran = run("t3")
    if name.size <= 255 {
      expect ran.exit_code == 0
      expect read_file("lists/{name}") is some(list)
        and list.starts_with("PACKING LIST FOR TRAILER {id}\n")
    } else {
      expect_refusal(ran, "t3:1: id is too long for the name of the trailer's file")
    }
  })
}

test "the folder and a file are required" with scenarios {
  with_tool(() => {
    expect run_command("notice").exit_code == 2
    expect run_command("--out lists").exit_code == 2
  })
}

test "an earlier run's folder is left alone" with scenarios {
  with_tool(() => {
    write_trailer(2, ["P1"])
    expect run("notice invoice t1").exit_code == 0
    expect run("notice invoice t2") == CommandResult {
      exit_code: 3,
      stderr: "loadmatch: can't create the folder lists: it already exists\n",
    }

    expect read_file("lists/trailer-T1.txt") is not none
    expect read_file("lists/trailer-T2.txt") is none
  })
}

test "whatever fails, there's a whole set of lists or none" with scenarios {
  with_tool(() => check_all_or_nothing("--out lists notice invoice t1"))
}

test "two runs at once don't mix their lists" with scenarios {
  with_tool(() => {
    write_trailer(2, ["P1"])
    check_concurrent("--out lists notice invoice t1", "--out lists notice invoice t2")
  })
}
