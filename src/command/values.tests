// Values that are odd, or at their limits.
import server/scenarios { CommandResult, read_file, write_file }
import ../markup { bolts, carton, goods, hold, move, notice, pallet, trailer }
import ./tool {
  all_clear, expect_refusal, flagged, run, with_tool, write_invoice, write_notice, write_record,
  write_two_pallets,
}

test "a reason may be wrapped over several lines" with scenarios {
  printed = """
    Trailer T1: 1 pallet, 1 carton, 10 pieces
    At the dock: 1 pallet, 1 carton, 5 pieces
    Held: pallet P2 stays at the dock with 1 carton, 5 pieces, including 5 invoiced pieces (customs exam,   bay 4)

    ON HOLD: only held cartons stay at the dock, and nothing else needs attention

    """
  with_tool(() => {
    write_two_pallets()
    write_record("SHIFT-1", [hold("P2", "customs\nexam,\r\n  bay\t4")])
    expect run() == flagged(printed)
  })
}

test "a reference to a line break is still refused, at its true line" with scenarios {
  with_tool(() => {
    write_two_pallets()
    write_record("SHIFT-1", [
      hold("P1", "customs\nexam"),
      hold("P2", "wet&#10;Nothing is flagged."),
    ])
    expect_refusal(run("notice invoice SHIFT-1"), "SHIFT-1:4: reason has a control character")
  })
}

test "the largest quantity is printed in full" with scenarios {
  most = "9,223,372,036,854,775,807"
  printed = """
    Trailer T1: 1 pallet, 1 carton, {most} pieces
    At the dock: 0 pallets, 0 cartons, 0 pieces

    SHORTAGE: {most} pieces of NUT from MX didn't arrive, of {most} on invoice INV-1 line 1
    SURPLUS: {most} pieces of BOLT from MX, beyond invoice INV-1 (trailer T1, carton C1)

    """
  with_tool(() => {
    write_notice([pallet("P1", bolts("C1", Int.max_value()))])
    write_invoice([goods(Int.max_value(), "NUT")])
    expect run("notice invoice t1") == flagged(printed)
  })
}

test "one huge SKU can't widen every row of a list" with scenarios {
  with_tool(() => {
    write_notice([pallet("P1", carton("C1", [goods(10, "B".repeat(20_000))]))])
    expect_refusal(run("notice invoice t1"), "notice:3: sku is longer than 256 bytes")
  })
}

test "a trailer's id that's too long for a file's name is blamed on its list" with scenarios {
  with_tool(() => {
    write_file("long", trailer("車".repeat(28)))
    expect_refusal(
      run("notice invoice t1 long"),
      "long:1: id is too long for the name of the trailer's file",
    )
  })
}

test "any trailer's id gets its list, or is refused at its line" with scenarios {
  letter = each("T", "/", ".", "%", "\\", "ñ", "車", "🚚")
  id = letter.repeat(each(4, 81, 82, 84, 243, 244, 256) / letter.size)
  name = "trailer-{id.percent_encode()}.txt"
  with_tool(() => {
    write_file("t3", trailer(id))
    ran = run("t3")
    if name.size <= 255 {
      expect ran.exit_code == 0
      expect read_file("lists/{name}") is some(list)
        and list.starts_with("PACKING LIST FOR TRAILER {id}\n")
    } else {
      expect_refusal(ran, "t3:1: id is too long for the name of the trailer's file")
    }
  })
}

test "a time needs its seconds" with scenarios {
  with_tool(() => {
    write_record("SHIFT-1", [move("C1", "P1", "P2", "08:10:00Z"), move("C1", "P2", "P3", "08:11Z")])
    expect_refusal(
      run("notice SHIFT-1"),
      `SHIFT-1:3: at has to be a time like 2027-01-07T08:30:00-06:00, not "2027-01-07T08:11Z"`,
    )
  })
}

test "XML 1.1 is refused" with scenarios {
  with_tool(() => {
    write_file(
      "notice",
      "<?xml version='1.1'?>\n{notice("ASN-1", [pallet("P1", bolts("C1", 10))])}",
    )
    expect_refusal(
      run("notice invoice t1"),
      `notice:1: xml: unsupported version "1.1"; only version 1.0 is supported`,
    )
  })
}

test "a notice with namespaces and references gives lists that a rerun leaves alone"
    with scenarios {
  written = """
    <?xml version="1.0" encoding="UTF-8"?>
    <n:shipping-notice xmlns:n="urn:example:asn" xmlns:xsi="http://www.w3.org/2001/XMLSchema-instance"
      xsi:schemaLocation="urn:example:asn asn.xsd" id="ASN-1" invoice="INV-1">
    <n:pallet id="Pe&#241;a"><n:carton id="C1"><n:item {goods(10, origin: "mx")}/></n:carton></n:pallet>
    </n:shipping-notice>

    """
  printed = """
    Trailer T/1: 1 pallet, 1 carton, 10 pieces
    At the dock: 0 pallets, 0 cartons, 0 pieces

    Nothing is flagged.

    """
  on_trailer = """
    PACKING LIST FOR TRAILER T/1
    1 pallet, 1 carton, 10 pieces

    Invoice  Line  SKU   Origin  Pieces  Flag
    INV-1    1     BOLT  MX          10

    Pallet  Carton  Notice  Invoice  SKU   Origin  Pieces
    Peña    C1      ASN-1   INV-1    BOLT  MX          10

    """
  at_dock = """
    REMAINING AT THE DOCK
    0 pallets, 0 cartons, 0 pieces

    Invoice  Line  SKU  Origin  Pieces  Flag

    Pallet  Carton  Notice  Invoice  SKU  Origin  Pieces

    """
  with_tool(() => {
    write_file("notice", written.replace("\n", "\r\n"))
    write_file("t1", trailer("T/1", ["Peña"]))
    expect run("notice invoice t1") == all_clear(printed)
    expect run("notice invoice") == CommandResult {
      exit_code: 3,
      stderr: "loadmatch: can't create the folder lists: it already exists\n",
    }

    expect read_file("lists/report.txt") == printed
    expect read_file("lists/trailer-T%2F1.txt") == on_trailer
    expect read_file("lists/dock.txt") == at_dock
  })
}
