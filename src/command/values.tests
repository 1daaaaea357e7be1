// Values that are odd, or at their limits.
import server/scenarios { read_file, write_file }
import ../markup { bolts, carton, goods, hold, pallet, trailer }
import ./tool {
  expect_refusal, flagged, run, with_tool, write_invoice, write_notice, write_record,
  write_two_pallets,
}

test "a reason may be wrapped over several lines" with scenarios {
  printed = """
    Trailer T1: 1 pallet, 1 carton, 10 pieces
    At the dock: 1 pallet, 1 carton, 5 pieces
    Held: pallet P2 stays at the dock with 1 carton, 5 pieces, including 5 invoiced pieces (customs exam,   bay 4)

    ON HOLD: only held cartons stay at the dock, and nothing else needs attention

    """
  with_tool(() => {
    write_two_pallets()
    write_record("SHIFT-1", [hold("P2", "customs\nexam,\r\n  bay\t4")])
    expect run() == flagged(printed)
  })
}

test "a reference to a line break is still refused, at its true line" with scenarios {
  with_tool(() => {
    write_two_pallets()
    write_record("SHIFT-1", [
      hold("P1", "customs\nexam"),
      hold("P2", "wet&#10;Nothing is flagged."),
    ])
    expect_refusal(run("notice invoice SHIFT-1"), "SHIFT-1:4: reason has a control character")
  })
}

test "the largest quantity is printed in full" with scenarios {
  most = "9,223,372,036,854,775,807"
  printed = """
    Trailer T1: 1 pallet, 1 carton, {most} pieces
    At the dock: 0 pallets, 0 cartons, 0 pieces

    SHORTAGE: {most} pieces of NUT from MX didn't arrive, of {most} on invoice INV-1 line 1
    SURPLUS: {most} pieces of BOLT from MX, beyond invoice INV-1 (trailer T1, carton C1)

    """
  with_tool(() => {
    write_notice([pallet("P1", bolts("C1", Int.max_value()))])
    write_invoice([goods(Int.max_value(), "NUT")])
    expect run("notice invoice t1") == flagged(printed)
  })
}

test "one huge SKU can't widen every row of a list" with scenarios {
  with_tool(() => {
    write_notice([pallet("P1", carton("C1", [goods(10, "B".repeat(20_000))]))])
    expect_refusal(run("notice invoice t1"), "notice:3: sku is longer than 256 bytes")
  })
}

test "a trailer's id that's too long for a file's name is blamed on its list" with scenarios {
  with_tool(() => {
    write_file("long", trailer("車".repeat(28)))
    expect_refusal(
      run("notice invoice t1 long"),
      "long:1: id is too long for the name of the trailer's file",
    )
  })
}

test "any trailer's id gets its list, or is refused at its line" with scenarios {
  letter = each("T", "/", ".", "%", "\\", "ñ", "車", "🚚")
  id = letter.repeat(each(4, 81, 82, 84, 243, 244, 256) / letter.size)
  name = "trailer-{id.percent_encode()}.txt"
  with_tool(() => {
    write_file("t3", trailer(id))
    ran = run("t3")
    if name.size <= 255 {
      expect ran.exit_code == 0
      expect read_file("lists/{name}") is some(list)
        and list.starts_with("PACKING LIST FOR TRAILER {id}\n")
    } else {
      expect_refusal(ran, "t3:1: id is too long for the name of the trailer's file")
    }
  })
}
