import ./freight { Goods, Pieces }
import ./samples { bolts, carton, minute, new_carton, on_line }

fn send(pieces: Pieces, from: Str, to: Str, at: Int = 5, invoice: Text? = "I1") -> Transfer {
  Transfer {
    at: minute(at),
    from,
    to,
    invoice,
    sku: "BOLT",
    origin: "MX",
    pieces,
    unit: "piece",
    unit_size: 1,
    source: on_line(1),
  }
}

// A holds 10 bolts for I1, B holds 3 for I2, C is empty, and X is started at minute 5. Returns the
// items that the named cartons end with, or a refusal with its transfer's number.
fn outcome(take transfers: List<Transfer>) -> Text {
  cartons = [
    carton("A", "P1", [bolts(4), bolts(6)]),
    carton("B", "P2", [Goods { ..bolts(3), invoice: "I2" }]),
    carton("C", "P2"),
    new_carton("X", "P3", minute(5)),
  ]
  for at, edit transfer in transfers { transfer.source.line = at + 1 }
  tallies = settle(Map.of(cartons, each => (each.id, each)), transfers) catch e {
    return "{e.source.line}: {e.message}"
  }

  rows = tallies.keys().sorted().flat_map(id => {
    tallies[id].items().map(goods => "{id} {goods.invoice} {goods.pieces}")
  })

  rows.join(", ")
}

test "pieces keep their article" {
  expect outcome([send(2, "A", "B")]) == "A I1 8, B I1 2, B I2 3"
}

test "transfers go by time, and not as they're written" {
  expect outcome([send(2, "C", "X", at: 6), send(10, "A", "C")]) == "C I1 8, X I1 2"
  expect outcome([send(10, "A", "C", at: 6), send(2, "C", "X")])
    == "2: carton C lacks 2 pieces of BOLT from MX for invoice I1 at that time"
}

test "pieces can pass through a carton within an instant" {
  expect outcome([send(10, "C", "X"), send(10, "A", "C")]) == "X I1 10"
}

test "a circle cancels out, however large, and though no carton in it holds the pieces" {
  there = send(Int.max_value(), "B", "C")
  back = send(Int.max_value(), "C", "B")
  expect outcome([there, there, there, back, back, back]) == "B I2 3"
}

test "a refusal names a transfer that takes the article, and all that's lacking" {
  expect outcome([send(3, "B", "C", invoice: "I2"), send(2, "A", "B"), send(3, "B", "C")])
    == "3: carton B lacks 1 piece of BOLT from MX for invoice I1 at that time"

  // This is 2^64, which would wrap to 0.
  most = send(Int.max_value(), "C", "A")
  expect outcome([most, most, send(2, "C", "A")])
    .starts_with("1: carton C lacks 18,446,744,073,709,551,616 pieces of BOLT")
}

test "an invoice that's left out is the one that was held just before the instant" {
  unnamed = send(1, "A", "C", invoice: none)
  expect outcome([send(3, "B", "A", invoice: "I2"), unnamed]) == "A I1 9, A I2 3, C I1 1"
  expect outcome([send(3, "B", "A", at: 4, invoice: none), unnamed])
    == "2: carton A held BOLT from MX under several invoices, so one has to be named"
  expect outcome([send(10, "A", "C", at: 4), send(10, "C", "A"), unnamed])
    == "3: carton A held no BOLT from MX just before that time"
}

test "a transfer is between two different cartons that exist by then" {
  expect outcome([send(1, "A", "A")]) == "1: carton A can't transfer pieces to itself"
  for transfer in [send(1, "A", "Z"), send(1, "Z", "A")] {
    expect outcome([transfer]) == "1: carton Z is on no shipping notice"
  }

  for transfer in [send(1, "A", "X", at: 4), send(1, "X", "A", at: 4)] {
    expect outcome([send(1, "A", "X"), transfer])
      == "2: carton X wasn't started until later, at test.xml:1"
  }
}
