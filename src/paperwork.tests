import ./documents

// The documents' files are named 0.xml, 1.xml and so on.
fn gathered(texts: [Text]) -> Paperwork {
  Paperwork.gather(List.filled_by(texts.size, at => documents.read("{at}.xml", texts[at])))
}

fn why_refused(texts: [Text]) -> Text {
  _ = gathered(texts) catch e { return "{e.source}: {e.message}" }
  "accepted"
}

fn notice(id: Str, pallet: Str, pieces: Int = 1) -> Text {
  item = "<item sku='A' quantity='{pieces}' unit='piece' origin='MX'/>"
  "<shipping-notice id='{id}' invoice='I1'><pallet id='{pallet}'><carton id='{id}-C'>{item}"
    + "</carton></pallet></shipping-notice>"
}

fn move(carton: Str, time: Str) -> Text {
  "<move at='2027-01-07T{time}' carton='{carton}' from='P1' to='P2'/>"
}

test "documents are taken in the order of their ids" {
  expect gathered([notice("N2", "P1"), notice("N1", "P2")]).cartons.map(carton => carton.id)
    == ["N1-C", "N2-C"]
}

test "new cartons follow the received ones, by id, whatever their records are called" {
  started = ["A2", "A10", "A1"].map(id => {
    "<new-carton at='2027-01-07T08:00:00Z' id='{id}' pallet='P1'/>"
  })

  first = "<repacking id='A'>{started[0]}{started[1]}</repacking>"
  last = "<repacking id='Z'>{started[2]}</repacking>"
  received = [notice("N1", "P1").replace("N1-C", "Z"), notice("N2", "P2")]
  expect gathered(received + [first, last]).cartons.map(carton => carton.id)
    == ["Z", "N2-C", "A1", "A10", "A2"]
}

test "moves go by time across time zones, and ties by record and then as written" {
  first = "<repacking id='R1'>{move("E", "08:00:00-06:00")}{move("B", "10:00:00Z")}</repacking>"
  ties = move("D", "10:00:00Z") + move("C", "10:00:00Z")
  second = "<repacking id='R2'>{ties}{move("A", "09:00:00Z")}</repacking>"
  expect gathered([second, first]).moves.map(each => each.carton) == ["A", "B", "D", "C", "E"]
}

test "a microsecond orders two moves, and less is a tie" {
  moves = move("C", "10:00:00.000001Z") + move("A", "10:00:00.0000002Z") + move("B", "10:00:00Z")
  expect gathered(["<repacking id='R1'>{moves}</repacking>"]).moves.map(each => each.carton)
    == ["A", "B", "C"]
}

test "a document can't be given twice" {
  (kind, text) = each(
    ("shipping-notice", "<shipping-notice id='X' invoice='I1'/>"),
    ("invoice", "<invoice id='X'/>"),
    ("repacking", "<repacking id='X'/>"),
    ("trailer", "<trailer id='X'/>"),
  )
  expect why_refused([text, text]) == "1.xml:1: {kind} X already appears at 0.xml:1"
}

test "documents of different kinds may share an id" {
  expect why_refused(["<invoice id='X'/>", "<trailer id='X'/>", notice("X", "X")]) == "accepted"
}

test "two notices can't both bring a pallet" {
  expect why_refused([notice("N1", "P1"), notice("N2", "P1")])
    == "1.xml:1: pallet P1 already appears at 0.xml:1"
}

test "a line's number is unique within its invoice" {
  line = "\n<line number='1' sku='A' quantity='1' unit='piece' origin='MX'/>"
  expect why_refused(["<invoice id='I1'>{line}{line}</invoice>"])
    == "0.xml:3: line 1 already appears at 0.xml:2"
  expect why_refused(["<invoice id='I1'>{line}</invoice>", "<invoice id='I2'>{line}</invoice>"])
    == "accepted"
}

test "the total of all pieces has to fit" {
  most = Int.max_value()
  expect why_refused([notice("N1", "P1", most - 1), notice("N2", "P2", 1)]) == "accepted"
  expect why_refused([notice("N1", "P1", most), notice("N2", "P2", 1)])
    == "1.xml:1: that's too many pieces to count"
}
