import ./documents
import ./markup { bolts, move, new_carton, notice, pallet, record }

// The documents' files are named 0.xml, 1.xml and so on.
fn gathered(texts: [Text]) -> Paperwork {
  Paperwork.gather(List.filled_by(texts.size, at => documents.read("{at}.xml", texts[at])))
}

fn why_refused(texts: [Text]) -> Text {
  _ = gathered(texts) catch e { return "{e.source}: {e.message}" }
  "accepted"
}

// A notice with one pallet, which has one carton.
fn arrival(id: Str, on_pallet: Str, in_carton: Str, pieces: Int = 1) -> Text {
  notice(id, [pallet(on_pallet, bolts(in_carton, pieces))])
}

// Takes each move's carton and time.
fn moves_in(id: Str, moves: [(Str, Str)]) -> Text {
  record(id, moves.map(((carton, time)) => move(carton, "P1", "P2", time)))
}

test "documents are taken in the order of their ids" {
  notices = [arrival("N2", "P1", "C1"), arrival("N1", "P2", "C2")]
  expect gathered(notices).cartons.map(carton => carton.id) == ["C2", "C1"]
}

test "new cartons follow the received ones, by id, whatever their records are called" {
  first = record("A", [new_carton("A2", "P1"), new_carton("A10", "P1")])
  last = record("Z", [new_carton("A1", "P1")])
  received = [arrival("N1", "P1", "Z"), arrival("N2", "P2", "C2")]
  expect gathered(received + [first, last]).cartons.map(carton => carton.id)
    == ["Z", "C2", "A1", "A10", "A2"]
}

test "moves go by time across time zones, and ties by record and then as written" {
  first = moves_in("R1", [("E", "08:00:00-06:00"), ("B", "10:00:00Z")])
  second = moves_in("R2", [("D", "10:00:00Z"), ("C", "10:00:00Z"), ("A", "09:00:00Z")])
  expect gathered([second, first]).moves.map(each => each.carton) == ["A", "B", "D", "C", "E"]
}

test "a microsecond orders two moves, and less is a tie" {
  moves =
    moves_in("R1", [("C", "10:00:00.000001Z"), ("A", "10:00:00.0000002Z"), ("B", "10:00:00Z")])
  expect gathered([moves]).moves.map(each => each.carton) == ["A", "B", "C"]
}

test "a document can't be given twice" {
  (kind, text) = each(
    ("shipping-notice", "<shipping-notice id='X' invoice='I1'/>"),
    ("invoice", "<invoice id='X'/>"),
    ("repacking", "<repacking id='X'/>"),
    ("trailer", "<trailer id='X'/>"),
  )
  expect why_refused([text, text]) == "1.xml:1: {kind} X already appears at 0.xml:1"
}

test "documents of different kinds may share an id" {
  expect why_refused(["<invoice id='X'/>", "<trailer id='X'/>", arrival("X", "X", "X")])
    == "accepted"
}

test "two notices can't both bring a pallet" {
  expect why_refused([arrival("N1", "P1", "C1"), arrival("N2", "P1", "C2")])
    == "1.xml:2: pallet P1 already appears at 0.xml:2"
}

test "a line's number is unique within its invoice" {
  line = "\n<line number='1' sku='A' quantity='1' unit='piece' origin='MX'/>"
  expect why_refused(["<invoice id='I1'>{line}{line}</invoice>"])
    == "0.xml:3: line 1 already appears at 0.xml:2"
  expect why_refused(["<invoice id='I1'>{line}</invoice>", "<invoice id='I2'>{line}</invoice>"])
    == "accepted"
}

test "the total of all pieces has to fit" {
  most = Int.max_value()
  expect why_refused([arrival("N1", "P1", "C1", most - 1), arrival("N2", "P2", "C2", 1)])
    == "accepted"
  expect why_refused([arrival("N1", "P1", "C1", most), arrival("N2", "P2", "C2", 1)])
    == "1.xml:3: that's too many pieces to count"
}
