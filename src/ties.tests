import ./samples { carton, on_line }

// "AB" is a move from the pallet A to the pallet B.
fn move(carton_id: Str, hop: Str, minute: Int = 0) -> Move {
  at = Moment.epoch() + 1m * minute
  Move { at, carton: carton_id, from: hop[..1], to: hop[1..], source: on_line(1) }
}

fn hops(moves: [Move]) -> Text { moves.map(each => each.from + each.to).join(" ") }

// C1 starts on the pallet A.
fn from_a(written: Str) -> Text {
  hops(untangled([carton("C1", "A")], written.words().map(hop => move("C1", hop))))
}

test from_a {
  ""               => ""
  "CD AB BC"       => "AB BC CD"
  "AB AA"          => "AA AB"
  "AB AB BA"       => "AB BA AB"
  "AB BA AZ"       => "AB BA AZ"
  "AZ AB BA"       => "AB BA AZ"
  "AB BC CB BA AZ" => "AB BC CB BA AZ"
}

test "moves that the carton can't reach come last, to be refused" {
  expect from_a("CD DC AB") == "AB CD DC"
  expect from_a("BC CB") == "BC CB"
}

test "a round trip starts where the carton's earlier moves left it" {
  moves = [move("C1", "AB"), move("C1", "AB", 1), move("C1", "BA", 1)]
  expect hops(untangled([carton("C1", "A")], moves)) == "AB BA AB"
}

test "one carton's moves aren't chained to another's" {
  moves = [move("C1", "BC"), move("C2", "BA"), move("C1", "AB"), move("C2", "CB")]
  expect untangled([carton("C1", "A"), carton("C2", "C")], moves)
    == [move("C1", "AB"), move("C1", "BC"), move("C2", "CB"), move("C2", "BA")]
}
