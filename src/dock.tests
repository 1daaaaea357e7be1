import ./samples { bolts, carton, minute, new_carton, on_line }

fn move(carton_id: Str, from: Str, to: Str) -> Move {
  Move { at: Moment.epoch(), carton: carton_id, from, to, source: on_line(7) }
}

fn moved(moves: [Move]) -> List<Carton> {
  var dock = Dock.receive([carton("C1", "P1", [bolts(5)]), carton("C2", "P1")])
  dock.apply_moves(moves)
  dock.cartons.values()
}

test "a carton is followed from pallet to pallet, with its goods" {
  expect moved([move("C1", "P1", "P2"), move("C1", "P2", "P3")])
    == [carton("C1", "P3", [bolts(5)]), carton("C2", "P1")]
}

test "a carton can be moved back" {
  expect moved([move("C1", "P1", "P2"), move("C1", "P2", "P1")]) == moved([])
}

test "a carton can't be received twice" {
  expect Dock.receive([carton("C1", "P1"), carton("C1", "P2")]) fails Refusal {
    message: "carton C1 already appears at test.xml:1",
    ..,
  }
}

test "a move has to name a carton that arrived, and the pallet that it's on" {
  expect moved([move("C9", "P1", "P2")]) fails Refusal {
    message: "carton C9 is on no shipping notice",
    ..,
  }

  expect moved([move("C1", "P1", "P2"), move("C1", "P1", "P3")]) fails Refusal {
    message: "carton C1 was on pallet P2 at that time, not on P1",
    ..,
  }
}

test "a new carton can be moved from the instant that it's started, and no earlier" {
  var dock = Dock.receive([new_carton("X1", "P1", minute(5))])
  expect dock.apply_moves([Move { ..move("X1", "P1", "P2"), at: minute(5) - 1us }]) fails Refusal {
    source: on_line(7),
    message: "carton X1 wasn't started until later, at test.xml:1",
  }

  dock.apply_moves([Move { ..move("X1", "P1", "P2"), at: minute(5) }])
  expect dock.carton_list() == [new_carton("X1", "P2", minute(5))]
}
