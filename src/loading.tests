import ./samples { carton, on_line }

fn trailer(id: Str, pallets: [Text]) -> Trailer { Trailer { id, pallets, source: on_line(1) } }

fn received() -> List<Carton> { [carton("C1", "P1"), carton("C2", "P2"), carton("C3", "P1")] }

fn loaded(trailers: [Trailer]) -> List<Text> {
  load(received(), trailers).map(each => {
    "{each.place}: {each.cartons.map(loaded_carton => loaded_carton.id).join(" ")}"
  })
}

test "cartons leave with their pallets, and the rest remain" {
  expect loaded([trailer("T1", ["P1"]), trailer("T2", [])])
    == ["trailer T1: C1 C3", "trailer T2: ", "the dock: C2"]
}

test "with no trailers, everything remains at the dock" {
  expect loaded([]) == ["the dock: C1 C2 C3"]
}

test "a pallet can be listed only once" {
  message = "pallet P1 is already listed for trailer T1"
  expect loaded([trailer("T1", ["P1"]), trailer("T2", ["P2", "P1"])]) fails Refusal {
    source: on_line(1),
    message,
  }

  expect loaded([trailer("T1", ["P1", "P1"])]) fails Refusal { source: on_line(1), message }
}

test "a listed pallet that holds no cartons is found" {
  expect empty_pallets(received(), [trailer("T1", ["P1", "P7"]), trailer("T2", ["P2"])])
    == [EmptyPallet { trailer: "T1", pallet: "P7" }]
}
