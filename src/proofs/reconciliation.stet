// The lemmas that reconciliation.stet's claims need.
part of reconciliation

// If no two loads share a place, what's in a load's place is just what's in that load.
proof fn loads_are_apart(loads: [Load]) {
  require loads.all_distinct(load => load.place)
  claim every load in loads {
    every article: Article {
      pieces_loaded(loads, load.place, article) == pieces_held(load.cartons, article)
    }
  }

  prove every at, load in loads {
    every article: Article {
      pieces_loaded(loads, load.place, article) == pieces_held(load.cartons, article)
    }
  } by {
    sum_differs_at(
      loads,
      at,
      each => if each.place == load.place { pieces_held(each.cartons, article) } else { 0 },
      _ => 0,
    )
  }
}
