// The lemmas that reconciliation.stet's claims need.
part of reconciliation

spec fn are_ends(cartons: [Carton], paperwork: Paperwork) -> Bool {
  opaque
  cartons.all_distinct(carton => carton.id)
    and cartons.size == paperwork.cartons.size
    and every at, carton in paperwork.cartons { is_end_of(cartons[at], carton, paperwork) }
}

// What loading claims of the cartons as they end up holds for them by their ids.
proof fn loads_are_sound(loads: [Load], cartons: [Carton], paperwork: Paperwork) {
  require are_ends(cartons, paperwork), loads.size == paperwork.trailers.size + 1
  require every carton: Carton {
    loads.sum(each => each.cartons.count_of(carton)) == cartons.count_of(carton)
  }

  require every load in loads {
    every carton in load.cartons { cartons.has(carton) }
  }

  require every at, trailer in paperwork.trailers {
    loads[at].cartons == cartons.filter(carton => trailer.pallets.has(carton.pallet))
  }

  claim has_each_carton_once(loads, paperwork) and has_cartons_as_they_end(loads, paperwork)
  claim every at, trailer in paperwork.trailers {
    every carton in paperwork.cartons {
      loads[at].cartons.any(loaded => loaded.id == carton.id)
        == trailer.pallets.has(last_pallet(carton, paperwork.moves))
    }
  }

  prove every at, carton in paperwork.cartons {
    loads.sum(load => load.cartons.count(loaded => loaded.id == carton.id)) == 1
  } by {
    prove cartons.count_of(cartons[at]) == 1
    prove every load in loads {
      load.cartons.count(loaded => loaded.id == carton.id) == load.cartons.count_of(cartons[at])
    }
  }
}

proof fn all_is_shipped(loads: [Load], cartons: [Carton]) {
  require every carton in cartons {
    loads.sum(load => load.cartons.count(loaded => loaded.id == carton.id)) == 1
  }

  require every article: Article {
    loads.sum(load => pieces_held(load.cartons, article)) == pieces_held(cartons, article)
  }

  claim if loads.all(load => load.place is :trailer(_) or load.cartons.is_empty()) {
    are_on_trailers(cartons, loads)
  }
}
