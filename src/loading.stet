// Which trailer each carton leaves on.
import ./freight { Article, Carton, pieces_held, pieces_in }
import ./refusal { Refusal, Source }

pub data Trailer { id: Text, pallets: List<Text>, source: Source }

pub type Place = trailer(Text) | dock

Place is Shown {
  fn text(self) -> Text {
    match self {
      :trailer(id) => "trailer {id}"
      :dock => "the dock"
    }
  }
}

pub data Load { place: Place, cartons: List<Carton> }

// Returns a load for each trailer, and then one for what remains at the dock.
pub fn load(cartons: [Carton], trailers: [Trailer]) -> List<Load> {
  claim succeeds == list_pallets_once(trailers)

  // **Every carton ends up on exactly one trailer, or remains at the dock.**
  claim if succeeds {
    every carton: Carton {
      result.sum(each => each.cartons.count_of(carton)) == cartons.count_of(carton)
    }
  }

  claim if succeeds {
    result.sum(each => pieces_in(each.cartons)) == pieces_in(cartons)
  }

  claim if succeeds {
    every article: Article {
      result.sum(each => pieces_held(each.cartons, article)) == pieces_held(cartons, article)
    }
  }

  // A trailer takes just the cartons on the pallets that it lists.
  claim if succeeds {
    result.size == trailers.size + 1 and result[trailers.size].place == :dock
  }

  claim if succeeds {
    every at, trailer in trailers {
      result[at].place == :trailer(trailer.id)
        and result[at].cartons == cartons.filter(carton => trailer.pallets.has(carton.pallet))
    }
  }

  claim if succeeds {
    result[trailers.size].cartons
      == cartons.filter(carton => not trailers.any(trailer => trailer.pallets.has(carton.pallet)))
  }

  claim if succeeds {
    every each in result {
      every carton in each.cartons { cartons.has(carton) }
    }
  }

  trailer_of = trailers_by_pallet(trailers)
  var loads = trailers.map(trailer => Load { place: :trailer(trailer.id), cartons: [] })
  loads.push(Load { place: :dock, cartons: [] })
  for done, carton in cartons {
    invariant every at, trailer in trailers {
      loads[at].cartons == cartons[..done].filter(each => trailer.pallets.has(each.pallet))
    }

    invariant loads[trailers.size].cartons == cartons[..done].filter(
      each => not trailers.any(trailer => trailer.pallets.has(each.pallet))
    )

    loads[trailer_of.get(carton.pallet) else trailers.size].cartons.push(carton)
  }

  loads
}

// Returns the cartons that remain at the dock, from the loads that `load` gave.
pub fn at_dock(loads: [Load]) -> [Carton] {
  proved require loads.size > 0 and loads[loads.size - 1].place == :dock
  claim any each in loads { each.place == :dock and result == each.cartons }

  loads[loads.size - 1].cartons
}

// Whether no pallet is on one trailer's list twice, or on the lists of two.
pub spec fn list_pallets_once(trailers: [Trailer]) -> Bool {
  every at, trailer in trailers {
    trailer.pallets.all_distinct(pallet => pallet) and every earlier in 0..at {
      every pallet in trailer.pallets { not trailers[earlier].pallets.has(pallet) }
    }
  }
}

// Returns the position of the trailer that lists each pallet.
fn trailers_by_pallet(trailers: [Trailer]) -> Map<Text, Size> {
  claim succeeds == list_pallets_once(trailers)
  claim if succeeds {
    every pallet, at in result { at < trailers.size and trailers[at].pallets.has(pallet) }
  }

  claim if succeeds {
    every at, trailer in trailers { trailer.pallets.all(pallet => result.get(pallet) == at) }
  }

  var trailer_of = Map<Text, Size>()
  for at, trailer in trailers {
    invariant list_pallets_once(trailers[..at])
    invariant every earlier in 0..at {
      every pallet in trailers[earlier].pallets { trailer_of.get(pallet) == earlier }
    }

    for done, pallet in trailer.pallets {
      invariant trailer.pallets[..done].all_distinct(each => each)
      invariant every each in trailer.pallets[..done] { trailer_of.get(each) == at }
      invariant every earlier in 0..at {
        every each in trailers[earlier].pallets { trailer_of.get(each) == earlier }
      }

      invariant every seen, first in trailer_of {
        (first < at and trailers[first].pallets.has(seen))
          or (first == at and trailer.pallets[..done].has(seen))
      }

      if trailer_of.get(pallet) is some(first) {
        message = "pallet {pallet} is already listed for trailer {trailers[first].id}"
        fail Refusal { source: trailer.source, message }
      }

      trailer_of[pallet] = at
    }
  }

  trailer_of
}

// A pallet that a trailer lists, but that never arrived or was emptied at the dock.
pub data EmptyPallet { trailer: Text, pallet: Text }

pub spec fn EmptyPallet.is_listed_by(self, trailers: [Trailer]) -> Bool {
  any trailer in trailers { trailer.id == @trailer and trailer.pallets.has(@pallet) }
}

pub fn empty_pallets(cartons: [Carton], trailers: [Trailer]) -> List<EmptyPallet> {
  claim every empty: EmptyPallet {
    result.has(empty)
      == (empty.is_listed_by(trailers) and cartons.all(carton => carton.pallet != empty.pallet))
  }

  in_use = Set.of(cartons.map(carton => carton.pallet))
  trailers.flat_map(trailer => {
    empty = trailer.pallets.filter(pallet => not in_use.has(pallet))
    empty.map(pallet => EmptyPallet { trailer: trailer.id, pallet })
  })
}
