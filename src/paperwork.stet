// Gathers a run's documents, in an order that doesn't depend on how the files were named.
import ./dock { Move }
import ./documents { Document, InvoiceLine }
import ./freight { Carton }
import ./loading { Trailer }
import ./refusal { Refusal, Source }

// The moves are in the order that they were made. All else is in the order of the documents' ids,
// and then as each document has it.
pub data Paperwork {
  cartons: List<Carton> = [],
  lines: List<InvoiceLine> = [],
  moves: List<Move> = [],
  trailers: List<Trailer> = [],
}

pub fn Paperwork.gather(take documents: List<Document>) -> Paperwork {
  // Nothing on a document is dropped or repeated, and nothing is added.
  claim if succeeds {
    is_permutation(result.cartons, (old documents).flat_map(cartons_on))
  }

  claim if succeeds {
    is_permutation(result.lines, (old documents).flat_map(lines_on))
  }

  claim if succeeds {
    is_permutation(result.trailers, (old documents).flat_map(trailers_on))
  }

  claim if succeeds {
    is_permutation(result.moves, (old documents).flat_map(moves_on))
  }

  // No move comes before one that was made earlier.
  claim if succeeds {
    every at in 1..result.moves.size { result.moves[at - 1].at <= result.moves[at].at }
  }

  documents.sort_by(document => document.id[..])
  proof reordered(documents, old documents, cartons_on)
  proof reordered(documents, old documents, lines_on)
  proof reordered(documents, old documents, trailers_on)
  proof reordered(documents, old documents, moves_on)
  check_names(documents)

  var paperwork = Paperwork.joined(documents)
  paperwork.moves.sort_by(move => move.at)
  check_total(paperwork.cartons)
  paperwork
}

fn Paperwork.joined(take documents: List<Document>) -> Paperwork {
  claim result.cartons == (old documents).flat_map(cartons_on)
  claim result.lines == (old documents).flat_map(lines_on)
  claim result.trailers == (old documents).flat_map(trailers_on)
  claim result.moves == (old documents).flat_map(moves_on)

  var paperwork = Paperwork {}
  for document in take documents {
    match take document.contents {
      :notice(pallets) => for pallet in take pallets { paperwork.cartons.append(pallet.cartons) }
      :invoice(lines) => paperwork.lines.append(lines)
      :repacking(moves) => paperwork.moves.append(moves)
      :trailer(trailer) => paperwork.trailers.push(trailer)
    }
  }

  paperwork
}

// Reordering the documents only reorders what's on them.
proof fn reordered<T: Exact>(now: [Document], before: [Document], entries: fn(Document) -> [T]) {
  require is_permutation(now, before)
  claim is_permutation(now.flat_map(entries), before.flat_map(entries))

  on_now = now.flat_map(entries)
  on_before = before.flat_map(entries)
  prove every entry in on_now + on_before {
    on_now.count_of(entry) == on_before.count_of(entry)
  } by {
    counts_add_up(now, entries, entry)     // The count is a sum over the documents.
    counts_add_up(before, entries, entry)  // So was the count before.

    // A sum doesn't depend on their order.
    permutation_sum(now, before, document => entries(document).count_of(entry))
  }
}

proof fn counts_add_up<T: Exact>(documents: [Document], entries: fn(Document) -> [T], entry: T) {
  claim documents.flat_map(entries).count_of(entry)
    == documents.sum(document => entries(document).count_of(entry))
}

spec fn cartons_on(document: Document) -> [Carton] {
  if document.contents is :notice(pallets) {
    pallets.flat_map(pallet => pallet.cartons)
  } else {
    []
  }
}

spec fn lines_on(document: Document) -> [InvoiceLine] {
  if document.contents is :invoice(lines) { lines } else { [] }
}

spec fn trailers_on(document: Document) -> [Trailer] {
  if document.contents is :trailer(trailer) { [trailer] } else { [] }
}

spec fn moves_on(document: Document) -> [Move] {
  if document.contents is :repacking(moves) { moves } else { [] }
}

fn check_names(documents: [Document]) {
  var names = Names {}
  for document in documents {
    names.add(document.kind, document.id, document.source)
    match document.contents {
      :notice(pallets) => for pallet in pallets { names.add("pallet", pallet.id, pallet.source) }
      :invoice(lines) => {
        var numbers = Names {}
        for line in lines { numbers.add("line", line.number, line.source) }
      }
      :repacking(_) | :trailer(_) => {}
    }
  }
}

// Where each thing that may appear only once was seen.
type Names { seen: Map<Text, Source> = Map() }

fn Names.add(edit self, kind: Str, id: Str, source: Source) {
  name = "{kind} {id}"
  if @seen.get(name) is some(first) { fail refusal.repeated(name, first, source) }
  @seen[name] = source
}

// Every total that's printed later is a part of this one, so none of them can overflow.
fn check_total(cartons: [Carton]) {
  var total = 0
  for carton in cartons {
    for goods in carton.items {
      total = total.checked_add(goods.pieces)
        else fail Refusal { source: carton.source, message: "that's too many pieces to count" }
    }
  }
}
