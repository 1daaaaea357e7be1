// Gathers a run's documents, in an order that doesn't depend on how the files were named.
import ./dock { Move }
import ./documents { Document, InvoiceLine }
import ./freight { Carton }
import ./loading { Trailer }
import ./refusal { Refusal, Source }

// The moves are in the order that they were made. All else is in the order of the documents' ids,
// and then as each document has it.
pub data Paperwork {
  cartons: List<Carton> = [],
  lines: List<InvoiceLine> = [],
  moves: List<Move> = [],
  trailers: List<Trailer> = [],
}

pub fn Paperwork.gather(take documents: List<Document>) -> Paperwork {
  documents.sort_by(document => document.id[..])

  var paperwork = Paperwork {}, names = Names {}
  for document in take documents {
    names.add(document.kind, document.id, document.source)
    match take document.contents {
      :notice(pallets) => for pallet in take pallets {
        names.add("pallet", pallet.id, pallet.source)
        paperwork.cartons.append(pallet.cartons)
      }
      :invoice(lines) => {
        var numbers = Names {}
        for line in lines { numbers.add("line", line.number, line.source) }
        paperwork.lines.append(lines)
      }
      :repacking(moves) => paperwork.moves.append(moves)
      :trailer(trailer) => paperwork.trailers.push(trailer)
    }
  }

  paperwork.moves.sort_by(move => move.at)
  check_total(paperwork.cartons)
  paperwork
}

// Where each thing that may appear only once was seen.
type Names { seen: Map<Text, Source> = Map() }

fn Names.add(edit self, kind: Str, id: Str, source: Source) {
  name = "{kind} {id}"
  if @seen.get(name) is some(first) { fail refusal.repeated(name, first, source) }
  @seen[name] = source
}

// Every total that's printed later is a part of this one, so none of them can overflow.
fn check_total(cartons: [Carton]) {
  var total = 0
  for carton in cartons {
    for goods in carton.items {
      total = total.checked_add(goods.pieces)
        else fail Refusal { source: carton.source, message: "that's too many pieces to count" }
    }
  }
}
