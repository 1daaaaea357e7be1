// Sums up a run: what's on each trailer, and all that needs someone's attention.
import ./dock_pallets { DockPallet }
import ./freight { Article }
import ./packing { PackingLine }
import ./packing_list
import ./reconciliation { Reconciliation }

pub data Report { text: Text, has_flags: Bool }

pub fn Report.of(reconciled: Reconciliation) -> Report {
  proved require reconciled.shortages.size == reconciled.invoice_lines.size
  claim result.has_flags == not is_all_clear(reconciled)

  var text = ""
  for load in reconciled.loads {
    text.add(match load.place {
      :trailer(id) => "Trailer {id}: {packing_list.totals(load)}\n"
      :dock => "At the dock: {packing_list.totals(load)}\n"
    })
  }

  text.add(repacked_lines(reconciled))
  text.add(held_lines(reconciled.dock_pallets))
  var flags = shortages(reconciled)
    + flagged_goods(reconciled)
    + empty_pallets(reconciled)
    + unknown_holds(reconciled.dock_pallets)
    + repeated_transfers(reconciled)
    + pallets_left(reconciled.dock_pallets)

  // Exit code 0 promises an empty dock, whatever is held. That's rule 7 in NOTES.md.
  if flags.is_empty() and reconciled.has_cartons_at_dock() {
    flags.push("ON HOLD: only held cartons stay at the dock, and nothing else needs attention")
  }

  text.add(if flags.is_empty() { "\nNothing is flagged.\n" } else { "\n{flags.join("\n")}\n" })
  Report { text, has_flags: not flags.is_empty() }
}

pub spec fn is_all_clear(reconciled: Reconciliation) -> Bool {
  reconciled.shortages.all(missing => missing == 0)
    and reconciled.packing_lines.all(line => line.heading.outcome is :invoiced(_))
    and reconciled.empty_pallets.is_empty()
    and reconciled.repeats.is_empty()
    and every pallet in reconciled.dock_pallets {
      pallet.cartons.is_empty() and pallet.standing is :held(held) and not held.is_unknown
    }
}

// The lines that say which cartons need new labels.
fn repacked_lines(reconciled: Reconciliation) -> Text {
  var lines = List<(Str, Text)>()
  for load in reconciled.loads {
    for carton in load.cartons {
      recounts = reconciled.recounts.get(carton.id) else continue
      for recount in recounts {
        Article { invoice, sku, origin } = recount.article
        goods = amount(recount.now, sku, origin)
        line = "Repacked: carton {carton.id} ({load.place}) now holds {goods} "
          + "for invoice {invoice} (was {recount.was.with_commas()})\n"
        lines.push((carton.id, line))
      }
    }
  }

  lines.sort_by(((carton, _)) => carton)
  lines.map(((_, line)) => line).join("")
}

fn held_lines(pallets: [DockPallet]) -> Text {
  var text = ""
  for pallet in pallets {
    :held(held) = pallet.standing else continue
    var contents = packing_list.contents(pallet.cartons)
    if held.invoiced > 0 {
      contents.add(", including {held.invoiced.with_noun("invoiced piece")}")
    }

    text.add("Held: pallet {pallet.id} stays at the dock with {contents} ({held.reason})\n")
  }

  text
}

fn shortages(reconciled: Reconciliation) -> List<Text> {
  proved require reconciled.shortages.size == reconciled.invoice_lines.size
  claim result.size == reconciled.shortages.count(missing => missing > 0)

  var flags = List<Text>()
  for at, line in reconciled.invoice_lines {
    missing = reconciled.shortages[at]
    if missing == 0 { continue }
    goods = line.goods
    flags.push(
      "SHORTAGE: {amount(missing, goods.sku, goods.origin)} didn't arrive, of "
        + "{goods.pieces.with_commas()} on invoice {goods.invoice} line {line.number}"
    )
  }

  flags
}

fn flagged_goods(reconciled: Reconciliation) -> List<Text> {
  claim result.size
    == reconciled.packing_lines.count(line => line.heading.outcome is not :invoiced(_))

  invoices = Set.of(reconciled.invoice_lines.map(line => line.goods.invoice))
  var flags = List<Text>()
  for line in reconciled.packing_lines {
    heading = line.heading
    (kind, reason) = match heading.outcome {
      :invoiced(_) => continue
      :origin_mismatch(at) => {
        declared = reconciled.invoice_lines[at]
        (
          "ORIGIN MISMATCH",
          "where invoice {heading.invoice} line {declared.number} declares {declared.goods.origin}",
        )
      }
      :surplus if invoices.has(heading.invoice) => ("SURPLUS", "beyond invoice {heading.invoice}")
      :surplus => ("SURPLUS", "for invoice {heading.invoice}, of which no lines were given")
    }

    goods = amount(line.pieces, heading.sku, heading.origin)
    flags.push("{kind}: {goods}, {reason} ({whereabouts(line)})")
  }

  flags
}

fn empty_pallets(reconciled: Reconciliation) -> List<Text> {
  reconciled.empty_pallets.map(empty => {
    "EMPTY PALLET: trailer {empty.trailer} lists pallet {empty.pallet}, which holds no cartons"
  })
}

fn unknown_holds(pallets: [DockPallet]) -> List<Text> {
  claim result.size == pallets.count(pallet => pallet.standing is :held(held) and held.is_unknown)

  var flags = List<Text>()
  for pallet in pallets {
    if pallet.standing is :held(held) and held.is_unknown {
      flags.push(
        "UNKNOWN HOLD: pallet {pallet.id} is held, but no shipping notice, move or new carton names it"
      )
    }
  }

  flags
}

fn repeated_transfers(reconciled: Reconciliation) -> List<Text> {
  flags = reconciled.repeats.map(repeat => {
    transfer = repeat.transfer
    "REPEATED TRANSFER: {amount(transfer.pieces, transfer.sku, transfer.origin)}, "
      + "from carton {transfer.from} to {transfer.to}, counted {repeat.times.with_noun("time")}"
  })

  flags.sorted()
}

fn pallets_left(pallets: [DockPallet]) -> List<Text> {
  claim result.size == pallets.count(pallet => pallet.standing is :forgotten)

  var flags = List<Text>()
  for pallet in pallets {
    if pallet.standing is not :forgotten { continue }
    contents = packing_list.contents(pallet.cartons)
    flags.push("LEFT AT THE DOCK: pallet {pallet.id} is on no trailer list, and holds {contents}")
  }

  flags
}

fn amount(pieces: Int, sku: Str, origin: Str) -> Text {
  "{pieces.with_noun("piece")} of {sku} from {origin}"
}

fn whereabouts(line: PackingLine) -> Text {
  var cartons = line.parts.map(part => part.lot.carton)
  cartons.dedup()
  noun = if cartons.size == 1 { "carton" } else { "cartons" }
  "{line.heading.place}, {noun} {cartons.join(", ")}"
}
