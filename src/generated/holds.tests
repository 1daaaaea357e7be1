// Holds, against the model and against a run without them.
import random
import ../model/printing { Page, Printed, unknown_holds }
import ../model/worlds { Hold, Pallet, Rework, World, invoice_box }
import ./drawing { sound_holds, sound_rework }
import ./program { actual, expect_as_modeled }

test "holds give the model's report, and one more is refused just when the model refuses it" (
  world: World,
  holds: List<Hold>,
  extra: Hold?,
  seed: u64,
) {
  var rng = random.new(seed)
  var rework = sound_rework(world, edit rng)
  rework.holds = sound_holds(world, holds)
  if extra is some(hold) { rework.holds.push(hold) }
  rng.shuffle(edit rework.holds)
  expect_as_modeled(world, rework)
}

// Returns the report without the lines that a hold may add or take away.
fn Printed.apart_from_holds(self) -> List<Text> {
  @report.filter(line => {
    starts = ["Held:", "UNKNOWN HOLD:", "LEFT AT THE DOCK:", "ON HOLD:", "Nothing is flagged."]
    not starts.any(start => line.starts_with(start))
  })
}

test "holds change no list and no flag on goods, and only an unknown one flags a clear run" (
  world: World,
  holds: List<Hold>,
) {
  rework = Rework { ..world.rework(), holds: sound_holds(world, holds) }
  plain = actual(world.documents(world.rework()))
  held = actual(world.documents(rework))
  expect held.lists == plain.lists
  expect held.apart_from_holds() == plain.apart_from_holds()
  expect held.has_flags == (plain.has_flags or unknown_holds(world, rework).size > 0)
}

// Adds up the numbers that come straight after `label`.
fn total_after(label: Str, lines: [Text]) -> Int {
  lines.sum(line => {
    rest = line.cut_text(label).1 else return 0
    rest.cut(' ').0.to_int() else panic("no number")
  })
}

// Adds up the rows that have an invoice line's number.
fn Page.pieces_invoiced(self) -> Int {
  @lines.sum(line => {
    [_, number, _, _, pieces] = line.words().list() else return 0
    if number.to_int() is none { 0 } else { pieces.to_int() else panic("no number") }
  })
}

test "the report tells of every invoiced piece that doesn't leave on a trailer" (
  day: World,
  seed: u64,
) {
  // Every carton has goods that are invoiced, and every pallet that stays is held.
  var world = copy day, rng = random.new(seed)
  world.lines = world.cartons.filter_map(carton => carton.items.first())
  var rework = sound_rework(world, edit rng)
  holds = Pallet.all.map(pallet => Hold { pallet, reason: :extras, record: :r1 })
  rework.holds = sound_holds(world, holds)

  printed = actual(world.documents(rework))
  shipped =
    printed.lists.filter(list => list.name != "dock.txt").sum(list => list.pieces_invoiced())
  told = ["SHORTAGE: ", "ORIGIN MISMATCH: ", "including "].sum(
    label => total_after(label, printed.report)
  )
  expect shipped + told == world.lines.sum(line => line.pieces(invoice_box))
}
