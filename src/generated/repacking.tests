// Moves, new cartons and transfers, with and without slips, against the model.
import random
import ../model/printing { expected }
import ../model/worlds { Transfer, World }
import ./drawing { Difference, Slip, make_slip, sound_rework }
import ./program { actual, expect_as_modeled }

test "the lists and the report agree with a model that follows each piece" (
  world: World,
  seed: u64,
) {
  rework = world.rework()
  var texts = world.documents(rework), rng = random.new(seed)
  rng.shuffle(edit texts)
  expect actual(texts) == expected(world, rework)
}

test "a slip in a move is refused just when the model can't follow it" (
  world: World,
  slip: Slip,
  pick: u8,
) {
  var rework = world.rework()
  count = rework.moves.size
  if count > 0 { slip.apply(edit rework.moves, Int(pick) % count) }
  expect_as_modeled(world, rework)
}

test "it makes no difference which record has a move, or where" (
  day: World,
  slip: Slip?,
  seed: u64,
) {
  // Two cartons make all the moves at two times, so that most of the moves are tied.
  var world = copy day, rng = random.new(seed)
  for edit step in world.steps {
    (step.carton, step.stamp.minute) = (step.carton % 2, step.stamp.minute % 2)
  }

  var rework = world.rework()
  count = rework.moves.size
  if slip is some(made) and count > 0 { made.apply(edit rework.moves, rng.below(count)) }
  rng.shuffle(edit rework.moves)
  for edit move in rework.moves {
    move.stamp.record = if rng.below(2) == 0 { :r1 } else { :r2 }
  }

  expect_as_modeled(world, rework)
}

test "new cartons and transfers give the model's lists and report" (world: World, seed: u64) {
  var rng = random.new(seed)
  rework = sound_rework(world, edit rng)
  expect actual(world.documents(rework)) == expected(world, rework)
}

test "a slip in a transfer or a new carton is refused just when the model can't follow it" (
  world: World,
  seed: u64,
) {
  var rng = random.new(seed)
  var rework = sound_rework(world, edit rng)
  make_slip(world, edit rework, edit rng)
  expect_as_modeled(world, rework)
}

test "a second scan of a transfer is flagged just when it says the same as another" (
  world: World,
  difference: Difference,
  seed: u64,
) {
  var rng = random.new(seed)
  var rework = sound_rework(world, edit rng)
  var scan = rework.transfers.first() else return
  difference.apply(edit scan)

  // The same pieces go back at once, so that the second scan seldom overdraws its carton.
  back = Transfer { ..scan, from: scan.to, to: scan.from, has_invoice: true }
  rework.transfers += [scan, back]
  expect_as_modeled(world, rework)
}
