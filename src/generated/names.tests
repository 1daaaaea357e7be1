// Names that may appear only once.
import ../model/worlds { Destination, Invoice, Notice, Pallet, World }
import ./drawing { Number }
import ./program { why_refused }

// Returns the world's documents, with one more element at the end of the one that has this id.
fn with_element(world: World, id: Str, element: Str) -> List<Text> {
  var texts = world.documents(world.rework())
  edit text = texts.first_where(each => each.contains(" id='{id}'")) else panic("no such document")
  text.insert(text.find_last('<') else panic("no closing tag"), element)
  texts
}

fn refusal_if(is_repeated: Bool, name: Str) -> Text? {
  if is_repeated { "{name} already appears at x:1" } else { none }
}

test "one more carton is refused just when a notice has it" (
  world: World,
  notice: Notice,
  id: Number,
) {
  texts = with_element(world, notice.name, "<pallet id='p6'><carton id='{id}'/></pallet>")
  expect why_refused(texts) == refusal_if(id < world.cartons.size, "carton {id}")
}

test "one more pallet is refused just when a notice has it" (
  world: World,
  notice: Notice,
  pallet: Pallet,
) {
  texts = with_element(world, notice.name, "<pallet id='{pallet}'/>")
  expect why_refused(texts) == refusal_if(pallet != :p5, "pallet {pallet}")
}

test "one more line is refused just when its invoice has it" (
  world: World,
  invoice: Invoice,
  number: Number,
) {
  line = "<line number='{number}' sku='nut' quantity='1' unit='piece' origin='MX'/>"
  is_repeated = world.lines.get(number) is some(first) and first.article.invoice == invoice
  expect why_refused(with_element(world, invoice.name, line))
    == refusal_if(is_repeated, "line {number}")
}

test "a trailer can list one more pallet just when none lists it" (
  world: World,
  is_first: Bool,
  pallet: Pallet,
) {
  texts = with_element(world, if is_first { "t1" } else { "t2" }, "<pallet id='{pallet}'/>")
  listed = world.destinations[Int(pallet)]
  if listed == :dock {
    expect why_refused(texts) is none
  } else {
    first = if is_first { Destination.t1 } else { listed }
    expect why_refused(texts) == "pallet {pallet} is already listed for trailer {first}"
  }
}

test "no document can be given twice" (world: World, pick: u8) {
  texts = world.documents(world.rework())
  again = texts[Int(pick) % texts.size]
  (kind, some(rest)) = again[1..].cut_text(" id='") else panic("no id")
  expect why_refused(texts + [again]) == "{kind} {rest[..2]} already appears at x:1"
}
