// Writes XML for the tests. Each pallet, carton and child of a document starts a line, so that a
// test can tell which one a refusal points to.

// The attributes that an item, a line and a transfer share.
pub fn goods(
  quantity: Int,
  sku: Str = "BOLT",
  origin: Str = "MX",
  unit: Str = "piece",
  billed_on: Str? = none,
) -> Text {
  named = if billed_on is some(id) { " invoice='{id}'" } else { "" }
  "sku='{sku}' quantity='{quantity}' unit='{unit}' origin='{origin}'{named}"
}

pub fn pack(unit: Str, contains: Int, of: Str = "piece", sku: Str = "BOLT") -> Text {
  "<pack sku='{sku}' unit='{unit}' contains='{contains}' of='{of}'/>"
}

pub fn carton(id: Str, items: [Text] = []) -> Text {
  "\n<carton id='{id}'>{items.map(item => "<item {item}/>").join("")}</carton>"
}

// A carton with one item.
pub fn bolts(id: Str, pieces: Int) -> Text { carton(id, [goods(pieces)]) }

pub fn pallet(id: Str, cartons: Str = "") -> Text { "<pallet id='{id}'>{cartons}</pallet>" }

pub fn move(id: Str, from: Str, to: Str, time: Str = "14:00:00Z") -> Text {
  "<move at='2027-01-07T{time}' carton='{id}' from='{from}' to='{to}'/>"
}

pub fn new_carton(id: Str, on_pallet: Str, time: Str = "14:00:00Z") -> Text {
  "<new-carton at='2027-01-07T{time}' id='{id}' pallet='{on_pallet}'/>"
}

pub fn transfer(from: Str, to: Str, taken: Str, time: Str = "14:00:00Z") -> Text {
  "<transfer at='2027-01-07T{time}' from='{from}' to='{to}' {taken}/>"
}

pub fn hold(id: Str, reason: Str = "customs exam") -> Text {
  "<hold pallet='{id}' reason='{reason}'/>"
}

pub fn notice(id: Str, elements: [Text]) -> Text {
  document("shipping-notice", "id='{id}' invoice='INV-1'", elements)
}

// The lines are numbered from 1.
pub fn invoice(id: Str, billed: [Text], packs: [Text] = []) -> Text {
  lines = List.filled_by(billed.size, at => "<line number='{at + 1}' {billed[at]}/>")
  document("invoice", "id='{id}'", packs + lines)
}

pub fn record(id: Str, elements: [Text]) -> Text { document("repacking", "id='{id}'", elements) }

pub fn trailer(id: Str, pallets: [Text] = []) -> Text {
  document("trailer", "id='{id}'", pallets.map(each => pallet(each)))
}

// The first element is on line 2.
fn document(kind: Str, attributes: Str, elements: [Text]) -> Text {
  "<{kind} {attributes}>\n{elements.join("\n")}\n</{kind}>"
}
