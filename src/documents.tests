import ./samples { bolts, minute, new_carton, on_line }

fn contents_of(text: Str) -> Contents { read("test.xml", text).contents }

fn why_refused(text: Str) -> Text {
  _ = read("test.xml", text) catch e { return "{e.source.line}: {e.message}" }
  "accepted"
}

fn notice_of(item: Str) -> Text {
  "<shipping-notice id='N1' invoice='I1'><pallet id='P1'><carton id='C1'>\n{item}"
    + "</carton></pallet></shipping-notice>"
}

test "a shipping notice nests items in cartons and pallets" {
  notice = """
    <shipping-notice id="N1" invoice="I1">
      <pack sku="BOLT" unit="box" contains="50" of="piece"/>
      <pallet id="P1">
        <carton id="C1">
          <item sku="BOLT" quantity="2" unit="box" origin="MX"/>
          <item sku="BOLT" quantity="3" unit="piece" origin="CN" invoice="I2"/>
        </carton>
        <carton id="C2"/>
      </pallet>
    </shipping-notice>
    """
  items: List<Goods> = [bolts(100), Goods { ..bolts(3, "CN"), invoice: "I2" }]
  provenance = freight.Provenance.received("N1")
  cartons: List<Carton> = [
    Carton { id: "C1", provenance, pallet: "P1", items, source: on_line(4) },
    Carton { id: "C2", provenance, pallet: "P1", items: [], source: on_line(8) },
  ]
  expect contents_of(notice) == :notice(Notice {
    pallets: [Pallet { id: "P1", cartons, source: on_line(3) }],
    sizes: PackSizes { by_sku_and_unit: Map.of_pairs([(("BOLT", "box"), 50)]) },
  })
}

test "an invoice has its own pack sizes, and may have a line for nothing" {
  invoice = """
    <invoice id="I1">
      <pack sku="BOLT" unit="box" contains="12" of="piece"/>
      <line number="10" sku="BOLT" quantity="2" unit="box" origin="MX"/>
      <line number="20" sku="BOLT" quantity="0" unit="box" origin="US"/>
    </invoice>
    """
  expect contents_of(invoice) == :invoice([
    InvoiceLine { number: "10", goods: bolts(24), source: on_line(3) },
    InvoiceLine { number: "20", goods: bolts(0, "US"), source: on_line(4) },
  ])
}

test "a repacking record has moves" {
  move = "<move at='1970-01-01T00:00:00Z' carton='C1' from='P1' to='P2'/>"
  expect contents_of("<repacking id='R1'>{move}</repacking>") == :repacking(Repacking {
    moves: [Move { at: Moment.epoch(), carton: "C1", from: "P1", to: "P2", source: on_line(1) }],
  })
}

test "a repacking record can start an empty carton" {
  started = "<new-carton at='1970-01-01T00:05:00Z' id='X1' pallet='HOLD'/>"
  expect contents_of("<repacking id='R1'>{started}</repacking>")
    == :repacking(Repacking { new_cartons: [new_carton("X1", "HOLD", minute(5))] })
}

test "a transfer uses its own record's packs, and may leave out its invoice" {
  (attribute, invoice) = each<(Str, Text?)>(("", none), ("invoice='I2'", "I2"))
  pack = "<pack sku='BOLT' unit='box' contains='50' of='piece'/>"
  written = "<transfer at='1970-01-01T00:05:00Z' from='C1' to='X1' sku='BOLT' quantity='2' "
    + "unit='box' origin='mx' {attribute}/>"
  transfer = Transfer {
    at: minute(5),
    from: "C1",
    to: "X1",
    invoice,
    sku: "BOLT",
    origin: "MX",
    pieces: 100,
    unit: "box",
    unit_size: 50,
    source: on_line(1),
  }

  expect contents_of("<repacking id='R1'>{written}{pack}</repacking>")
    == :repacking(Repacking { transfers: [transfer] })
  expect why_refused("<repacking id='R1'>{written}</repacking>")
    == "1: no <pack> gives the size of a box of BOLT"
  expect why_refused("<repacking id='R1'>{written.replace("'2'", "'0'")}{pack}</repacking>")
    .starts_with("1: quantity has to be a whole number from 1")
}

test "a hold's pallet and reason are read like any other value" {
  record = "<repacking id='R1'><hold pallet=' P1 ' reason=' wet &amp; torn '/></repacking>"
  expect contents_of(record) == :repacking(Repacking {
    holds: [Hold { pallet: "P1", reason: "wet & torn", source: on_line(1) }],
  })

  expect why_refused(record.replace("wet &amp; torn", "")) == "1: reason is blank"
  expect why_refused(record.replace("&amp;", "&#10;")) == "1: reason has a control character"
}

test "a trailer lists pallets" {
  expect contents_of("<trailer id='T1'><pallet id='P2'/><pallet id='P1'/></trailer>")
    == :trailer(Trailer { id: "T1", pallets: ["P2", "P1"], source: on_line(1) })
}

test "nothing about an item is guessed" {
  expect why_refused(notice_of("<item sku='A' quantity='1' unit='piece'/>"))
    == "2: <item> needs the attribute origin"
  expect why_refused(notice_of("<item sku='A' quantity='1' origin='MX'/>"))
    == "2: <item> needs the attribute unit"
  expect why_refused(notice_of("<item sku='A' quantity='0' unit='piece' origin='MX'/>"))
    .starts_with("2: quantity has to be a whole number from 1")
}

test "a carrier's own attribute isn't taken for the country of origin" {
  item = "<item sku='A' quantity='1' unit='piece' xmlns:c='urn:carrier' c:origin='MX'/>"
  expect why_refused(notice_of(item)) == "2: <item> can't have the attribute \{urn:carrier}origin"
}

const schema_instance = "http://www.w3.org/2001/XMLSchema-instance"

test "an item's invoice isn't dropped as a schema hint" {
  hint = "xmlns:xsi='{schema_instance}' xsi:invoice='I2'"
  expect why_refused(notice_of("<item sku='A' quantity='1' unit='piece' origin='MX' {hint}/>"))
    == "2: <item> can't have the attribute \{{schema_instance}}invoice"
}

test "a carton in the wrong place isn't skipped" {
  expect why_refused(notice_of("<carton id='C2'/>")) == "2: <carton> can't contain <carton>"
  expect why_refused("<shipping-notice id='N1' invoice='I1'><carton id='C1'/></shipping-notice>")
    == "1: <shipping-notice> can't contain <carton>"
  expect why_refused("<trailer id='T1'><pallet id='P1'><carton id='C1'/></pallet></trailer>")
    == "1: <pallet> can't contain <carton>"
}

// Every element of the four formats, as the opening tags that lead to it.
fn paths() -> List<List<Text>> {
  goods = "sku='A' quantity='1' unit='piece' origin='MX'"
  pack = "pack sku='A' unit='box' contains='2' of='piece'"
  notice = "shipping-notice id='N1' invoice='I1'"
  deepest: List<List<Text>> = [
    [notice, "pallet id='P1'", "carton id='C1'", "item {goods}"],
    [notice, pack],
    ["invoice id='I1'", "line number='1' {goods}"],
    ["invoice id='I1'", pack],
    ["repacking id='R1'", "move at='2027-01-07T08:00:00Z' carton='C1' from='P1' to='P2'"],
    ["repacking id='R1'", "new-carton at='2027-01-07T08:00:00Z' id='X1' pallet='P1'"],
    ["repacking id='R1'", "transfer at='2027-01-07T08:00:00Z' from='C1' to='X1' {goods}"],
    ["repacking id='R1'", "hold pallet='P1' reason='damaged'"],
    ["repacking id='R1'", pack],
    ["trailer id='T1'", "pallet id='P1'"],
  ]
  deepest.flat_map(path => List.filled_by(path.size, depth => copy path[..depth + 1]))
}

fn name_in(tag: Str) -> Str { tag.cut(' ').0 }

// Nests the path's elements, one to a line, with another tag for the last.
fn nested(path: [Text], last: Str, children: Str = "") -> Text {
  var text = "<{last}>{children}</{name_in(last)}>"
  for tag in reverse path[..path.size - 1] { text = "<{tag}>\n{text}</{name_in(tag)}>" }
  text
}

test "every element refuses an unknown attribute or child, and needs each of its attributes" {
  for path in paths() {
    tag = path[path.size - 1]
    element = "{path.size}: <{name_in(tag)}>"
    expect why_refused(nested(path, tag)) == "accepted"
    expect why_refused(nested(path, "{tag} note='x'")) == "{element} can't have the attribute note"
    expect why_refused(nested(path, tag, "<note/>")) == "{element} can't contain <note>"
    for attribute in tag.words().list()[1..] {
      expect why_refused(nested(path, tag.replace(" {attribute}", "")))
        == "{element} needs the attribute {attribute.cut('=').0}"
    }
  }
}

test "every element refuses another namespace's attribute, whatever its name" {
  path = each(paths())
  tag = path[path.size - 1]
  names = tag.words().list()[1..].map(attribute => "{attribute.cut('=').0}")
  name = each(names + ["invoice", "note", "xmlns"])
  space = each("urn:other", schema_instance)
  expect why_refused(nested(path, "{tag} x:{name}='1' xmlns:x='{space}'"))
    == "{path.size}: <{name_in(tag)}> can't have the attribute \{{space}}{name}"
}

test "every element reads the attributes of its own namespace, and passes over schema hints" {
  path = each(paths())
  tag = path[path.size - 1]
  hint = each("schemaLocation", "noNamespaceSchemaLocation", "type", "nil")
  spaces = "xmlns:n='urn:own' xmlns:xsi='{schema_instance}'"
  prefixed = "n:{tag.replace(" ", " n:")} {spaces} xsi:{hint}='false'"
  expect contents_of(nested(path, prefixed)) == contents_of(nested(path, tag))
}

test "no attribute of any element can be longer than 256 bytes" {
  path = each(paths())
  tag = path[path.size - 1]
  for attribute in tag.words().list()[1..] {
    name = attribute.cut('=').0
    expect why_refused(nested(path, tag.replace(attribute, "{name}='{"1".repeat(257)}'")))
      == "{path.size}: {name} is longer than 256 bytes"
  }
}

test "other files are refused" {
  expect why_refused("<order/>")
    == "1: <order> isn't <shipping-notice>, <invoice>, <repacking> or <trailer>"
  expect why_refused("<trailer id='T1'>\n") == "2: unexpected EOF"
}
