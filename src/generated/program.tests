// Runs the program's whole path from XML to text, to set beside the model's.
import ../documents
import ../model/printing { Page, Printed, expected }
import ../model/worlds { Rework, World }
import ../packing_list
import ../paperwork { Paperwork }
import ../reconciliation
import ../report { Report }

fn lines_of(text: Str) -> List<Text> { text.lines().map(line => line.words().list().join(" ")) }

pub fn actual(texts: [Text]) -> Printed {
  reconciled =
    reconciliation.reconcile(Paperwork.gather(texts.map(text => documents.read("x", text))))
  lists =
    packing_list.files(reconciled).map(file => Page { name: file.name, lines: lines_of(file.text) })
  summary = Report.of(reconciled)
  Printed { lists, report: lines_of(summary.text), has_flags: summary.has_flags }
}

pub fn expect_as_modeled(world: World, rework: Rework) {
  texts = world.documents(rework)
  printed = expected(world, rework) catch contradiction {
    expect why_refused(texts) is some(message) and contradiction.messages.has(message)
    return
  }

  expect actual(texts) == printed
}

pub fn why_refused(texts: [Text]) -> Text? {
  _ = actual(texts) catch refused { return refused.message }
  none
}
