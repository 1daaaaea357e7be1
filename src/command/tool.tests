// Helpers for tests that run the real main, with the real Go code, on a simulated machine.
import server/scenarios { CommandResult, read_file, run_command, write_file }
import ../markup { bolts, goods, invoice, notice, pallet, record, trailer }
import ../main

// The machine starts with the files notice, invoice and t1, which agree: the carton C1 brings 10
// bolts on the pallet P1, which the trailer T1 takes. A test replaces those that it needs to.
pub fn with_tool(scene: fn()) {
  scenarios.run(main.main, autostart: false, () => {
    write_freight([pallet("P1", bolts("C1", 10))], invoiced: 10)
    write_trailer(1, ["P1"])
    scene()
  })
}

pub fn write_notice(elements: [Text]) { write_file("notice", notice("ASN-1", elements)) }

pub fn write_invoice(billed: [Text]) { write_file("invoice", invoice("INV-1", billed)) }

// The invoice is for so many bolts.
pub fn write_freight(elements: [Text], invoiced: Int) {
  write_notice(elements)
  write_invoice([goods(invoiced)])
}

// The invoice matches, and T1 takes only the first.
pub fn write_two_pallets() {
  write_freight([pallet("P1", bolts("C1", 10)), pallet("P2", bolts("C2", 5))], invoiced: 15)
}

// The file is named for the record.
pub fn write_record(id: Str, elements: [Text]) { write_file(id, record(id, elements)) }

// The trailer T1's file is t1, and so on.
pub fn write_trailer(number: Int, pallets: [Text]) {
  write_file("t{number}", trailer("T{number}", pallets))
}

// The lists go in the folder lists.
pub fn run(files: Str = "notice invoice SHIFT-1 t1") -> CommandResult {
  run_command("--out lists {files}")
}

pub fn all_clear(printed: Str) -> CommandResult { CommandResult { stdout: printed } }

pub fn flagged(printed: Str) -> CommandResult { CommandResult { exit_code: 1, stdout: printed } }

pub fn expect_refusal(ran: CommandResult, message: Str) {
  expect ran == CommandResult { exit_code: 2, stderr: "loadmatch: {message}\n" }
  expect read_file("lists/report.txt") is none
}
