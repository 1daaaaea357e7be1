// loadmatch --out FOLDER FILE...
//
// Reads the paperwork, saves the packing lists and the report in a new folder, and prints the
// report.
import cli
import file_trees
import io
import system
import ./documents
import ./packing_list { OutputFile }
import ./paperwork { Paperwork }
import ./reconciliation
import ./refusal { Refusal }
import ./repeats
import ./report { Report }

// Matches shipping notices with invoices and trailer lists, and writes a packing list for each
// trailer.
data Options {
  out: cli.File,  // the folder for the lists, which has to be new or empty
  files: Files,   // XML shipping notices, invoices, repacking records and trailer lists
}

type Files = List<cli.File> where it.size > 0

Options is cli.Cli { out as "-o --out FOLDER", files as "FILE" }

table Exit    | code: u8 {
  matched     | 0
  flagged     | 1
  refused     | 2
  not_written | 3
}

fn main() -> u8 {
  // Files are written only as one whole folder, and only for paperwork that was accepted.
  claim never uses files except [
    files.read,
    file_trees.save_tree_with,
    file_trees.TreeWriter.add_file,
  ]
  claim file_trees.save_tree_with.calls.size <= 1
  claim before file_trees.save_tree_with(_, _, _) { reconciliation.reconcile returned _ }

  // A file that can't be read, or paperwork that's refused, gives exit code 2.
  claim if read_paperwork failed or reconciliation.reconcile failed { result == 2 }

  // For accepted paperwork, the exit code is 3 unless the folder is saved, and otherwise says
  // whether anything is flagged.
  claim not reconciliation.reconcile returned _
    or file_trees.save_tree_with returned _
    or result == 3
  claim every reconciliation.reconcile(_) returned reconciled {
    result == 3 or result == if report.is_all_clear(reconciled) { 0 } else { 1 }
  }

  // **Exit code 0 means that every carton and every received piece is on a trailer.**
  claim every reconciliation.reconcile(received) returned reconciled {
    result != 0 or reconciled.has_shipped(received.cartons)
  }

  // **A run never exits with 0 if it has a hold on an unknown pallet, or a repeated transfer.**
  claim every reconciliation.reconcile(received) returned _ {
    result != 0 or received.holds.all(hold => received.names_pallet(hold.pallet))
  }

  claim every reconciliation.reconcile(received) returned _ {
    result != 0 or repeats.has_none(received.transfers)
  }

  options = cli.read<Options>("loadmatch") catch e { return cli.report(e) }
  reconciled = reconciliation.reconcile(read_paperwork(options.files)) catch e {
    return match e {
      Refusal(refused) => stop(:refused, "{refused.source}: {refused.message}")
      io.Error(unread) => stop(:refused, "{unread}")
    }
  }

  summary = Report.of(reconciled)
  var files = packing_list.files(reconciled)
  files.push(OutputFile { name: "report.txt", text: summary.text })
  save(options.out.path(), files) catch e {
    return stop(:not_written, "can't create the folder {options.out}: {e}")
  }

  io.write_stdout(summary.text) catch e {
    return stop(:not_written, "the lists are saved, but the report can't be printed: {e}")
  }

  if summary.has_flags { Exit.flagged.code } else { Exit.matched.code }
}

fn read_paperwork(files: [cli.File]) -> Paperwork {
  // reconcile needs this to give each trailer its own lines.
  claim if succeeds { result.trailers.all_distinct(trailer => trailer.id) }

  Paperwork.gather(files.map(file => documents.read("{file}", io.read(file.path()))))
}

// The folder appears whole or not at all. One that has files is left alone, so that a list from an
// earlier run can't pass for one of this run's.
fn save(folder: Path, files: [OutputFile]) {
  options = system.TreeOptions {
    max_total_bytes: Size.largest(),
    max_entries: Size.largest(),
    mode: 0o666,
    allow_empty_target: true,
  }

  file_trees.save_tree_with(folder, options, (edit tree) => {
    for file in files { tree.add_file(file.name, fill: add => add(file.text)) }
  })
}

fn stop(exit: Exit, message: Str) -> u8 {
  io.report(exit.code, "loadmatch: {system.unquoted_line(message)}")
}
