// The command line, the exit codes and the output folder. command/ has the other whole runs.
import server/scenarios {
  CommandResult, check_all_or_nothing, check_concurrent, read_file, run_command, write_file,
}
import ./markup { carton, move, notice, pallet }
import ./command/tool { all_clear, expect_refusal, run, with_tool, write_record, write_trailer }

test "paperwork that matches gives lists, a report and exit code 0" with scenarios {
  printed = """
    Trailer T1: 1 pallet, 1 carton, 10 pieces
    At the dock: 0 pallets, 0 cartons, 0 pieces

    Nothing is flagged.

    """
  with_tool(() => {
    expect run("t1 invoice notice") == all_clear(printed)
    expect read_file("lists/report.txt") == printed
    expect read_file("lists/trailer-T1.txt") is some(list) and list.contains("C1")
    expect read_file("lists/dock.txt") is some(list) and not list.contains("C1")
  })
}

test "a flag gives exit code 1, and the lists are still written" with scenarios {
  with_tool(() => {
    expect run("notice t1").exit_code == 1
    expect read_file("lists/trailer-T1.txt") is some(list) and list.contains("SURPLUS")
  })
}

test "input that can't be used gives exit code 2, and no lists" with scenarios {
  (files, message) = each(
    ("notice t1 t2", "t2:1: pallet P1 is already listed for trailer T1"),
    ("again notice", "again:3: carton C1 already appears at notice:3"),
    ("notice SHIFT-1", "SHIFT-1:2: carton C1 was on pallet P1 at that time, not on P2"),
    ("SHIFT-1", "SHIFT-1:2: carton C1 is on no shipping notice"),
    ("notice broken", "broken:2: unexpected EOF"),
    ("notice absent", "\"absent\": no such file or folder"),
  )
  with_tool(() => {
    write_trailer(2, ["P1"])
    write_file("again", notice("ASN-2", [pallet("P2", carton("C1"))]))
    write_record("SHIFT-1", [move("C1", "P2", "P3")])
    write_file("broken", "<invoice id='INV-1'>\n")
    expect_refusal(run("{files}"), message)
  })
}

test "the folder and a file are required" with scenarios {
  with_tool(() => {
    expect run_command("notice").exit_code == 2
    expect run_command("--out lists").exit_code == 2
  })
}

test "an earlier run's folder is left alone" with scenarios {
  with_tool(() => {
    write_trailer(2, ["P1"])
    expect run("notice invoice t1").exit_code == 0
    expect run("notice invoice t2") == CommandResult {
      exit_code: 3,
      stderr: "loadmatch: can't create the folder lists: it already exists\n",
    }

    expect read_file("lists/trailer-T1.txt") is not none
    expect read_file("lists/trailer-T2.txt") is none
  })
}

test "whatever fails, there's a whole set of lists or none" with scenarios {
  with_tool(() => check_all_or_nothing("--out lists notice invoice t1"))
}

test "two runs at once don't mix their lists" with scenarios {
  with_tool(() => {
    write_trailer(2, ["P1"])
    check_concurrent("--out lists notice invoice t1", "--out lists notice invoice t2")
  })
}
