// These tests run the real main on a records folder that is new, wrong, in use or tampered with.
import io
import tasks
import server/scenarios {
  CommandResult, power_loss, read_file, remove_file, run_command, start_command, wait, write_file,
}
import ./office {
  everything_in, image, in_office, make_folder, names_in, on_machine, paths_in, run_once, scan,
  scan_and_wait, send_back, while_watching, with_files_waiting,
}

table Found     | has_history: Bool {
  nothing       | false
  empty_share   | false
  empty_folder  | false
  other_files   | false
  half_begun    | false
  journal_file  | false
  empty_journal | true
  used_journal  | true
}

fn Found.put_in_share(self) {
  match self {
    :nothing => {}
    :empty_share => make_folder("share")
    :empty_folder => make_folder("share/books")
    :other_files => write_file("share/books/letters/journal/notes", "?")
    :half_begun => {
      write_file("share/books/lock", "")
      make_folder("share/books/working")
    }
    :journal_file => write_file("share/books/journal", "?")
    :empty_journal => make_folder("share/books/journal")
    :used_journal => {
      make_folder("share/books/journal")
      scan("earlier", 69)
      expect run_command("{on_share} --once").exit_code == 0
    }
  }
}

const on_share = "in --returns returns.csv --records share/books"

test "a history is begun only on request, and a refusal changes nothing" with scenarios {
  in_office(() => {
    found: Found = each(Found.all)
    found.put_in_share()
    is_waiting = each(true, false)
    if is_waiting { scan("a", 70) }
    before = everything_in(".")

    (wrong, right) = if found.has_history { (" --new-records", "") } else { ("", " --new-records") }
    process = start_command("{on_share}{wrong}{each(" --once", "")}")
    expect process.wait_for_exit(1m) == 1 and everything_in(".") == before
    words = if found.has_history {
      ["already", "leave out"]
    } else {
      ["no history", "check the path"]
    }

    for word in words[..] + ["share/books", "--new-records"] {
      expect process.stderr().contains(word)
    }

    // The other way works, unless a file has the journal's name. After that, there's a history.
    exit_code = if found is :journal_file { 1 } else { 0 }
    expect run_command("{on_share}{right} --once").exit_code == exit_code
    expect names_in("share/books/passed").words().has("a") == (is_waiting and exit_code == 0)
    expect run_command("{on_share} --once").exit_code == exit_code
    expect run_command("{on_share} --once --new-records").exit_code == 1
  })
}

test "however a first run is interrupted, the next works with the option or without it"
    with scenarios {
  set_time_limit(120s)
  in_office(() => {
    scan("a", 70)
    _ = simulate(() => run_command("{on_share} --once --new-records"))
    if run_command("{on_share} --once").exit_code != 0 {
      expect names_in("in") == "a"
      expect run_command("{on_share} --once --new-records").exit_code == 0
    }

    power_loss()
    scan("b", 70)
    expect run_command("{on_share} --once").exit_code == 0
    expect names_in("share/books/passed") == "a" and names_in("share/books/flagged") == "b"
  })
}

test "of two runs that both ask for a new history, one begins it" with scenarios {
  in_office(() => {
    results = simulate(only: [], () => {
      tasks.map_index(2, _ => run_command("{on_share} --once --new-records"))
    })

    expect results.map(each => each.exit_code).sorted() == [0, 1]
  })
}

test "asking for a new history doesn't get round a lost journal" with scenarios {
  with_files_waiting(() => {
    on_machine(() => io.remove_tree("out/journal"))
    expect run_once().stderr.contains("no history")
    for option in ["--new-records", ""] {
      expect run_once(option) == CommandResult {
        exit_code: 1,
        stderr: "checkwatch: the journal has no record of batch 1\n",
      }
    }

    expect names_in("out/passed") == "a70"
  })
}

test "a copy isn't paid from a mistyped records folder, or from an empty one" with scenarios {
  in_office(() => {
    scan("a", 70)
    expect run_once().exit_code == 0

    office.make_folder("share")
    folder = each("uot", "share", "share/out")
    scan("b", 70)
    refused = run_command("in --returns returns.csv --records {folder} --once")
    expect refused.exit_code == 1 and refused.stderr.contains(folder)
    expect names_in("in") == "b"
  })
}

test "a second run on the same records is refused" with scenarios {
  while_watching(_ => {
    expect run_once() == CommandResult {
      exit_code: 1,
      stderr: "checkwatch: another run is using the records folder\n",
    }
  })
}

test "a second run is refused even if the lock file has been removed" with scenarios {
  while_watching(_ => {
    remove_file("out/lock")
    expect run_once() == CommandResult {
      exit_code: 1,
      stderr: "checkwatch: another run is using the records folder\n",
    }
  })
}

test "a watch waits for its turn, and then reads the latest returns" with scenarios {
  while_watching(_ => {
    scan_and_wait("a", 70)
    office.during_another_turn(() => {
      scan_and_wait("b", 70)
      send_back(70, pause: 5s)
      expect names_in("in") == "b"
    })

    wait(1s)
    expect names_in("out/passed") == "a b"
  })
}

test "a signal ends the wait for a turn" with scenarios {
  in_office(() => office.during_another_turn(() => {
    process = start_command(office.arguments)
    scan_and_wait("a", 70)
    process.signal(:term)
    expect process.wait_for_exit(1s) == 143 and names_in("in") == "a"
  }))
}

type LockChange = kept | removed | replaced | restored_with_folder

// Moves the records folder away, and puts a copy of its files in its place.
fn restore_records() {
  on_machine(() => io.rename("out", "old"))
  for path in paths_in("old") {
    write_file("out/{path.trim_prefix("old/")}", read_file(path) else panic("it was listed"))
  }
}

test "whatever is done to a watch's lock, it and a second run pay a check once" with scenarios {
  in_office(() => {
    process = start_command(office.arguments)
    scan_and_wait("a", 70)
    change: LockChange = each(LockChange.all)
    match change {
      :kept => {}
      :removed => remove_file("out/lock")
      :replaced => on_machine(() => io.save("out/lock", ""))
      :restored_with_folder => restore_records()
    }

    // The second run has the first copy to itself, if it's let in.
    write_file("other/b", image(71))
    _ = run_command("other --returns returns.csv --records out --once")
    scan_and_wait("c", 71)
    process.signal(:term)
    _ = process.wait_for_exit(1s)

    expect run_once().exit_code == 0 and names_in("in") == ""
    expect names_in("out/passed") == if change is :restored_with_folder { "a b" } else { "a c" }
  })
}

test "a watch whose working folder has been removed says so, and stops" with scenarios {
  in_office(() => {
    process = start_command(office.arguments)
    wait(5s)
    on_machine(() => io.remove("out/working"))
    scan("a", 70)
    expect process.wait_for_exit(1m) == 1
    expect process.stderr() == "checkwatch: \"out/working\": no such file or folder\n"
    expect run_once().exit_code == 0 and names_in("out/passed") == "a"
  })
}

test "a watch whose records folder has been moved says so" with scenarios {
  in_office(() => {
    process = start_command(office.arguments)
    wait(5s)
    on_machine(() => io.rename("out", "old"))
    scan("a", 70)
    expect process.wait_for_exit(1m) == 1 and process.stderr().contains("moved or replaced")
  })
}

test "whichever folder is removed, a watch compares the next file or says why not" with scenarios {
  in_office(() => {
    process = start_command(office.arguments)
    scan_and_wait("a", 70)
    folder = each("passed", "reports", "journal", "working", "")
    on_machine(() => io.remove_tree(if folder == "" { "out" } else { "out/{folder}" }))

    scan_and_wait("b", 71)
    if folder is "passed" | "reports" {
      expect process.stderr().contains("batch=2 read=1 passed=1")
      process.signal(:term)
      expect process.wait_for_exit(1s) == 143
    } else {
      expect process.wait_for_exit(1s) == 1 and process.stderr().contains("checkwatch: ")
    }
  })
}
