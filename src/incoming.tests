// These tests run the real main on what a scanner leaves in the incoming folder, or sends again.
import io
import sim
import server/scenarios { read_file, run_command, start_command, wait, write_file }
import ./office { image, in_office, names_in, no_returns, on_machine, paths_in, run_once, scan }

// The scanner opens the file anew, and writes the first 20 bytes.
fn begin_again(name: Str, serial: Int) -> io.File {
  on_machine(() => {
    var file = io.open_to_write("in/{name}")
    file.resize(0)
    file.add(image(serial)[..20])
    file
  })
}

fn write_rest(take file: io.File, serial: Int) { on_machine(() => file.add(image(serial)[20..])) }

test "a scan that's sent again while the watch waits for its turn waits until it's whole"
    with scenarios {
  in_office(() => {
    _ = start_command(office.arguments)
    wait(5s)
    file = office.during_another_turn(() => {
      scan("a", 70)
      wait(2s)
      begin_again("a", 70)
    })

    wait(3s)
    expect names_in("in") == "a" and names_in("out/rejected") == ""
    write_rest(file, 70)
    wait(3s)
    expect paths_in("out/passed").map(path => read_file(path)) == [image(70)]
  })
}

type Change = cut_short | only_opened

test "a scan that's changed or opened during the wait settles again, and holds up no other"
    with scenarios {
  in_office(() => {
    change: Change = each(Change.all)
    _ = start_command(office.arguments)
    wait(5s)
    file = office.during_another_turn(() => {
      for (name, serial) in [("a", 70), ("b", 71)] { scan(name, serial) }
      wait(2s)
      match change {
        :cut_short => {
          write_file("in/a", image(70)[..20])
          none
        }
        :only_opened => some(on_machine(() => io.open_to_write("in/a")))
      }
    })

    wait(500ms)
    expect names_in("in") == "a" and names_in("out/passed") == "b"
    if file is none { scan("a", 70) }
    _ = take file
    wait(3s)
    expect names_in("out/passed") == "b a"
  })
}

test "wherever a run is paused before it moves a scan, one that's begun again is left to finish"
    with scenarios {
  set_time_limit(120s)
  in_office(() => {
    // After a crash, older files are taken in to join the one that was left in working/.
    has_crashed = each(false, true)
    var passed = List<Bool>(), operation = 0
    loop {
      operation += 1
      records = "out{operation}"
      command = "in --returns returns.csv --records {records} --once"
      office.make_folder("./{records}/journal")
      for (name, serial) in [("a", 70), ("b", 71)] { scan(name, serial) }
      if has_crashed { write_file("{records}/working/c", image(72)) }

      (ended, begun) = sim.pause_at_file_operation(
        operation,
        1m,
        () => run_command(command),
        _ => {
          if read_file("in/b") is none { none } else { some(begin_again("b", 71)) }
        },
      )

      expect ended.exit_code == 0
      some(some(file)) = take begun else break
      write_rest(file, 71)
      expect run_command(command).exit_code == 0
      passed.push(names_in("{records}/passed").words().has("b"))
    }

    // Nothing keeps the scanner out during the move, which opens both folders and then renames.
    expect passed.size > 10 and passed[..passed.size - 3].all(has_passed => has_passed)
  })
}

test "temporary files and folders are left where they are" with scenarios {
  in_office(() => {
    for name in [".a", "b.part", "c.tmp", "d~", "e/f", "g"] { scan(name, 70) }
    _ = run_once()
    expect names_in("in") == ".a b.part c.tmp d~ f" and names_in("out/passed") == "g"
  })
}

test "a file that's still growing is left for later" with scenarios {
  in_office(() => {
    write_file("in/a", "routing: 021")
    process = start_command("{office.arguments} --once")
    wait(500ms)
    scan("a", 70)
    expect process.wait_for_exit(1m) == 0 and names_in("in") == "a"
    expect process.stderr() == "warn: files weren't ready yet left=1\n"
  })
}

test "files are taken up in the order that they landed" with scenarios {
  in_office(() => {
    for name in ["b", "a"] {
      scan(name, 70)
      wait(1s)
    }

    _ = run_once("--workers 1")
    expect names_in("out/passed") == "b"
  })
}

test "the incoming folder can't hold the records or the returns, or be among them" with scenarios {
  in_office(() => {
    write_file("in/returns.csv", no_returns)
    refused = run_command(
      each(
        "in --returns in/returns.csv --records out",
        "in --returns returns.csv --records in",
        "in --returns returns.csv --records in/out",
        "in --returns returns.csv --records .",
      )
    )
    expect refused.exit_code == 2 and refused.stderr.contains("keep INCOMING apart")
    expect names_in("in") == "returns.csv"
  })
}

test "the run ends if the incoming folder goes away" with scenarios {
  in_office(() => {
    process = start_command(office.arguments)
    wait(5s)
    on_machine(() => io.rename("in", "gone"))
    expect process.wait_for_exit(1m) == 1
    expect process.stderr() == "checkwatch: \"in\": no such file or folder\n"
  })
}
