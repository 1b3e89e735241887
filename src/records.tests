// These tests run the real main, and crash it or fail its disk at each step of a batch.
import file_details
import io
import tasks
import server/scenarios {
  CommandResult, main_host, power_loss, read_file, run_command, start_command, wait, write_file,
}
import ./incoming { scans_in }
import ./intake
import ./office {
  column, everything_in, image, in_office, make_folder, names_in, on_machine, paths_in, run_once,
  scan, send_back,
}

// One check has passed. A copy of it, two copies of another and a misread one are waiting. Of those
// two, the older has the later name.
fn with_files_waiting(scene: fn()) {
  in_office(() => {
    scan("a70", 70)
    _ = run_once()
    scan("d71", 71)
    wait(1s)
    for (name, serial) in [("b70", 70), ("c71", 71)] { scan(name, serial) }
    write_file("in/e", image(72, routing: "021000022"))
    scene()
  })
}

fn total(name: Str) -> Int {
  column("batches", name).sum(cell => cell.to_int() else panic("a count"))
}

// Presents both checks again, and checks every file and report.
fn expect_each_paid_once() {
  scan("f70", 70)
  scan("g71", 71)
  expect run_once().exit_code == 0

  expect names_in("in") == "" and names_in("out/working") == ""
  expect names_in("out/passed") == "a70 d71"
  expect names_in("out/flagged").words().list().sorted().join(" ") == "b70 c71 f70 g71"
  expect names_in("out/rejected") == "e" and column("rejected", "file").size == 1
  expect ["read", "passed", "flagged", "rejected"].map(name => total(name)) == [7, 2, 4, 1]

  statuses = column("review", "status")
  var listed = List<Text>()
  for index, file in column("review", "file") {
    if statuses[index] == "REVIEW" { listed.push("out/{file}") }
  }

  expect listed.sorted() == paths_in("out/flagged")
}

test "whatever fails, each file gets one verdict and each check passes once" with scenarios {
  set_time_limit(120s)
  with_files_waiting(() => {
    _ = simulate(() => run_once())
    expect run_once().exit_code == 0
    power_loss()
    expect_each_paid_once()
  })
}

test "a file that has been passed stays passed, whatever fails next" with scenarios {
  set_time_limit(120s)
  with_files_waiting(() => {
    _ = simulate(() => run_once())
    paid = paths_in("out/passed")
    power_loss()
    expect run_once().exit_code == 0
    expect paid.all(path => paths_in("out/passed").has(path))
    expect_each_paid_once()
  })
}

test "whatever fails, and fails again in recovery, one return allows one payment" with scenarios {
  set_time_limit(120s)
  in_office(() => {
    scan("a", 70)
    _ = run_once()
    send_back(70)
    scan("b", 70)
    simulate(() => for _ in 0..2 { _ = run_once() })
    power_loss()
    expect run_once().exit_code == 0

    scan("c", 70)
    expect run_once().exit_code == 0
    expect names_in("out/passed") == "a b" and names_in("out/flagged") == "c"
    expect column("review", "status") == ["passed earlier", "passed earlier", "REVIEW"]
    expect ["read", "passed", "flagged"].map(name => total(name)) == [3, 2, 1]
  })
}

test "files that a crash left in working/ are taken up in the order that they landed"
    with scenarios {
  in_office(() => {
    for name in ["b", "a"] {
      write_file("out/working/{name}", image(70))
      wait(1h)
    }

    expect run_once("--workers 1").exit_code == 0
    expect names_in("out/passed") == "b" and names_in("out/flagged") == "a"
  })
}

test "the older copy passes even if a power cut undid its move, and kept the newer one's"
    with scenarios {
  in_office(() => {
    scan("b", 70)
    wait(1h)
    write_file("out/working/a", image(70))

    expect run_once().exit_code == 0
    expect names_in("out/passed") == "b" and names_in("out/flagged") == "a"
  })
}

test "a file that waits in working/ isn't replaced by another of its name" with scenarios {
  in_office(() => {
    scan("a", 70)
    wait(1h)
    write_file("out/working/a", image(71))

    expect run_once().exit_code == 0
    expect paths_in("out/passed").map(path => read_file(path)) == [image(71), image(70)]
  })
}

test "a passed image survives a power cut, even if the scanner never synced it" with scenarios {
  in_office(() => {
    on_machine(() => io.save("in/a", image(70), durable: false))

    expect run_once().exit_code == 0
    simulate(only: [], () => power_loss())
    expect paths_in("out/passed").map(path => read_file(path)) == [image(70)]
  })
}

test "a file that's removed after it was listed is left out of the batch" with scenarios {
  with_files_waiting(() => {
    taken = on_machine(() => {
      listed = scans_in("in").filter(entry => entry.name is "b70" | "c71")
      io.remove("in/c71")
      intake.take_in(Records.open("out", is_new: false), "in", listed.reversed())
    })

    expect taken == ["b70"] and names_in("out/working") == "b70"
  })
}

test "a signal at any time leaves no batch half done" (delay_ms: u8) with scenarios {
  with_files_waiting(() => {
    process = start_command(office.arguments)
    wait(1s + 1ms * Int(delay_ms))
    process.signal(:term)
    expect process.wait_for_exit(1m) == 143 and names_in("out/working") == ""
    expect run_once().exit_code == 0
    expect_each_paid_once()
  })
}

test "two runs that start together don't both pass a check" with scenarios {
  refused = CommandResult {
    exit_code: 1,
    stderr: "checkwatch: another run is using the records folder\n",
  }

  with_files_waiting(() => {
    results = simulate(only: [], () => tasks.map_index(2, _ => run_once()))

    // One does the batch. The other is refused, unless it's so late that the first has ended.
    expect results.count(each => each.exit_code == 0 and each.stderr.contains("read=4")) == 1
    expect results.count(each => each == refused or each == CommandResult {}) == 1
    expect_each_paid_once()
  })
}

table Found     | has_history: Bool {
  nothing       | false
  empty_share   | false
  empty_folder  | false
  other_files   | false
  half_begun    | false
  journal_file  | false
  empty_journal | true
  used_journal  | true
}

fn Found.put_in_share(self) {
  match self {
    :nothing => {}
    :empty_share => make_folder("share")
    :empty_folder => make_folder("share/books")
    :other_files => write_file("share/books/letters/journal/notes", "?")
    :half_begun => {
      write_file("share/books/lock", "")
      make_folder("share/books/working")
    }
    :journal_file => write_file("share/books/journal", "?")
    :empty_journal => make_folder("share/books/journal")
    :used_journal => {
      make_folder("share/books/journal")
      scan("earlier", 69)
      expect run_command("{on_share} --once").exit_code == 0
    }
  }
}

const on_share = "in --returns returns.csv --records share/books"

test "a history is begun only on request, and a refusal changes nothing" with scenarios {
  in_office(() => {
    found: Found = each(Found.all)
    found.put_in_share()
    is_waiting = each(true, false)
    if is_waiting { scan("a", 70) }
    before = everything_in(".")

    (wrong, right) = if found.has_history { (" --new-records", "") } else { ("", " --new-records") }
    process = start_command("{on_share}{wrong}{each(" --once", "")}")
    expect process.wait_for_exit(1m) == 1 and everything_in(".") == before
    words = if found.has_history {
      ["already", "leave out"]
    } else {
      ["no history", "check the path"]
    }

    for word in words[..] + ["share/books", "--new-records"] {
      expect process.stderr().contains(word)
    }

    // The other way works, unless a file has the journal's name. After that, there's a history.
    exit_code = if found is :journal_file { 1 } else { 0 }
    expect run_command("{on_share}{right} --once").exit_code == exit_code
    expect names_in("share/books/passed").words().has("a") == (is_waiting and exit_code == 0)
    expect run_command("{on_share} --once").exit_code == exit_code
    expect run_command("{on_share} --once --new-records").exit_code == 1
  })
}

test "however a first run is interrupted, the next works with the option or without it"
    with scenarios {
  set_time_limit(120s)
  in_office(() => {
    scan("a", 70)
    _ = simulate(() => run_command("{on_share} --once --new-records"))
    if run_command("{on_share} --once").exit_code != 0 {
      expect names_in("in") == "a"
      expect run_command("{on_share} --once --new-records").exit_code == 0
    }

    power_loss()
    scan("b", 70)
    expect run_command("{on_share} --once").exit_code == 0
    expect names_in("share/books/passed") == "a" and names_in("share/books/flagged") == "b"
  })
}

test "of two runs that both ask for a new history, one begins it" with scenarios {
  in_office(() => {
    results = simulate(only: [], () => {
      tasks.map_index(2, _ => run_command("{on_share} --once --new-records"))
    })

    expect results.map(each => each.exit_code).sorted() == [0, 1]
  })
}

test "asking for a new history doesn't get round a lost journal" with scenarios {
  with_files_waiting(() => {
    on_machine(() => io.remove_tree("out/journal"))
    expect run_once().stderr.contains("no history")
    for option in ["--new-records", ""] {
      expect run_once(option) == CommandResult {
        exit_code: 1,
        stderr: "checkwatch: the journal has no record of batch 1\n",
      }
    }

    expect names_in("out/passed") == "a70"
  })
}

type Stray = folder | pipe | broken_link | link_to_scan | link_to_returns

fn Stray.put_in_working(self, name: Str) {
  make_folder("out/working")
  path: Path = "out/working/{name}"
  on_machine(() => match self {
    :folder => io.make_folders("{path}/thumbs")
    :pipe => file_details.make_pipe(path, 0x180)
    :broken_link => file_details.make_symlink("nowhere", path)
    :link_to_scan => file_details.make_symlink("../../in/a", path)
    :link_to_returns => file_details.make_symlink("../../returns.csv", path)
  })
}

// Copies of one check, which can be told apart whatever they're called.
fn marked(mark: Str) -> Text { "{image(70)}{mark}" }

fn expect_first_paid_and_copy_flagged() {
  expect paths_in("out/passed").map(path => read_file(path)) == [marked("first")]
  expect paths_in("out/flagged").map(path => read_file(path)) == [marked("copy")]
  expect ["read", "passed", "flagged", "rejected"].map(name => total(name)) == [2, 1, 1, 0]
  expect column("review", "file").map(file => "out/{file}")
    == paths_in("out/passed") + paths_in("out/flagged")
  expect names_in("in") == ""
}

// How far the first of two copies has got when the strays appear.
type Stage = waiting | watched | taken_in | sorted_and_pending

test "whatever is in working/, and whenever it came, each scan gets one verdict" with scenarios {
  set_time_limit(120s)
  in_office(() => {
    stage: Stage = each(Stage.all)
    (first, second) = each(("a", "b"), ("a".repeat(255), "b".repeat(255)))
    watch = if stage is :watched { some(start_command(office.arguments)) } else { none }
    wait(5s)
    if stage is :taken_in { write_file("out/working/{first}", marked("first")) }
    if stage is :sorted_and_pending {
      write_file("in/{first}", marked("first"))
      _ = run_once()
      office.move_file(paths_in("out/journal")[0], "out/pending.json")
    }

    stray: Stray = each(Stray.all)
    for name in ["@eaDir", second] { stray.put_in_working(name) }
    if stage is not :taken_in { stray.put_in_working(first) }
    for name in [".a", "a~", "a.tmp", "a.part"] { write_file("out/working/{name}", image(70)) }
    strays =
      everything_in("out/working").filter(((name, _)) => stage is not :taken_in or name != first)

    if stage is :waiting | :watched { write_file("in/{first}", marked("first")) }
    wait(500ms)
    write_file("in/{second}", marked("copy"))
    if watch is some(process) {
      wait(5s)
      expect names_in("in") == ""
      process.signal(:term)
      expect process.wait_for_exit(1s) == 143
    }

    expect run_once().exit_code == 0
    expect_first_paid_and_copy_flagged()
    expect everything_in("out/working") == strays
  })
}

test "whatever fails, a scan whose name a stray has gets one verdict" with scenarios {
  set_time_limit(120s)
  in_office(() => {
    Stray.folder.put_in_working("b")
    write_file("in/b", marked("first"))
    wait(1s)
    write_file("in/a", marked("copy"))

    _ = simulate(() => run_once())
    expect run_once().exit_code == 0
    expect_first_paid_and_copy_flagged()
    expect everything_in("out/working").map(((name, _)) => name) == ["b", "b/thumbs"]
  })
}

test "a scan that a power cut left under both its own name and a spare one is compared once"
    with scenarios {
  in_office(() => {
    make_folder("out/working")
    name = each("a", "a_b", "a".repeat(255))
    scan(name, 70)
    spare = "renamed12_{name.last_bytes(220)}"
    on_machine(() => file_details.make_hard_link("in/{name}", "out/working/{spare}"))

    expect run_once().stderr == "info: batch done batch=1 read=1 passed=1 flagged=0 rejected=0\n"
    expect names_in("in") == ""
  })
}

test "a scan takes the first spare name that's free, and another scan may have that"
    with scenarios {
  in_office(() => {
    main_host().edit_disk(disk => disk.supports_new_renames = each(true, false))
    for name in ["a", "renamed1_a"] { Stray.folder.put_in_working(name) }
    scan("a", 70)
    scan("renamed2_a", 71)
    expect run_once().exit_code == 0
    expect names_in("out/passed") == "renamed1_renamed2_a renamed2_a"
  })
}
