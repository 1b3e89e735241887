// These tests run the real main with scans that a crash left in working/, and with strays there.
import file_details
import io
import server/scenarios { CommandResult, main_host, read_file, start_command, wait, write_file }
import ./office {
  column, everything_in, image, in_office, make_folder, names_in, on_machine, paths_in, run_once,
  scan, total, with_files_waiting,
}

test "files that a crash left in working/ are taken up in the order that they landed"
    with scenarios {
  in_office(() => {
    for name in ["b", "a"] {
      write_file("out/working/{name}", image(70))
      wait(1h)
    }

    expect run_once("--workers 1").exit_code == 0
    expect names_in("out/passed") == "b" and names_in("out/flagged") == "a"
  })
}

test "the older copy passes even if a power cut undid its move, and kept the newer one's"
    with scenarios {
  in_office(() => {
    scan("b", 70)
    wait(1h)
    write_file("out/working/a", image(70))

    expect run_once().exit_code == 0
    expect names_in("out/passed") == "b" and names_in("out/flagged") == "a"
  })
}

test "a file that waits in working/ isn't replaced by another of its name" with scenarios {
  in_office(() => {
    scan("a", 70)
    wait(1h)
    write_file("out/working/a", image(71))

    expect run_once().exit_code == 0
    expect paths_in("out/passed").map(path => read_file(path)) == [image(71), image(70)]
  })
}

test "a file that's removed after it was listed is left out of the batch" with scenarios {
  with_files_waiting(() => {
    taken = on_machine(() => {
      listed = scans_in("in").filter(entry => entry.name is "b70" | "c71")
      io.remove("in/c71")
      take_in(Records.open("out", is_new: false), "in", listed.reversed())
    })

    expect taken == ["b70"] and names_in("out/working") == "b70"
  })
}

test "a stray folder or temporary file in working/ is left alone, and isn't counted"
    with scenarios {
  in_office(() => {
    stray = "out/working/{each("@eaDir/thumb", ".DS_Store")}"
    write_file(stray, "x")
    scan("a", 70)
    expect run_once()
      == CommandResult { stderr: "info: batch done batch=1 read=1 passed=1 flagged=0 rejected=0\n" }
    expect paths_in("out/working") == [stray]
  })
}

type Stray = folder | pipe | broken_link | link_to_scan | link_to_returns

fn Stray.put_in_working(self, name: Str) {
  make_folder("out/working")
  path: Path = "out/working/{name}"
  on_machine(() => match self {
    :folder => io.make_folders("{path}/thumbs")
    :pipe => file_details.make_pipe(path, 0x180)
    :broken_link => file_details.make_symlink("nowhere", path)
    :link_to_scan => file_details.make_symlink("../../in/a", path)
    :link_to_returns => file_details.make_symlink("../../returns.csv", path)
  })
}

// Copies of one check, which can be told apart whatever they're called.
fn marked(mark: Str) -> Text { "{image(70)}{mark}" }

fn expect_first_paid_and_copy_flagged() {
  expect paths_in("out/passed").map(path => read_file(path)) == [marked("first")]
  expect paths_in("out/flagged").map(path => read_file(path)) == [marked("copy")]
  expect ["read", "passed", "flagged", "rejected"].map(name => total(name)) == [2, 1, 1, 0]
  expect column("review", "file").map(file => "out/{file}")
    == paths_in("out/passed") + paths_in("out/flagged")
  expect names_in("in") == ""
}

// How far the first of two copies has got when the strays appear.
type Stage = waiting | watched | taken_in | sorted_and_pending

test "whatever is in working/, and whenever it came, each scan gets one verdict" with scenarios {
  set_time_limit(120s)
  in_office(() => {
    stage: Stage = each(Stage.all)
    (first, second) = each(("a", "b"), ("a".repeat(255), "b".repeat(255)))
    watch = if stage is :watched { some(start_command(office.arguments)) } else { none }
    wait(5s)
    if stage is :taken_in { write_file("out/working/{first}", marked("first")) }
    if stage is :sorted_and_pending {
      write_file("in/{first}", marked("first"))
      _ = run_once()
      office.move_file(paths_in("out/journal")[0], "out/pending.json")
    }

    stray: Stray = each(Stray.all)
    for name in ["@eaDir", second] { stray.put_in_working(name) }
    if stage is not :taken_in { stray.put_in_working(first) }
    for name in [".a", "a~", "a.tmp", "a.part"] { write_file("out/working/{name}", image(70)) }
    strays =
      everything_in("out/working").filter(((name, _)) => stage is not :taken_in or name != first)

    if stage is :waiting | :watched { write_file("in/{first}", marked("first")) }
    wait(500ms)
    write_file("in/{second}", marked("copy"))
    if watch is some(process) {
      wait(5s)
      expect names_in("in") == ""
      process.signal(:term)
      expect process.wait_for_exit(1s) == 143
    }

    expect run_once().exit_code == 0
    expect_first_paid_and_copy_flagged()
    expect everything_in("out/working") == strays
  })
}

test "whatever fails, a scan whose name a stray has gets one verdict" with scenarios {
  set_time_limit(120s)
  in_office(() => {
    Stray.folder.put_in_working("b")
    write_file("in/b", marked("first"))
    wait(1s)
    write_file("in/a", marked("copy"))

    _ = simulate(() => run_once())
    expect run_once().exit_code == 0
    expect_first_paid_and_copy_flagged()
    expect everything_in("out/working").map(((name, _)) => name) == ["b", "b/thumbs"]
  })
}

test "a scan that a power cut left under both its own name and a spare one is compared once"
    with scenarios {
  in_office(() => {
    make_folder("out/working")
    name = each("a", "a_b", "a".repeat(255))
    scan(name, 70)
    spare = spare_name(name, 12)
    on_machine(() => file_details.make_hard_link("in/{name}", "out/working/{spare}"))

    expect run_once().stderr == "info: batch done batch=1 read=1 passed=1 flagged=0 rejected=0\n"
    expect names_in("in") == ""
  })
}

test "a scan takes the first spare name that's free, and another scan may have that"
    with scenarios {
  in_office(() => {
    main_host().edit_disk(disk => disk.supports_new_renames = each(true, false))
    for name in ["a", "renamed1_a"] { Stray.folder.put_in_working(name) }
    scan("a", 70)
    scan("renamed2_a", 71)
    expect run_once().exit_code == 0
    expect names_in("out/passed") == "renamed1_renamed2_a renamed2_a"
  })
}
