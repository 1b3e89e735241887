// These tests run the real main, and crash it or fail its disk at each step of a batch.
import io
import tasks
import server/scenarios { CommandResult, power_loss, read_file, start_command, wait }
import ./office {
  column, image, in_office, names_in, on_machine, paths_in, run_once, scan, send_back, total,
  with_files_waiting,
}

// Presents both checks again, and checks every file and report.
fn expect_each_paid_once() {
  scan("f70", 70)
  scan("g71", 71)
  expect run_once().exit_code == 0

  expect names_in("in") == "" and names_in("out/working") == ""
  expect names_in("out/passed") == "a70 d71"
  expect names_in("out/flagged").words().list().sorted().join(" ") == "b70 c71 f70 g71"
  expect names_in("out/rejected") == "e" and column("rejected", "file").size == 1
  expect ["read", "passed", "flagged", "rejected"].map(name => total(name)) == [7, 2, 4, 1]

  statuses = column("review", "status")
  var listed = List<Text>()
  for index, file in column("review", "file") {
    if statuses[index] == "REVIEW" { listed.push("out/{file}") }
  }

  expect listed.sorted() == paths_in("out/flagged")
}

test "whatever fails, each file gets one verdict and each check passes once" with scenarios {
  set_time_limit(120s)
  with_files_waiting(() => {
    _ = simulate(() => run_once())
    expect run_once().exit_code == 0
    power_loss()
    expect_each_paid_once()
  })
}

test "a file that has been passed stays passed, whatever fails next" with scenarios {
  set_time_limit(120s)
  with_files_waiting(() => {
    _ = simulate(() => run_once())
    paid = paths_in("out/passed")
    power_loss()
    expect run_once().exit_code == 0
    expect paid.all(path => paths_in("out/passed").has(path))
    expect_each_paid_once()
  })
}

test "whatever fails, and fails again in recovery, one return allows one payment" with scenarios {
  set_time_limit(120s)
  in_office(() => {
    scan("a", 70)
    _ = run_once()
    send_back(70)
    scan("b", 70)
    simulate(() => for _ in 0..2 { _ = run_once() })
    power_loss()
    expect run_once().exit_code == 0

    scan("c", 70)
    expect run_once().exit_code == 0
    expect names_in("out/passed") == "a b" and names_in("out/flagged") == "c"
    expect column("review", "status") == ["passed earlier", "passed earlier", "REVIEW"]
    expect ["read", "passed", "flagged"].map(name => total(name)) == [3, 2, 1]
  })
}

test "a passed image survives a power cut, even if the scanner never synced it" with scenarios {
  in_office(() => {
    on_machine(() => io.save("in/a", image(70), durable: false))

    expect run_once().exit_code == 0
    simulate(only: [], () => power_loss())
    expect paths_in("out/passed").map(path => read_file(path)) == [image(70)]
  })
}

test "a signal at any time leaves no batch half done" (delay_ms: u8) with scenarios {
  with_files_waiting(() => {
    process = start_command(office.arguments)
    wait(1s + 1ms * Int(delay_ms))
    process.signal(:term)
    expect process.wait_for_exit(1m) == 143 and names_in("out/working") == ""
    expect run_once().exit_code == 0
    expect_each_paid_once()
  })
}

test "two runs that start together don't both pass a check" with scenarios {
  refused = CommandResult {
    exit_code: 1,
    stderr: "checkwatch: another run is using the records folder\n",
  }

  with_files_waiting(() => {
    results = simulate(only: [], () => tasks.map_index(2, _ => run_once()))

    // One does the batch. The other is refused, unless it's so late that the first has ended.
    expect results.count(each => each.exit_code == 0 and each.stderr.contains("read=4")) == 1
    expect results.count(each => each == refused or each == CommandResult {}) == 1
    expect_each_paid_once()
  })
}
