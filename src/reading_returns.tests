// These tests run the real main on a returns file that's missing, half written or badly formed.
import time
import server/scenarios { CommandResult, remove_file, start_command, wait, write_file }
import ./office {
  in_office, names_in, no_returns, open_list, run_once, scan, scan_and_wait, while_watching,
}
import ./saved_records { batch_at, century, flagged, passed, write_records }

test "a last return that may be cut in its offset or its reason waits for its line ending"
    with scenarios {
  in_office(() => {
    write_records([
      batch_at("2026-06-01T09:00:00Z", [passed("a70", 70), passed("a71", 71)]),
      batch_at("2026-06-05T09:00:00Z", [flagged("b70", 70), flagged("b71", 71)]),
    ])
    (names, cells, rest) = each(
      ("reason,returned_at", "NSF,2026-06-01T14:15:00+05", ":30"),
      ("returned_at,reason", "2026-06-03T10:00:00Z,NSF", " fee refund"),
    )
    rows = [71, 70].map(serial => "{office.check_cells(serial)},{cells}").join("\n")
    write_file("returns.csv", "routing,account,serial,amount,{names}\n{rows}")
    expect open_list(century) == ["b70 1 no", "b71 1 yes"]

    scan("c70", 70)
    expect run_once(century).stderr.contains("skipped a return")
    expect names_in("out/passed") == "a70 a71"

    was_whole = each(true, false)
    office.key_in(if was_whole { "\n" } else { "{rest}\n" })
    expect open_list(century)[0] == if was_whole { "b70 1 yes" } else { "b70 1 no" }
  })
}

test "a bad line in the returns file is named" with scenarios {
  in_office(() => {
    write_file("returns.csv", "{no_returns}oops\n")
    expect run_once().stderr
      == "warn: skipped a return problem=\"it has 1 cell, and not 6\" line=2\n"
  })
}

test "a bad line that's added during a watch is named once" with scenarios {
  while_watching(process => {
    write_file("returns.csv", "{no_returns}oops\n")
    scan_and_wait("a", 70)
    scan_and_wait("b", 71)
    expect process.stderr().count("skipped a return") == 1
  })
}

test "nothing is compared without the returns file" with scenarios {
  in_office(() => {
    scan("a", 70)
    remove_file("returns.csv")
    expect run_once() == CommandResult {
      exit_code: 1,
      stderr: "checkwatch: \"returns.csv\": no such file or folder\n",
    }
  })
}

test "a single run fails if the returns file goes away before its batch" with scenarios {
  in_office(() => {
    scan("a", 70)
    process = start_command("{office.arguments} --once")
    wait(500ms)
    remove_file("returns.csv")
    expect process.wait_for_exit(1m) == 1 and names_in("in") == "a"
  })
}

test "files wait while the returns file is being replaced" with scenarios {
  while_watching(process => {
    write_file("returns.csv", "")
    scan_and_wait("a", 70)
    expect names_in("in") == "a" and process.stderr().contains("waiting for the returns file")

    write_file("returns.csv", no_returns)
    wait(1m)
    expect names_in("out/passed") == "a"
  })
}

test "half of one check's return doesn't let another check be paid again" with scenarios {
  in_office(() => {
    scan("a", 7)
    _ = run_once()
    wait(1h)

    // This is the return of serial number 70, without its last digit.
    line = "{time.format(Clock.now())},NSF,021000021,12345,950.00,7"
    write_file("returns.csv", "returned_at,reason,routing,account,amount,serial\n{line}")
    scan("b", 7)
    expect run_once().exit_code == 0
    expect names_in("out/passed") == "a" and names_in("out/flagged") == "b"
  })
}

const with_notes = "routing,account,serial,amount,reason,returned_at,note\n"

fn return_now(serial: Int) -> Text {
  office.return_row(serial, time.format(Clock.now())).trim_end()
}

test "a row with a note of several lines is one return" with scenarios {
  in_office(() => {
    for serial in [70, 71] { scan("first{serial}", serial) }
    _ = run_once()
    wait(1h)

    note = "\"first keyed as the \"\"wrong\"\" check:\n{return_now(71)},x\nwill redeposit\""
    write_file("returns.csv", "{with_notes}{return_now(70)},{note}\n")
    for serial in [70, 71] { scan("again{serial}", serial) }
    log = run_once().stderr
    expect names_in("out/passed") == "first70 first71 again70"
    expect log == "info: batch done batch=2 read=2 passed=1 flagged=1 rejected=0\n"
  })
}

test "nothing is compared while a note is left open" with scenarios {
  in_office(() => {
    write_file("returns.csv", "{with_notes}{return_now(70)},\"never closed\n{return_now(71)},x\n")
    scan("a", 71)
    refused = run_once()
    expect refused.exit_code == 1 and names_in("in") == "a"
    expect refused.stderr.contains("quote") and refused.stderr.contains("line 2")
  })
}

test "files wait until a note in the returns file is closed" with scenarios {
  while_watching(process => {
    opened = "{with_notes}{return_now(70)},\"half of\n"
    write_file("returns.csv", opened)
    scan_and_wait("a", 70)
    expect names_in("in") == "a"
    expect process.stderr().contains("quote") and process.stderr().contains("line 2")

    write_file("returns.csv", "{opened}a note\"\n")
    wait(1m)
    expect names_in("out/passed") == "a"
  })
}
