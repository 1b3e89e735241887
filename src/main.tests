// These tests run the real main through its ordinary work, and compare it with a simple model.
import server/scenarios {
  CommandResult, move_clock, read_file, run_command, start_command, wait, write_file,
}
import ./office {
  column, image, in_office, names_in, paths_in, run_once, scan, scan_and_wait, send_back,
  while_watching,
}
import ./saved_records { batch_at, century, write_records }

test "a batch's counts are logged" with scenarios {
  in_office(() => {
    for name in ["a", "b", "c"] { scan(name, 70) }
    scan("d", 71)
    for name in ["e", "f"] { write_file("in/{name}", image(70, routing: "021000022")) }
    write_file("in/empty", "")
    expect run_once("--workers {each(1, 4)}")
      == CommandResult { stderr: "info: batch done batch=1 read=7 passed=2 flagged=2 rejected=3\n" }
  })
}

test "an empty folder makes no batch" with scenarios {
  in_office(() => expect run_once() == CommandResult {})
}

test "a wrong command line exits with 2" with scenarios {
  in_office(() => {
    expect run_command("in").exit_code == 2
    expect run_once("--retention-days 0").exit_code == 2
    expect run_once("--workers 0").exit_code == 2
  })
}

test "each file is moved, unchanged, to the folder for its verdict" with scenarios {
  in_office(() => {
    for name in ["a", "b"] { scan(name, 70) }
    write_file("in/c", "junk")
    _ = run_once("--workers 1")
    expect names_in("in") == "" and names_in("out/working") == ""
    expect ["passed", "flagged", "rejected"].map(kind => names_in("out/{kind}")) == ["a", "b", "c"]
    expect read_file(paths_in("out/passed")[0]) == image(70)
  })
}

test "a scan with any one fault is rejected, and never compared with the good one" with scenarios {
  in_office(() => {
    scan("good", 70)
    faulty: List<Text> = [
      image(70, routing: "021000022"),
      image(70, routing: "021000022"),
      image(70).trim_suffix("\nII*\n"),
      image(70).replace("serial: 70\n", ""),
      "serial: 71\n{image(70)}",
      image(72).replace("950.00", "950"),
      image(73).replace("950.00", "950.005"),
    ]

    for index, contents in faulty { write_file("in/faulty{index}", contents) }
    expect run_once()
      == CommandResult { stderr: "info: batch done batch=1 read=8 passed=1 flagged=0 rejected=7\n" }
  })
}

test "a check that's spelled another way is a copy, and one with another amount isn't"
    with scenarios {
  in_office(() => {
    write_records([batch_at("2026-06-01T09:00:00Z", [saved_records.passed("a70", 70)])])
    header =
      "AMOUNT:950.0\r\nscanner: 4\r\nSerial: 0070\r\naccount: 00 12-345\r\nrouting: 021000021"
    write_file("in/respelled", "{header}\r\n\r\nIMAGE")
    write_file("in/other_amount", image(70).replace("950.00", "950.01"))
    for name in [".hidden", "c.part", "d.tmp", "e~", "folder/f"] { scan(name, 70) }
    expect run_once(century).stderr.contains("batch=2 read=2 passed=1 flagged=1 rejected=0")
    expect names_in("out/flagged") == "respelled"
  })
}

test "a later run remembers a check, even under the same file name" with scenarios {
  in_office(() => {
    for _ in 0..3 {
      scan("a", 70)
      _ = run_once()
    }

    expect names_in("out/passed") == "a" and names_in("out/flagged") == "a a"
  })
}

test "files are compared as they land, with the latest returns" with scenarios {
  while_watching(process => {
    scan_and_wait("a", 70)
    scan_and_wait("b", 70)
    send_back(70)
    scan_and_wait("c", 70)
    expect names_in("out/passed") == "a c" and names_in("out/flagged") == "b"
    expect process.stderr().lines() == [
      "info: batch done batch=1 read=1 passed=1 flagged=0 rejected=0",
      "info: batch done batch=2 read=1 passed=0 flagged=1 rejected=0",
      "info: batch done batch=3 read=1 passed=1 flagged=0 rejected=0",
    ]
  })
}

type Serial = Int where 0 <= it <= 1
type Copies = Int where 1 <= it <= 2
type Step = present(Serial, Copies) | bounce(Serial) | stop_payment(Serial) | four_days_pass
type Steps = List<Step> where it.size <= 16

// The spec's rule for one check, kept as a count and a flag, with no times of passes or returns.
data ModelCheck { passes: Int = 0, is_returned: Bool = false, days_unseen: Int = 0 }

fn ModelCheck.present(edit self, window_days: Int) -> Bool {
  if @days_unseen > window_days { self = ModelCheck {} }
  @days_unseen = 0
  if @passes == 3 or (@passes > 0 and not @is_returned) { return false }
  (@passes, @is_returned) = (@passes + 1, false)
  true
}

test "any story of presentments and returns matches a simple model" (steps: Steps) with scenarios {
  set_time_limit(120s)
  in_office(() => {
    var model = [ModelCheck {}; 2], passed = List<Text>(), flagged = List<Text>()
    for step in steps {
      match step {
        :present(serial, copies) => {
          var passes = 0
          for number in 0..copies {
            scan("copy{number}", serial)
            if model[serial].present(6) { passes += 1 }
          }

          expect run_once("--retention-days 6").exit_code == 0
          passed.push("{passes}")
          flagged.push("{copies - passes}")
        }
        :bounce(serial) => {
          send_back(serial)
          model[serial].is_returned = true
        }
        :stop_payment(serial) => send_back(serial, "stop payment")
        :four_days_pass => {
          move_clock(24h * 4)
          for edit check in model { check.days_unseen += 4 }
        }
      }
    }

    expect column("batches", "passed") == passed and column("batches", "flagged") == flagged
  })
}

// What happens while the command is watching.
type Event = lands(Serial) | misread_lands | bounces(Serial) | four_days_pass | killed
type Events = List<Event> where it.size <= 20

// Follows the same rule as ModelCheck, and remembers the files that the review list has to show.
data ModelFiles { check: ModelCheck = ModelCheck {}, names: List<Text> = [] }

test "a watch sorts and lists each file as the model does" (events: Events) with scenarios {
  set_time_limit(120s)
  in_office(() => {
    command = "{office.arguments} --retention-days 6 --workers 1"
    var process = start_command(command), model = [ModelFiles {}, ModelFiles {}], count = 100
    var passed = List<Text>(), flagged = List<Text>(), rejected = List<Text>()
    var listed = List<Text>()
    wait(5s)
    for event in events {
      count += 1
      name = "{count}"
      match event {
        :lands(serial) => {
          scan_and_wait(name, serial)
          edit seen = model[serial]
          has_passed = seen.check.present(6)
          if has_passed and seen.check.passes == 1 { seen.names.clear() }
          seen.names.push(name)
          if has_passed {
            passed.push(name)
          } else {
            flagged.push(name)
            listed.extend(seen.names)
          }
        }
        :misread_lands => {
          write_file("in/{name}", image(0, routing: "021000022"))
          wait(3s)
          rejected.push(name)
        }
        :bounces(serial) => {
          send_back(serial, pause: 1s)
          model[serial].check.is_returned = true
        }
        :four_days_pass => {
          move_clock(24h * 4)
          for edit seen in model { seen.check.days_unseen += 4 }
        }
        :killed => {
          process.signal(:kill)
          _ = process.wait_for_exit(1s)
          process = start_command(command)
          wait(5s)
        }
      }
    }

    expect ["passed", "flagged", "rejected"].map(kind => names_in("out/{kind}"))
      == [passed, flagged, rejected].map(names => names.join(" "))
    expect column("review", "file").map(path => copy path.last_bytes(3)) == listed
    process.signal(:term)
    expect process.wait_for_exit(1s) == 143
  })
}
