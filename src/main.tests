// These tests run the real main on a simulated machine.
import io
import time
import server/scenarios {
  CommandResult, HostProcess, move_clock, read_file, remove_file, run_command, start_command, wait,
  write_file,
}
import ./office {
  column, image, in_office, names_in, no_returns, on_machine, paths_in, run_once, scan, send_back,
}

test "a batch's counts are logged" with scenarios {
  in_office(() => {
    for name in ["a", "b", "c"] { scan(name, 70) }
    scan("d", 71)
    for name in ["e", "f"] { write_file("in/{name}", image(70, routing: "021000022")) }
    write_file("in/empty", "")
    expect run_once("--workers {each(1, 4)}")
      == CommandResult { stderr: "info: batch done batch=1 read=7 passed=2 flagged=2 rejected=3\n" }
  })
}

test "an empty folder makes no batch" with scenarios {
  in_office(() => expect run_once() == CommandResult {})
}

test "a bad line in the returns file is named" with scenarios {
  in_office(() => {
    write_file("returns.csv", "{no_returns}oops\n")
    expect run_once().stderr
      == "warn: skipped a return problem=\"it has 1 cell, and not 6\" line=2\n"
  })
}

test "nothing is compared without the returns file" with scenarios {
  in_office(() => {
    scan("a", 70)
    remove_file("returns.csv")
    expect run_once() == CommandResult {
      exit_code: 1,
      stderr: "checkwatch: \"returns.csv\": no such file or folder\n",
    }
  })
}

test "a single run fails if the returns file goes away before its batch" with scenarios {
  in_office(() => {
    scan("a", 70)
    process = start_command("{office.arguments} --once")
    wait(500ms)
    remove_file("returns.csv")
    expect process.wait_for_exit(1m) == 1 and names_in("in") == "a"
  })
}

test "a wrong command line exits with 2" with scenarios {
  in_office(() => {
    expect run_command("in").exit_code == 2
    expect run_once("--retention-days 0").exit_code == 2
    expect run_once("--workers 0").exit_code == 2
  })
}

test "each file is moved, unchanged, to the folder for its verdict" with scenarios {
  in_office(() => {
    for name in ["a", "b"] { scan(name, 70) }
    write_file("in/c", "junk")
    _ = run_once("--workers 1")
    expect names_in("in") == "" and names_in("out/working") == ""
    expect ["passed", "flagged", "rejected"].map(kind => names_in("out/{kind}")) == ["a", "b", "c"]
    expect read_file(paths_in("out/passed")[0]) == image(70)
  })
}

test "a later run remembers a check, even under the same file name" with scenarios {
  in_office(() => {
    for _ in 0..3 {
      scan("a", 70)
      _ = run_once()
    }

    expect names_in("out/passed") == "a" and names_in("out/flagged") == "a a"
  })
}

test "a copy isn't paid from a mistyped records folder, or from an empty one" with scenarios {
  in_office(() => {
    scan("a", 70)
    expect run_once().exit_code == 0

    office.make_folder("share")
    folder = each("uot", "share", "share/out")
    scan("b", 70)
    refused = run_command("in --returns returns.csv --records {folder} --once")
    expect refused.exit_code == 1 and refused.stderr.contains(folder)
    expect names_in("in") == "b"
  })
}

test "a check returned for insufficient funds passes twice more" with scenarios {
  in_office(() => {
    for name in ["a", "b", "c", "d"] {
      scan("{name}70", 70)
      scan("{name}71", 71)
      _ = run_once()
      send_back(70)
      send_back(71, "stop payment")
    }

    expect names_in("out/passed") == "a70 a71 b70 c70"
    expect names_in("out/flagged") == "b71 c71 d70 d71"
  })
}

test "half of one check's return doesn't let another check be paid again" with scenarios {
  in_office(() => {
    scan("a", 7)
    _ = run_once()
    wait(1h)

    // This is the return of serial number 70, without its last digit.
    line = "{time.format(Clock.now())},NSF,021000021,12345,950.00,7"
    write_file("returns.csv", "returned_at,reason,routing,account,amount,serial\n{line}")
    scan("b", 7)
    expect run_once().exit_code == 0
    expect names_in("out/passed") == "a" and names_in("out/flagged") == "b"
  })
}

const with_notes = "routing,account,serial,amount,reason,returned_at,note\n"

fn return_now(serial: Int) -> Text {
  office.return_row(serial, time.format(Clock.now())).trim_end()
}

test "a row with a note of several lines is one return" with scenarios {
  in_office(() => {
    for serial in [70, 71] { scan("first{serial}", serial) }
    _ = run_once()
    wait(1h)

    note = "\"first keyed as the \"\"wrong\"\" check:\n{return_now(71)},x\nwill redeposit\""
    write_file("returns.csv", "{with_notes}{return_now(70)},{note}\n")
    for serial in [70, 71] { scan("again{serial}", serial) }
    log = run_once().stderr
    expect names_in("out/passed") == "first70 first71 again70"
    expect log == "info: batch done batch=2 read=2 passed=1 flagged=1 rejected=0\n"
  })
}

test "nothing is compared while a note is left open" with scenarios {
  in_office(() => {
    write_file("returns.csv", "{with_notes}{return_now(70)},\"never closed\n{return_now(71)},x\n")
    scan("a", 71)
    refused = run_once()
    expect refused.exit_code == 1 and names_in("in") == "a"
    expect refused.stderr.contains("quote") and refused.stderr.contains("line 2")
  })
}

test "a damaged or missing record stops the run before anything passes" with scenarios {
  in_office(() => {
    for serial in 70..73 {
      scan("a", serial)
      _ = run_once()
    }

    scan("again", 71)
    record = paths_in("out/journal")[1]
    write_file(record, "\{")
    damaged = run_once()
    expect damaged.exit_code == 1 and damaged.stderr.contains("_000002.json is damaged")

    remove_file(record)
    expect run_once() == CommandResult {
      exit_code: 1,
      stderr: "checkwatch: the journal has no record of batch 2\n",
    }

    expect names_in("in") == "again"
  })
}

// Passes three checks, in a batch each, and then presents all of them again.
fn with_copies_waiting(scene: fn(List<Text>)) {
  in_office(() => {
    for serial in 70..73 {
      scan("a", serial)
      _ = run_once()
    }

    for serial in 70..73 { scan("again{serial}", serial) }
    scene(paths_in("out/journal"))
  })
}

test "no lost record lets its check pass again, even the newest or the oldest" with scenarios {
  with_copies_waiting(journal => {
    lost = each(0..3)
    backup = read_file(journal[lost]) else panic("it was listed")
    remove_file(journal[lost])
    expect run_once() == CommandResult {
      exit_code: 1,
      stderr: "checkwatch: the journal has no record of batch {lost + 1}\n",
    }

    write_file(journal[lost], backup)
    expect run_once().stderr == "info: batch done batch=4 read=3 passed=0 flagged=3 rejected=0\n"
  })
}

test "a record is needed through the first day of the window, whatever its verdicts"
    with scenarios {
  in_office(() => {
    for contents in [image(70), each(image(71), image(70), "junk")] {
      write_file("in/a", contents)
      _ = run_once()
    }

    remove_file(paths_in("out/journal")[1])
    move_clock(24h * 180)
    expect run_once().stderr == "checkwatch: the journal has no record of batch 2\n"
    move_clock(24h)
    expect run_once() == CommandResult {}
  })
}

test "records are replayed by number, even if the clock put their dates out of order"
    with scenarios {
  in_office(() => {
    for (name, jump) in [("a", 48h), ("b", -48h)] {
      scan(name, 70)
      _ = run_once()
      move_clock(jump)
    }

    send_back(70)
    for name in ["c", "d"] {
      scan(name, 70)
      expect run_once().exit_code == 0
    }

    expect names_in("out/passed") == "a c" and names_in("out/flagged") == "d b"
  })
}

test "a gap in the journal stops the run, even once the paid files are gone" with scenarios {
  with_copies_waiting(journal => {
    on_machine(() => io.remove_tree("out/passed"))
    remove_file(journal[1])
    expect run_once().stderr == "checkwatch: the journal has no record of batch 2\n"
  })
}

test "a record that was restored from the wrong backup stops the run" with scenarios {
  with_copies_waiting(journal => {
    write_file(journal[1], read_file(journal[0]) else panic("it was listed"))
    refused = run_once()
    expect refused.exit_code == 1 and refused.stderr.contains("_000002.json is damaged: it holds")
    expect names_in("out/passed") == "a a a"
  })
}

test "stray files among the records are ignored" with scenarios {
  with_copies_waiting(journal => {
    for path in ["{journal[0]}~", "out/journal/notes.json", "out/passed/notes"] {
      write_file(path, "?")
    }

    expect run_once().stderr == "info: batch done batch=4 read=3 passed=0 flagged=3 rejected=0\n"
  })
}

test "a check is forgotten once it has gone unseen for the whole window" with scenarios {
  in_office(() => {
    (option, window) = each(("", 24h * 180), ("--retention-days 2", 48h))
    for (name, pause) in [("a", window - 1m), ("b", window - 1m), ("c", window + 1m), ("d", 0s)] {
      scan(name, 70)
      _ = run_once(option)
      move_clock(pause)
    }

    expect names_in("out/passed") == "a d" and names_in("out/flagged") == "b c"
  })
}

test "records from before the window can be archived, and their passes still count" with scenarios {
  in_office(() => {
    for name in ["a", "b", "c", "d"] {
      scan(name, 70)
      expect run_once("--retention-days 10").exit_code == 0
      send_back(70)
      if name == "c" { remove_file(paths_in("out/journal")[0]) }
      move_clock(24h * 8)
    }

    expect names_in("out/passed") == "a b c" and names_in("out/flagged") == "d"
  })
}

test "a return isn't used again once the whole journal has been archived and brought back"
    with scenarios {
  in_office(() => {
    for (name, serial) in [("a", 69), ("b", 70)] {
      scan(name, serial)
      _ = run_once("--retention-days 2")
    }

    send_back(70)
    move_clock(24h * 4)
    for (name, window_days) in [("c", 2), ("d", 30)] {
      office.archive_for(window_days)
      scan(name, 70)
      expect run_once("--retention-days {window_days}").exit_code == 0
    }

    expect names_in("out/passed") == "a b c" and names_in("out/flagged") == "d"
  })
}

type Window = short | long
type Chore = presented(Window) | returned | days_pass | clock_put_back
type Chores = List<Chore> where it.size <= 10

test "archiving all that the window allows changes no verdict or batch" (chores: Chores)
    with scenarios {
  set_time_limit(120s)
  in_office(() => {
    office.make_folder("whole/journal")
    for index, chore in chores {
      match chore {
        :presented(window) => {
          days = if window is :short { 2 } else { 30 }
          office.archive_for(days)

          // The same file goes to a second records folder, where nothing is ever archived.
          [archived, whole] = ["out", "whole"].map(folder => {
            scan("{index}", 70)
            run_command(
              "in --returns returns.csv --records {folder} --once --retention-days {days}"
            )
          }) else panic("there are two")

          expect archived == whole and whole.exit_code == 0
        }
        :returned => send_back(70, pause: 1s)
        :days_pass => move_clock(24h * 4)
        :clock_put_back => move_clock(24h * -4)
      }
    }
  })
}

test "the reports list each batch, and lead to the images" with scenarios {
  in_office(() => {
    scan("a", 70)
    _ = run_once()
    expect names_in("out/reports") == "batches.csv"

    scan("b", 70)
    scan("c", 71)
    write_file("in/d", image(70, routing: "021000022"))
    _ = run_once()
    expect column("batches", "read") == ["1", "3"] and column("batches", "flagged") == ["0", "1"]
    expect column("review", "status") == ["passed earlier", "REVIEW"]
    expect column("review", "file").map(file => "out/{file}")
      == [paths_in("out/passed")[0], paths_in("out/flagged")[0]]
    expect column("rejected", "reason") == ["the routing number fails its check digit"]
    expect column("rejected", "file").map(file => "out/{file}") == paths_in("out/rejected")
  })
}

test "the rejected list says what's wrong with each file" with scenarios {
  in_office(() => {
    (contents, reason) = each(
      ("junk", "no blank line ends the header"),
      (image(70).replace("serial", "number"), "the header has no serial"),
      ("serial: 71\n{image(70)}", "the header has more than one serial"),
      (image(70).replace("950.00", "950"), "the amount isn't in dollars and cents"),
    )
    write_file("in/a", contents)
    _ = run_once()
    expect column("rejected", "reason") == [reason]
  })
}

test "temporary files and folders are left where they are" with scenarios {
  in_office(() => {
    for name in [".a", "b.part", "c.tmp", "d~", "e/f", "g"] { scan(name, 70) }
    _ = run_once()
    expect names_in("in") == ".a b.part c.tmp d~ f" and names_in("out/passed") == "g"
  })
}

test "a stray folder or temporary file in working/ is left alone, and isn't counted"
    with scenarios {
  in_office(() => {
    stray = "out/working/{each("@eaDir/thumb", ".DS_Store")}"
    write_file(stray, "x")
    scan("a", 70)
    expect run_once()
      == CommandResult { stderr: "info: batch done batch=1 read=1 passed=1 flagged=0 rejected=0\n" }
    expect paths_in("out/working") == [stray]
  })
}

test "a file that's still growing is left for later" with scenarios {
  in_office(() => {
    write_file("in/a", "routing: 021")
    process = start_command("{office.arguments} --once")
    wait(500ms)
    scan("a", 70)
    expect process.wait_for_exit(1m) == 0 and names_in("in") == "a"
    expect process.stderr() == "warn: files weren't ready yet left=1\n"
  })
}

test "files are taken up in the order that they landed" with scenarios {
  in_office(() => {
    for name in ["b", "a"] {
      scan(name, 70)
      wait(1s)
    }

    _ = run_once("--workers 1")
    expect names_in("out/passed") == "b"
  })
}

test "the incoming folder can't hold the records or the returns, or be among them" with scenarios {
  in_office(() => {
    write_file("in/returns.csv", no_returns)
    refused = run_command(
      each(
        "in --returns in/returns.csv --records out",
        "in --returns returns.csv --records in",
        "in --returns returns.csv --records in/out",
        "in --returns returns.csv --records .",
      )
    )
    expect refused.exit_code == 2 and refused.stderr.contains("keep INCOMING apart")
    expect names_in("in") == "returns.csv"
  })
}

// Runs the scene while the command is watching, and then stops it.
fn while_watching(scene: fn(HostProcess)) {
  in_office(() => {
    process = start_command(office.arguments)
    wait(5s)
    scene(process)
    process.signal(:term)
    expect process.wait_for_exit(1s) == 143
  })
}

// This is far less than the time between polls, so only the watch can have noticed the file.
fn scan_and_wait(name: Str, serial: Int) {
  scan(name, serial)
  wait(3s)
}

test "files are compared as they land, with the latest returns" with scenarios {
  while_watching(process => {
    scan_and_wait("a", 70)
    scan_and_wait("b", 70)
    send_back(70)
    scan_and_wait("c", 70)
    expect names_in("out/passed") == "a c" and names_in("out/flagged") == "b"
    expect process.stderr().lines() == [
      "info: batch done batch=1 read=1 passed=1 flagged=0 rejected=0",
      "info: batch done batch=2 read=1 passed=0 flagged=1 rejected=0",
      "info: batch done batch=3 read=1 passed=1 flagged=0 rejected=0",
    ]
  })
}

test "files wait while the returns file is being replaced" with scenarios {
  while_watching(process => {
    write_file("returns.csv", "")
    scan_and_wait("a", 70)
    expect names_in("in") == "a" and process.stderr().contains("waiting for the returns file")

    write_file("returns.csv", no_returns)
    wait(1m)
    expect names_in("out/passed") == "a"
  })
}

test "files wait until a note in the returns file is closed" with scenarios {
  while_watching(process => {
    opened = "{with_notes}{return_now(70)},\"half of\n"
    write_file("returns.csv", opened)
    scan_and_wait("a", 70)
    expect names_in("in") == "a"
    expect process.stderr().contains("quote") and process.stderr().contains("line 2")

    write_file("returns.csv", "{opened}a note\"\n")
    wait(1m)
    expect names_in("out/passed") == "a"
  })
}

test "a bad line that's added during a watch is named once" with scenarios {
  while_watching(process => {
    write_file("returns.csv", "{no_returns}oops\n")
    scan_and_wait("a", 70)
    scan_and_wait("b", 71)
    expect process.stderr().count("skipped a return") == 1
  })
}

test "a second run on the same records is refused" with scenarios {
  while_watching(_ => {
    expect run_once() == CommandResult {
      exit_code: 1,
      stderr: "checkwatch: another run is using the records folder\n",
    }
  })
}

test "a second run is refused even if the lock file has been removed" with scenarios {
  while_watching(_ => {
    remove_file("out/lock")
    expect run_once() == CommandResult {
      exit_code: 1,
      stderr: "checkwatch: another run is using the records folder\n",
    }
  })
}

test "a watch waits for its turn, and then reads the latest returns" with scenarios {
  while_watching(_ => {
    scan_and_wait("a", 70)
    office.during_another_turn(() => {
      scan_and_wait("b", 70)
      send_back(70, pause: 5s)
      expect names_in("in") == "b"
    })

    wait(1s)
    expect names_in("out/passed") == "a b"
  })
}

test "a signal ends the wait for a turn" with scenarios {
  in_office(() => office.during_another_turn(() => {
    process = start_command(office.arguments)
    scan_and_wait("a", 70)
    process.signal(:term)
    expect process.wait_for_exit(1s) == 143 and names_in("in") == "a"
  }))
}

type LockChange = kept | removed | replaced | restored_with_folder

// Moves the records folder away, and puts a copy of its files in its place.
fn restore_records() {
  on_machine(() => io.rename("out", "old"))
  for path in paths_in("old") {
    write_file("out/{path.trim_prefix("old/")}", read_file(path) else panic("it was listed"))
  }
}

test "whatever is done to a watch's lock, it and a second run pay a check once" with scenarios {
  in_office(() => {
    process = start_command(office.arguments)
    scan_and_wait("a", 70)
    change: LockChange = each(LockChange.all)
    match change {
      :kept => {}
      :removed => remove_file("out/lock")
      :replaced => on_machine(() => io.save("out/lock", ""))
      :restored_with_folder => restore_records()
    }

    // The second run has the first copy to itself, if it's let in.
    write_file("other/b", image(71))
    _ = run_command("other --returns returns.csv --records out --once")
    scan_and_wait("c", 71)
    process.signal(:term)
    _ = process.wait_for_exit(1s)

    expect run_once().exit_code == 0 and names_in("in") == ""
    expect names_in("out/passed") == if change is :restored_with_folder { "a b" } else { "a c" }
  })
}

test "the window moves while the command runs" with scenarios {
  while_watching(_ => {
    scan_and_wait("a", 70)
    move_clock(24h * 181)
    scan_and_wait("b", 70)
    expect names_in("out/passed") == "a b"
  })
}

test "a clock that was wrong for a while doesn't erase the history" with scenarios {
  while_watching(_ => {
    scan_and_wait("a", 70)
    move_clock(24h * 1000)
    scan_and_wait("b", 71)
    move_clock(24h * -1000)
    scan_and_wait("c", 70)
    scan_and_wait("d", 71)
    expect names_in("out/flagged") == "c d"
  })
}

test "the run ends if the incoming folder goes away" with scenarios {
  in_office(() => {
    process = start_command(office.arguments)
    wait(5s)
    on_machine(() => io.rename("in", "gone"))
    expect process.wait_for_exit(1m) == 1
    expect process.stderr() == "checkwatch: \"in\": no such file or folder\n"
  })
}

test "a watch whose working folder has been removed says so, and stops" with scenarios {
  in_office(() => {
    process = start_command(office.arguments)
    wait(5s)
    on_machine(() => io.remove("out/working"))
    scan("a", 70)
    expect process.wait_for_exit(1m) == 1
    expect process.stderr() == "checkwatch: \"out/working\": no such file or folder\n"
    expect run_once().exit_code == 0 and names_in("out/passed") == "a"
  })
}

test "a watch whose records folder has been moved says so" with scenarios {
  in_office(() => {
    process = start_command(office.arguments)
    wait(5s)
    on_machine(() => io.rename("out", "old"))
    scan("a", 70)
    expect process.wait_for_exit(1m) == 1 and process.stderr().contains("moved or replaced")
  })
}

test "whichever folder is removed, a watch compares the next file or says why not" with scenarios {
  in_office(() => {
    process = start_command(office.arguments)
    scan_and_wait("a", 70)
    folder = each("passed", "reports", "journal", "working", "")
    on_machine(() => io.remove_tree(if folder == "" { "out" } else { "out/{folder}" }))

    scan_and_wait("b", 71)
    if folder is "passed" | "reports" {
      expect process.stderr().contains("batch=2 read=1 passed=1")
      process.signal(:term)
      expect process.wait_for_exit(1s) == 143
    } else {
      expect process.wait_for_exit(1s) == 1 and process.stderr().contains("checkwatch: ")
    }
  })
}

type Serial = Int where 0 <= it <= 1
type Copies = Int where 1 <= it <= 2
type Step = present(Serial, Copies) | bounce(Serial) | stop_payment(Serial) | four_days_pass
type Steps = List<Step> where it.size <= 16

// The spec's rule for one check, kept as a count and a flag, with no times of passes or returns.
data ModelCheck { passes: Int = 0, is_returned: Bool = false, days_unseen: Int = 0 }

fn ModelCheck.present(edit self, window_days: Int) -> Bool {
  if @days_unseen > window_days { self = ModelCheck {} }
  @days_unseen = 0
  if @passes == 3 or (@passes > 0 and not @is_returned) { return false }
  (@passes, @is_returned) = (@passes + 1, false)
  true
}

test "any story of presentments and returns matches a simple model" (steps: Steps) with scenarios {
  set_time_limit(120s)
  in_office(() => {
    var model = [ModelCheck {}; 2], passed = List<Text>(), flagged = List<Text>()
    for step in steps {
      match step {
        :present(serial, copies) => {
          var passes = 0
          for number in 0..copies {
            scan("copy{number}", serial)
            if model[serial].present(6) { passes += 1 }
          }

          expect run_once("--retention-days 6").exit_code == 0
          passed.push("{passes}")
          flagged.push("{copies - passes}")
        }
        :bounce(serial) => {
          send_back(serial)
          model[serial].is_returned = true
        }
        :stop_payment(serial) => send_back(serial, "stop payment")
        :four_days_pass => {
          move_clock(24h * 4)
          for edit check in model { check.days_unseen += 4 }
        }
      }
    }

    expect column("batches", "passed") == passed and column("batches", "flagged") == flagged
  })
}

// What happens while the command is watching.
type Event = lands(Serial) | misread_lands | bounces(Serial) | four_days_pass | killed
type Events = List<Event> where it.size <= 20

// Follows the same rule as ModelCheck, and remembers the files that the review list has to show.
data ModelFiles { check: ModelCheck = ModelCheck {}, names: List<Text> = [] }

test "a watch sorts and lists each file as the model does" (events: Events) with scenarios {
  set_time_limit(120s)
  in_office(() => {
    command = "{office.arguments} --retention-days 6 --workers 1"
    var process = start_command(command), model = [ModelFiles {}, ModelFiles {}], count = 100
    var passed = List<Text>(), flagged = List<Text>(), rejected = List<Text>()
    var listed = List<Text>()
    wait(5s)
    for event in events {
      count += 1
      name = "{count}"
      match event {
        :lands(serial) => {
          scan_and_wait(name, serial)
          edit seen = model[serial]
          has_passed = seen.check.present(6)
          if has_passed and seen.check.passes == 1 { seen.names.clear() }
          seen.names.push(name)
          if has_passed {
            passed.push(name)
          } else {
            flagged.push(name)
            listed.extend(seen.names)
          }
        }
        :misread_lands => {
          write_file("in/{name}", image(0, routing: "021000022"))
          wait(3s)
          rejected.push(name)
        }
        :bounces(serial) => {
          send_back(serial, pause: 1s)
          model[serial].check.is_returned = true
        }
        :four_days_pass => {
          move_clock(24h * 4)
          for edit seen in model { seen.check.days_unseen += 4 }
        }
        :killed => {
          process.signal(:kill)
          _ = process.wait_for_exit(1s)
          process = start_command(command)
          wait(5s)
        }
      }
    }

    expect ["passed", "flagged", "rejected"].map(kind => names_in("out/{kind}"))
      == [passed, flagged, rejected].map(names => names.join(" "))
    expect column("review", "file").map(path => copy path.last_bytes(3)) == listed
    process.signal(:term)
    expect process.wait_for_exit(1s) == 143
  })
}
