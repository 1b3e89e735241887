// These tests run the real main on journals whose files have been damaged, lost or archived.
import io
import system
import server/scenarios {
  CommandResult, move_clock, read_file, remove_file, run_command, start_command, wait, write_file,
}
import ./office {
  image, in_office, item, names_in, on_machine, open_list, paths_in, present, present_before_return,
  refuse, run_form, run_once, scan, send_back,
}

// Removes the journal file of a batch that passed a check, and with it the batch's folder.
fn lose(record: Str) {
  remove_file(record)
  folder = system.any_path(record.replace("journal", "passed").trim_suffix(".json"))
  on_machine(() => io.remove_tree(folder))
}

fn no_record_of(number: Int) -> Text { "checkwatch: the journal has no record of batch {number}\n" }

test "a watch stops at a lost payment that a refusal follows" with scenarios {
  in_office(() => {
    for (name, serial) in [("a", 70), ("x", 71)] { scan(name, serial) }
    _ = run_once()
    row = office.return_keyed_late(70)
    for (name, serial) in [("b", 70), ("y", 71)] { scan(name, serial) }
    _ = run_once()
    office.key_in(row)

    watch = start_command(office.arguments)
    wait(5s)
    expect run_form("--pay {item("b")} --by Ann").exit_code == 0
    expect run_form("--refuse {item("y")} --by Ann").exit_code == 0
    lose(paths_in("out/journal")[2])
    scan("c", 70)
    expect watch.wait_for_exit(5s) == 1 and watch.stderr() == no_record_of(3)
    expect names_in("out/passed") == "a x"
  })
}

test "a new run stops at a lost batch 1, or at one that follows a batch from before the window"
    with scenarios {
  in_office(() => {
    lost = each(1, 2)
    if lost == 2 {
      scan("old", 71)
      _ = run_once()
      move_clock(24h * 190)
    }

    for serial in [70, 72] {
      scan("a", serial)
      _ = run_once()
    }

    lose(paths_in("out/journal")[lost - 1])
    scan("b", 70)
    expect run_once() == CommandResult { exit_code: 1, stderr: no_record_of(lost) }
    expect names_in("in") == "b"
  })
}

// An archived batch still has its folder, and a lost one has nothing.
type Fate = kept | archived | lost
type Reader = new_run | clerk | running_watch

test "whichever batches are gone, a command stops at the first that it could need" with scenarios {
  set_time_limit(120s)
  in_office(() => {
    reader: Reader = each(Reader.all)
    watch = if reader is :running_watch { some(start_command(office.arguments)) } else { none }
    old_count = each(0..=3)
    for index in 0..4 {
      if index == old_count { move_clock(24h * 190) }
      scan("a", 70 + index)
      if watch is none { expect run_once().exit_code == 0 } else { wait(3s) }
    }

    fates: [Fate; 4] = [each(Fate.all), each(Fate.all), each(Fate.all), :kept]
    for index, record in paths_in("out/journal") {
      match fates[index] {
        :kept => {}
        :archived => remove_file(record)
        :lost => lose(record)
      }
    }

    // A watch has no more use for a file that it has read.
    var first_in_window = old_count, needed = List<Int>()
    while fates[first_in_window] is :lost { first_in_window += 1 }
    for index, fate in fates {
      if fate is :lost and index >= first_in_window - 1 { needed.push(index + 1) }
      if fate is :archived and index >= first_in_window and watch is none { needed.push(index + 1) }
    }

    scan("new", 69)
    (exit_code, log) = if watch is some(process) {
      (process.wait_for_exit(5s) else 0, process.stderr())
    } else {
      ended = if reader is :clerk { run_form("--list-open") } else { run_once() }
      (ended.exit_code, ended.stderr)
    }

    if needed.first() is some(number) {
      expect exit_code == 1 and log.ends_with(no_record_of(number))
    } else {
      expect exit_code == 0
    }

    expect names_in("out/passed").ends_with("new") == (needed.is_empty() and reader is not :clerk)
  })
}

test "a watch stops at the loss of the newest batch, if it has seen that batch" with scenarios {
  in_office(() => {
    watch = start_command(office.arguments)
    for serial in [70, 71] {
      scan("a", serial)
      wait(3s)
    }

    lose(paths_in("out/journal")[1])
    scan("b", 71)
    expect watch.wait_for_exit(5s) == 1 and watch.stderr().ends_with(no_record_of(2))
  })
}

test "a refusal whose record is lost stops a watch and a clerk" with scenarios {
  in_office(() => {
    present("a b")
    watch = start_command(office.arguments)
    wait(5s)
    expect refuse(item("b")).exit_code == 0
    remove_file(paths_in("out/journal")[1])

    scan("c", 70)
    lost = "checkwatch: the journal has no record of batch 2\n"
    expect watch.wait_for_exit(5s) == 1 and watch.stderr() == lost
    expect refuse(item("b")) == CommandResult { exit_code: 1, stderr: lost }
  })
}

test "a payment keeps its check in the window, once the batches before it are archived"
    with scenarios {
  in_office(() => {
    present("a")
    present_before_return("b")
    move_clock(24h * 179)
    form = each("--pay", "--refuse")
    expect run_form("{form} {item("b")} --by Ann").exit_code == 0

    move_clock(24h * 179)
    for path in paths_in("out/journal")[..2] { remove_file(path) }
    present("c")
    expect open_list() == if form == "--pay" { ["c 2 no"] } else { [] }
  })
}

test "a damaged or missing record stops the run before anything passes" with scenarios {
  in_office(() => {
    for serial in 70..73 {
      scan("a", serial)
      _ = run_once()
    }

    scan("again", 71)
    record = paths_in("out/journal")[1]
    write_file(record, "\{")
    damaged = run_once()
    expect damaged.exit_code == 1 and damaged.stderr.contains("_000002.json is damaged")

    remove_file(record)
    expect run_once() == CommandResult {
      exit_code: 1,
      stderr: "checkwatch: the journal has no record of batch 2\n",
    }

    expect names_in("in") == "again"
  })
}

// Passes three checks, in a batch each, and then presents all of them again.
fn with_copies_waiting(scene: fn(List<Text>)) {
  in_office(() => {
    for serial in 70..73 {
      scan("a", serial)
      _ = run_once()
    }

    for serial in 70..73 { scan("again{serial}", serial) }
    scene(paths_in("out/journal"))
  })
}

test "no lost record lets its check pass again, even the newest or the oldest" with scenarios {
  with_copies_waiting(journal => {
    lost = each(0..3)
    backup = read_file(journal[lost]) else panic("it was listed")
    remove_file(journal[lost])
    expect run_once() == CommandResult {
      exit_code: 1,
      stderr: "checkwatch: the journal has no record of batch {lost + 1}\n",
    }

    write_file(journal[lost], backup)
    expect run_once().stderr == "info: batch done batch=4 read=3 passed=0 flagged=3 rejected=0\n"
  })
}

test "a record is needed through the first day of the window, whatever its verdicts"
    with scenarios {
  in_office(() => {
    for contents in [image(70), each(image(71), image(70), "junk")] {
      write_file("in/a", contents)
      _ = run_once()
    }

    remove_file(paths_in("out/journal")[1])
    move_clock(24h * 180)
    expect run_once().stderr == "checkwatch: the journal has no record of batch 2\n"
    move_clock(24h)
    expect run_once() == CommandResult {}
  })
}

test "a gap in the journal stops the run, even once the paid files are gone" with scenarios {
  with_copies_waiting(journal => {
    on_machine(() => io.remove_tree("out/passed"))
    remove_file(journal[1])
    expect run_once().stderr == "checkwatch: the journal has no record of batch 2\n"
  })
}

test "a record that was restored from the wrong backup stops the run" with scenarios {
  with_copies_waiting(journal => {
    write_file(journal[1], read_file(journal[0]) else panic("it was listed"))
    refused = run_once()
    expect refused.exit_code == 1 and refused.stderr.contains("_000002.json is damaged: it holds")
    expect names_in("out/passed") == "a a a"
  })
}

test "stray files among the records are ignored" with scenarios {
  with_copies_waiting(journal => {
    for path in ["{journal[0]}~", "out/journal/notes.json", "out/passed/notes"] {
      write_file(path, "?")
    }

    expect run_once().stderr == "info: batch done batch=4 read=3 passed=0 flagged=3 rejected=0\n"
  })
}

test "records from before the window can be archived, and their passes still count" with scenarios {
  in_office(() => {
    for name in ["a", "b", "c", "d"] {
      scan(name, 70)
      expect run_once("--retention-days 10").exit_code == 0
      send_back(70)
      if name == "c" { remove_file(paths_in("out/journal")[0]) }
      move_clock(24h * 8)
    }

    expect names_in("out/passed") == "a b c" and names_in("out/flagged") == "d"
  })
}

test "a return isn't used again once the whole journal has been archived and brought back"
    with scenarios {
  in_office(() => {
    for (name, serial) in [("a", 69), ("b", 70)] {
      scan(name, serial)
      _ = run_once("--retention-days 2")
    }

    send_back(70)
    move_clock(24h * 4)
    for (name, window_days) in [("c", 2), ("d", 30)] {
      office.archive_for(window_days)
      scan(name, 70)
      expect run_once("--retention-days {window_days}").exit_code == 0
    }

    expect names_in("out/passed") == "a b c" and names_in("out/flagged") == "d"
  })
}

type Window = short | long
type Chore = presented(Window) | returned | days_pass | clock_put_back
type Chores = List<Chore> where it.size <= 10

test "archiving all that the window allows changes no verdict or batch" (chores: Chores)
    with scenarios {
  set_time_limit(120s)
  in_office(() => {
    office.make_folder("whole/journal")
    for index, chore in chores {
      match chore {
        :presented(window) => {
          days = if window is :short { 2 } else { 30 }
          office.archive_for(days)

          // The same file goes to a second records folder, where nothing is ever archived.
          [archived, whole] = ["out", "whole"].map(folder => {
            scan("{index}", 70)
            run_command(
              "in --returns returns.csv --records {folder} --once --retention-days {days}"
            )
          }) else panic("there are two")

          expect archived == whole and whole.exit_code == 0
        }
        :returned => send_back(70, pause: 1s)
        :days_pass => move_clock(24h * 4)
        :clock_put_back => move_clock(24h * -4)
      }
    }
  })
}
