// These tests run the real main on journals whose dates are out of order, or that have lost files.
import io
import system
import time
import server/scenarios { CommandResult, move_clock, remove_file, start_command, wait }
import ./office {
  in_office, item, names_in, on_machine, open_list, paths_in, present, present_before_return,
  refuse, run_form, run_once, scan,
}

const window_days = 6
const window = "--retention-days {window_days}"

// A copy comes in while the clock shows this day. They're all within one window.
type Day = Int where 0 <= it <= 5
type Visit = copied(Day) | returned_first(Day) | paid_by_clerk(Day)
type Visits = List<Visit> where it.size <= 5

// Who compares the copies, and whether a clerk archives each file as soon as its own date is old.
type Habit = single_runs | one_watch | hasty_archiving

fn compare(name: Str, habit: Habit) {
  scan(name, 70)
  if habit is :one_watch { wait(3s) } else { expect run_once(window).exit_code == 0 }
}

test "however the clock has moved, a check that's in the window has all of its payments" (
  visits: Visits,
  last_day: Day,
  habit: Habit,
) with scenarios {
  set_time_limit(120s)
  in_office(() => {
    if habit is :one_watch { _ = start_command("{office.arguments} {window}") }
    wait(5s)
    compare("first", habit)

    // Few stories would have a flagged copy from a fast clock by chance.
    var today = 0, latest = 0
    for index, visit in [Visit.copied(3)] + visits {
      :copied(day) | :returned_first(day) | :paid_by_clerk(day) = visit
      move_clock(24h * (day - today))
      (today, latest) = (day, max(latest, day))
      row = office.return_keyed_late(70)
      if visit is :returned_first(_) { office.key_in(row) }
      compare("copy{index}", habit)
      if visit is :paid_by_clerk(_) {
        office.key_in(row)
        _ = run_form("--pay {item("copy{index}")} --by Ann {window}")
      }
    }

    // The window's start then passes the visits, a day at a time.
    payments = paths_in("out/passed").size
    move_clock(24h * (window_days - today) + 1h)
    for _ in 0..=last_day {
      if habit is :hasty_archiving {
        start = "out/journal/{time.date(Clock.now() - 24h * window_days)}"
        for path in paths_in("out/journal").filter(each => each < start) { remove_file(path) }
        if run_form("--list-open {window}").stderr.contains("no record of batch") { return }
      } else {
        office.archive_for(window_days)
      }

      expect open_list(window).all(row => row.ends_with(" {payments} no"))
      move_clock(24h)
    }

    move_clock(-24h)
    compare("last", habit)
    is_remembered = latest > last_day
    expect paths_in("out/passed").size == payments + if is_remembered { 0 } else { 1 }
  })
}

// Removes the journal file of a batch that passed a check, and with it the batch's folder.
fn lose(record: Str) {
  remove_file(record)
  folder = system.any_path(record.replace("journal", "passed").trim_suffix(".json"))
  on_machine(() => io.remove_tree(folder))
}

fn no_record_of(number: Int) -> Text { "checkwatch: the journal has no record of batch {number}\n" }

test "a watch stops at a lost payment that a refusal follows" with scenarios {
  in_office(() => {
    for (name, serial) in [("a", 70), ("x", 71)] { scan(name, serial) }
    _ = run_once()
    row = office.return_keyed_late(70)
    for (name, serial) in [("b", 70), ("y", 71)] { scan(name, serial) }
    _ = run_once()
    office.key_in(row)

    watch = start_command(office.arguments)
    wait(5s)
    expect run_form("--pay {item("b")} --by Ann").exit_code == 0
    expect run_form("--refuse {item("y")} --by Ann").exit_code == 0
    lose(paths_in("out/journal")[2])
    scan("c", 70)
    expect watch.wait_for_exit(5s) == 1 and watch.stderr() == no_record_of(3)
    expect names_in("out/passed") == "a x"
  })
}

test "a new run stops at a lost batch 1, or at one that follows a batch from before the window"
    with scenarios {
  in_office(() => {
    lost = each(1, 2)
    if lost == 2 {
      scan("old", 71)
      _ = run_once()
      move_clock(24h * 190)
    }

    for serial in [70, 72] {
      scan("a", serial)
      _ = run_once()
    }

    lose(paths_in("out/journal")[lost - 1])
    scan("b", 70)
    expect run_once() == CommandResult { exit_code: 1, stderr: no_record_of(lost) }
    expect names_in("in") == "b"
  })
}

// An archived batch still has its folder, and a lost one has nothing.
type Fate = kept | archived | lost
type Reader = new_run | clerk | running_watch

test "whichever batches are gone, a command stops at the first that it could need" with scenarios {
  set_time_limit(120s)
  in_office(() => {
    reader: Reader = each(Reader.all)
    watch = if reader is :running_watch { some(start_command(office.arguments)) } else { none }
    old_count = each(0..=3)
    for index in 0..4 {
      if index == old_count { move_clock(24h * 190) }
      scan("a", 70 + index)
      if watch is none { expect run_once().exit_code == 0 } else { wait(3s) }
    }

    fates: [Fate; 4] = [each(Fate.all), each(Fate.all), each(Fate.all), :kept]
    for index, record in paths_in("out/journal") {
      match fates[index] {
        :kept => {}
        :archived => remove_file(record)
        :lost => lose(record)
      }
    }

    // A watch has no more use for a file that it has read.
    var first_in_window = old_count, needed = List<Int>()
    while fates[first_in_window] is :lost { first_in_window += 1 }
    for index, fate in fates {
      if fate is :lost and index >= first_in_window - 1 { needed.push(index + 1) }
      if fate is :archived and index >= first_in_window and watch is none { needed.push(index + 1) }
    }

    scan("new", 69)
    (exit_code, log) = if watch is some(process) {
      (process.wait_for_exit(5s) else 0, process.stderr())
    } else {
      ended = if reader is :clerk { run_form("--list-open") } else { run_once() }
      (ended.exit_code, ended.stderr)
    }

    if needed.first() is some(number) {
      expect exit_code == 1 and log.ends_with(no_record_of(number))
    } else {
      expect exit_code == 0
    }

    expect names_in("out/passed").ends_with("new") == (needed.is_empty() and reader is not :clerk)
  })
}

test "a watch stops at the loss of the newest batch, if it has seen that batch" with scenarios {
  in_office(() => {
    watch = start_command(office.arguments)
    for serial in [70, 71] {
      scan("a", serial)
      wait(3s)
    }

    lose(paths_in("out/journal")[1])
    scan("b", 71)
    expect watch.wait_for_exit(5s) == 1 and watch.stderr().ends_with(no_record_of(2))
  })
}

test "a refusal whose record is lost stops a watch and a clerk" with scenarios {
  in_office(() => {
    present("a b")
    watch = start_command(office.arguments)
    wait(5s)
    expect refuse(item("b")).exit_code == 0
    remove_file(paths_in("out/journal")[1])

    scan("c", 70)
    lost = "checkwatch: the journal has no record of batch 2\n"
    expect watch.wait_for_exit(5s) == 1 and watch.stderr() == lost
    expect refuse(item("b")) == CommandResult { exit_code: 1, stderr: lost }
  })
}

test "a payment keeps its check in the window, once the batches before it are archived"
    with scenarios {
  in_office(() => {
    present("a")
    present_before_return("b")
    move_clock(24h * 179)
    form = each("--pay", "--refuse")
    expect run_form("{form} {item("b")} --by Ann").exit_code == 0

    move_clock(24h * 179)
    for path in paths_in("out/journal")[..2] { remove_file(path) }
    present("c")
    expect open_list() == if form == "--pay" { ["c 2 no"] } else { [] }
  })
}
