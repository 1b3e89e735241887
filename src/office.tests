// Helpers for the tests that run the real main on a simulated machine.
import csv
import io
import system
import time
import server/scenarios {
  CommandResult, HostProcess, main_host, read_file, remove_file, run_command, start_command, wait,
  write_file,
}
import ./main

pub const shared_arguments = "--returns returns.csv --records out"
pub const arguments = "in {shared_arguments}"
pub const no_returns = "routing,account,serial,amount,reason,returned_at\n"

// Every check in these tests is the same but for its serial number.
pub fn image(serial: Int, routing: Str = "021000021") -> Text {
  "routing: {routing}\naccount: 12345\nserial: {serial}\namount: 950.00\n\nII*\n"
}

pub fn scan(name: Str, serial: Int) { write_file("in/{name}", image(serial)) }

// Runs the scene with no scans, no returns, and a records folder whose history is empty.
pub fn in_office(scene: fn()) {
  scenarios.run(main.main, autostart: false, () => {
    write_file("returns.csv", no_returns)
    make_folder("in")
    make_folder("out/journal")
    scene()
  })
}

// Makes file calls on the office's machine, as another program there would. They have to succeed.
pub fn on_machine<T: Owned, E: Shown>(calls: fn() -> T fails E) -> T {
  main_host().run_function(() => calls() catch e { panic("a test's own call failed: {e}") })
}

pub fn make_folder(path: Path) { on_machine(() => io.make_folders(path)) }

pub fn move_file(from: Str, to: Str) {
  write_file(to, read_file(from) else panic("it was listed"))
  remove_file(from)
}

// Archives the journal's files in order of number, up to the first that's dated within this window,
// and brings the rest back.
pub fn archive_for(window_days: Int) {
  start = "{time.date(Clock.now() - 24h * window_days)}"
  var is_needed = false
  for path in (paths_in("out/journal") + paths_in("archive")).sorted_by(each => number_in(each)) {
    name = file_name(path)
    if name >= start { is_needed = true }
    place = if is_needed { "out/journal/{name}" } else { "archive/{name}" }
    if place != path { move_file(path, place) }
  }
}

fn number_in(path: Str) -> Text { path.cut_last('_').1 else panic("it's a batch's file") }

pub fn run_once(more: Str = "") -> CommandResult { run_command("{arguments} --once {more}".trim()) }

// Runs one of the clerk's forms.
pub fn run_form(form: Str) -> CommandResult { run_command("{form} {shared_arguments}".trim()) }

// Returns each open item's file name, payments and whether it's payable, as in "b 1 no".
pub fn open_list(more: Str = "") -> List<Text> {
  listed = run_form("--list-open {more}".trim())
  expect listed.exit_code == 0
  csv.rows(listed.stdout, ',')[1..].map(row => "{file_name(row[0])} {row[6]} {row[7]}")
}

// Adds a return of this check, with a pause before and after it.
pub fn send_back(serial: Int, reason: Str = "NSF", pause: Duration = 1h) {
  wait(pause)
  key_in(return_row(serial, time.format(Clock.now()), reason))
  wait(pause)
}

// The check is returned now, but nobody has put this row in the returns file yet.
pub fn return_keyed_late(serial: Int) -> Text {
  wait(1s)
  row = return_row(serial, time.format(Clock.now()))
  wait(1s)
  row
}

// A row of the returns file, with its line ending.
pub fn return_row(serial: Int, returned_at: Str, reason: Str = "NSF") -> Text {
  "{check_cells(serial)},{reason},{returned_at}\n"
}

// The first four cells of a return's row.
pub fn check_cells(serial: Int) -> Text { "021000021,12345,{serial},950.00" }

pub fn key_in(row: Str) {
  rows = read_file("returns.csv") else panic("in_office made it")
  write_file("returns.csv", rows + row)
}

pub fn key_in_return(serial: Int, returned_at: Str, reason: Str = "NSF") {
  key_in(return_row(serial, returned_at, reason))
}

// Runs the scene while something else has one of the two locks that make a turn.
pub fn during_another_turn<T: Owned>(scene: fn() -> T) -> T {
  path: Path = if each(true, false) { "out/journal/" } else { "out/turn" }
  _lock = on_machine(() => io.lock(path))
  scene()
}

// Returns the paths of the files below a folder, in order.
pub fn paths_in(folder: Str) -> List<Text> {
  paths = main_host().edit_disk(disk => disk.files.keys())
  paths.filter(path => path.starts_with("{folder}/")).sorted()
}

// Returns just their names, as in "a b".
pub fn names_in(folder: Str) -> Text { paths_in(folder).map(path => file_name(path)).join(" ") }

pub fn file_name(path: Str) -> Text { path.cut_last('/').1 else panic("it has a slash") }

// Returns the ITEM for the flagged image of this name.
pub fn item(name: Str) -> Text {
  path = paths_in("out/flagged").first_where(each => file_name(each) == name)
  (path else panic("{name} isn't in flagged/")).trim_prefix("out/")
}

// Returns each file below a folder, with its contents.
pub fn files_in(folder: Str) -> List<(Text, Text?)> {
  paths_in(folder).map(path => (path, read_file(path)))
}

// Returns all that's below a folder, of any kind, to tell whether a run has touched it.
pub fn everything_in(folder: Path) -> List<(Text, system.Stat)> {
  on_machine(() => io.walk(folder, _ => true)).map(entry => (entry.name, entry.stat))
}

// Returns one column of a report, over all days.
pub fn column(report: Str, name: Str) -> List<Text> {
  var cells = List<Text>()
  for path in paths_in("out/reports").filter(each => each.ends_with("/{report}.csv")) {
    contents = read_file(path) else panic("it was listed")
    var rows = csv.named_reader(contents, ',')
    while rows.next() {
      cells.push(rows.get(name) else panic("there's no column {name}"))
    }
  }

  cells
}

// Compares these copies of one check, in one batch.
pub fn present(names: Str, serial: Int = 70) {
  for name in names.words() { scan(name, serial) }
  expect run_once().exit_code == 0
}

// These copies come back before the check's return is in the file.
pub fn present_before_return(names: Str) {
  row = return_keyed_late(70)
  present(names)
  key_in(row)
}

pub fn pay(path: Str) -> CommandResult { run_form("--pay {path} --by Ann") }

pub fn refuse(path: Str, more: Str = "") -> CommandResult {
  run_form("--refuse {path} --by Ann {more}".trim())
}

// The command exits with 1, has just these of the words that scripts go by, and leaves all as it
// was.
pub fn expect_denied(words: Str, command: fn() -> CommandResult) {
  before = files_in("out")
  denied = command()
  expect denied.exit_code == 1 and denied.stdout == "" and files_in("out") == before
  all_words = ["already paid", "already refused", "not open", "three times", "no return", "image"]
  expect all_words.filter(each => denied.stderr.contains(each)) == [words]
}

// Runs the scene while the command is watching, and then stops it.
pub fn while_watching(scene: fn(HostProcess)) {
  in_office(() => {
    process = start_command(arguments)
    wait(5s)
    scene(process)
    process.signal(:term)
    expect process.wait_for_exit(1s) == 143
  })
}

// This is far less than the time between polls, so only the watch can have noticed the file.
pub fn scan_and_wait(name: Str, serial: Int) {
  scan(name, serial)
  wait(3s)
}

// One check has passed. A copy of it, two copies of another and a misread one are waiting. Of those
// two, the older has the later name.
pub fn with_files_waiting(scene: fn()) {
  in_office(() => {
    scan("a70", 70)
    _ = run_once()
    scan("d71", 71)
    wait(1s)
    for (name, serial) in [("b70", 70), ("c71", 71)] { scan(name, serial) }
    write_file("in/e", image(72, routing: "021000022"))
    scene()
  })
}

// Adds up one column of batches.csv.
pub fn total(name: Str) -> Int {
  column("batches", name).sum(cell => cell.to_int() else panic("a count"))
}
