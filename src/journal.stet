// The journal: a JSON file for each record, from which a new run rebuilds the ledger.
import io
import json
import system
import time
import ./batch { Outcome }
import ./image_place { outcome_folder }
import ./journal_record { Record, SavedRecord }
import ./layout

// Going on without a record could pay its checks again, so that stops the run.
pub type Damage = unreadable(file: Text, why: Text) | missing(number: Int)

pub Damage is Shown {
  fn text(self) -> LogLine {
    match self {
      :unreadable(file, why) => "the record {file} is damaged: {system.unquoted_line(why)}"
      :missing(number) => "the journal has no record of batch {number}"
    }
  }
}

// A record that's known by its file, or by a folder of its own. The folder is still there once the
// file has been archived or lost.
data KnownRecord { file: Text, number: Int, date: time.Date, has_file: Bool }

pub fn save(path: Path, record: Record) {
  // It's saved durably, in JSON that reads back the same.
  claim if succeeds {
    any io.save(to, contents, durable) returned _ {
      to == path and durable and json.spells(contents, record.to_saved())
    }
  }

  io.save(path, json.encode(record.to_saved()))
}

pub fn load(path: Path) -> SavedRecord {
  json.decode_saved<SavedRecord>(io.read(path)) catch json.Error(e) {
    fail Damage.unreadable("{path.display()}", "{e}")
  }
}

// Passes the window's records from number `first_unread` on to `restore`, in order, and returns the
// number for the next one. Older records aren't needed, because a record has the whole history of
// each of its checks.
pub fn replay(
  top: Path,
  first_unread: Int,
  since: time.Date,
  restore: fn(take SavedRecord),
) -> Int {
  known = known_records(top)
  window = choose_window(known, since, first_unread)
  lost = first_lost(known, window)

  // The records before a lost one are read first, so that the earliest damage is the one that's
  // named.
  to_read = Numbers { start: max(window.start, first_unread), end: lost else window.end }
  for record in known {
    if to_read.has(record.number) { restore(load_known(top, record)) }
  }

  if lost is some(number) { fail Damage.missing(number) }
  window.end
}

// The numbers from `start` up to `end`, which isn't one of them.
data Numbers { start: Int, end: Int }

fn Numbers.has(self, number: Int) -> Bool { @start <= number < @end }

// Once the clock has been put back, a newer history can have an older date. So the window has the
// first record that's dated `since` or later, and every record after that. Those include any that
// the caller has already read, even if nothing is left of them.
fn choose_window(known: [KnownRecord], since: time.Date, first_unread: Int) -> Numbers {
  end = max(first_unread, (known.last()?.number else 0) + 1)
  Numbers { start: known.first_where(record => record.date >= since)?.number else end, end }
}

// Returns the lowest number that the window may need, and that has neither a file nor a folder.
fn first_lost(known: [KnownRecord], window: Numbers) -> Int? {
  // A lost record has no date, so the one just before the window could belong in it.
  var number = if window.start > 1 { window.start - 1 } else { 1 }
  for record in known {
    if record.number == number { number += 1 }
  }

  if number < window.end { number } else { none }
}

fn load_known(top: Path, record: KnownRecord) -> SavedRecord {
  if not record.has_file { fail Damage.missing(record.number) }
  path: Path = "{layout.journal(top)}/{record.file}"
  saved = load(path)
  if "{saved.name()}.json" != record.file {
    fail Damage.unreadable("{path.display()}", "it holds batch {saved.name()}")
  }

  saved
}

// Returns them in order of number.
fn known_records(top: Path) -> List<KnownRecord> {
  by_folder = folder_names(top).map(name => "{name}.json")
  files = Set.of(io.list_names(layout.journal(top)))
  files.union(Set.of(by_folder))
    .filter_map(file => parse_name(file, files.has(file)))
    .sorted_by(record => record.number)
}

// Returns the names of the records' folders, for every verdict and for refusals.
fn folder_names(top: Path) -> List<Text> {
  parents = Outcome.all.map(outcome => outcome_folder(top, outcome)) + [layout.refusals(top)]
  parents.flat_map(parent => io.list_names(parent) catch io.Error { reason: :missing, .. } { [] })
}

// Returns none for a file that isn't a record's, such as an editor's backup.
fn parse_name(file: Str, has_file: Bool) -> KnownRecord? {
  (date, some(digits)) = (try file.strip_suffix(".json")).cut('_') else return none
  KnownRecord { file, number: try digits.to_int(), date: try time.Date.parse(date), has_file }
}
