// The journal: a JSON file for each record, from which a new run rebuilds the ledger.
import io
import json
import system
import time
import ./journal_record { Record, SavedRecord }

// Going on without a batch's record could pay its checks again, so that stops the run.
pub type Damage = unreadable(file: Text, why: Text) | missing(number: Int)

pub Damage is Shown {
  fn text(self) -> LogLine {
    match self {
      :unreadable(file, why) => "the record {file} is damaged: {system.unquoted_line(why)}"
      :missing(number) => "the journal has no record of batch {number}"
    }
  }
}

data Entry { file: Text, number: Int, date: time.Date }

pub fn save(path: Path, record: Record) {
  // It's saved durably, in JSON that reads back the same.
  claim if succeeds {
    any io.save(to, contents, durable) returned _ {
      to == path and durable and json.spells(contents, record.to_saved())
    }
  }

  io.save(path, json.encode(record.to_saved()))
}

pub fn load(path: Path) -> SavedRecord {
  json.decode_saved<SavedRecord>(io.read(path)) catch json.Error(e) {
    fail Damage.unreadable("{path.display()}", "{e}")
  }
}

// Passes the window's batches from number `first` on to `restore`, oldest first, and returns the
// number for the next one. Older batches aren't needed, because a batch has the whole history of
// each of its checks. `batch_names` are the batches known by their folders, whose records may have
// been lost or archived.
pub fn replay(
  folder: Path,
  first: Int,
  since: time.Date,
  batch_names: [Text],
  restore: fn(take SavedRecord),
) -> Int {
  recorded = Set.of(io.list_names(folder))
  known = recorded.union(Set.of(batch_names.map(name => "{name}.json")))
  entries = known.filter_map(name => parse_name(name)).sorted_by(each => each.number)
  next_number = max(first, (entries.last()?.number else 0) + 1)

  // Once the clock has been put back, a newer history can have an older date. So the window has the
  // first batch that's dated `since` or later, and every batch after that.
  window_start = entries.first_where(each => each.date >= since)?.number else next_number

  // A batch with no file or folder has no date, so the one just before those could be among them.
  var expected = max(window_start, 2) - 1
  for entry in entries {
    if entry.number > expected { break }
    expected = max(expected, entry.number + 1)
    if entry.number < max(first, window_start) { continue }
    if not recorded.has(entry.file) { fail Damage.missing(entry.number) }

    path: Path = "{folder}/{entry.file}"
    earlier = load(path)
    if "{earlier.name()}.json" != entry.file {
      fail Damage.unreadable("{path.display()}", "it holds batch {earlier.name()}")
    }

    restore(earlier)
  }

  if expected < next_number { fail Damage.missing(expected) }
  next_number
}

// Returns none for a file that isn't a batch's, such as an editor's backup.
fn parse_name(file: Str) -> Entry? {
  (date, some(digits)) = (try file.strip_suffix(".json")).cut('_') else return none
  Entry { file, number: try digits.to_int(), date: try time.Date.parse(date) }
}
