// The incoming folder, where a scanner may still be writing some of the files.
import file_details
import io
import system
import tasks

// How long a file has to stay as it is. Files that land within this time make one batch.
const settle_time = 1s

// Returns the files that are complete.
pub fn ready_files(folder: Path) -> List<io.Entry> {
  before = Map.of(scans_in(folder), entry => (entry.name, entry.stat))
  if before.is_empty() or tasks.sleep(settle_time) is not :woke { return [] }

  scans_in(folder).filter(entry => {
    before.get(entry.name) == entry.stat and not is_known_open("{folder}/{entry.name}")
  })
}

// Whether a file that was ready still is. The scanner may have begun to send it again.
pub fn is_still_ready(path: Path, settled: system.Stat) -> Bool {
  found = file_details.metadata(path, follow: false) else return false
  (found.inode, found.size, found.modified) == (settled.inode, settled.size, settled.modified)
    and not is_known_open(path)
}

// The system can't always say whether a file is open, as when another user owns it.
fn is_known_open(path: Path) -> Bool { io.is_open_for_writing(path) == true }

// Returns them in the order that they landed, which decides which of two copies passes.
pub fn oldest_first(entries: [io.Entry]) -> List<io.Entry> {
  entries.sorted_by(entry => entry.stat.modified)
}

pub fn waiting_count(folder: Path) -> Int { scans_in(folder).size }

// Leaves out temporary names, and all but plain files.
pub fn scans_in(folder: Path) -> List<io.Entry> {
  io.list(folder).filter(entry => entry.stat.kind is :file and not is_temporary(entry.name))
}

fn is_temporary(name: Str) -> Bool {
  name.starts_with(".") or ["~", ".tmp", ".part"].any(ending => name.ends_with(ending))
}

// Whether a run would take its own records, or the returns file, for checks.
pub fn overlaps(folder: Path, records: Path, returns_path: Path) -> Bool {
  io.is_within(folder, records)
    or io.is_within(records, folder)
    or io.is_within(returns_path, folder)
}
