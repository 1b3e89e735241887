// Taking scans from the incoming folder into working/, where they wait for their verdicts.
import io
import ./incoming { is_still_ready, oldest_first, ready_files, scans_in }
import ./moves { finish_move }
import ./records { Records }

// Moves these files to working/, and returns the names that they have there. One that has been
// removed, changed or opened since it was ready is left out.
pub fn take_in(records: Records, incoming: Path, ready: [io.Entry]) -> List<Text> {
  // However long ago it was listed, a file isn't moved if the latest look found it open.
  claim before io.rename_new(from, _, _) {
    last io.is_open_for_writing(from) returned is_open and is_open != true
  }

  records.require_locked()
  moved = ready.filter_map(scan => move_in(incoming, records.working(), scan))
  io.sync_all([records.working(), incoming])
  moved
}

// Returns the files of a batch that an interrupted run didn't commit, oldest first.
pub fn left_in_working(records: Records, incoming: Path) -> List<Text> {
  taken = Map.of(scans_in(records.working()), entry => (entry.name, entry.stat.modified))
  finish_moves(incoming, records.working(), taken.keys())
  io.sync_all([records.working(), incoming])
  newest = taken.values().max() else return []

  // A power cut can undo an older file's move, and keep that of its later copy.
  left_behind = ready_files(incoming)
    .filter(entry => entry.stat.modified <= newest and not taken.has(entry.name))
  _ = take_in(records, incoming, oldest_first(left_behind))
  oldest_first(scans_in(records.working())).map(entry => entry.name)
}

// Each of these files in working/ came in under its own name, or under a spare one.
fn finish_moves(incoming: Path, working: Path, files: [Text]) {
  if files.is_empty() { return }
  by_tail = scans_in(incoming).group_by(entry => copy tail(entry.name))
  for file in files {
    finish_move("{incoming}/{file}", "{working}/{file}")
    if tail_in_spare_name(file) is some(kept) and by_tail.get(kept) is some(sources) {
      for source in sources { finish_move("{incoming}/{source.name}", "{working}/{file}") }
    }
  }
}

// Returns the file's name in working/, or none if it's gone or no longer ready.
fn move_in(incoming: Path, working: Path, scan: io.Entry) -> Text? {
  from: Path = "{incoming}/{scan.name}"
  var file = scan.name, clashes = 0
  loop {
    // Each file is looked at just before its own move, since moving a large batch takes a while.
    if not is_still_ready(from, scan.stat) { return none }
    io.rename_new(from, "{working}/{file}", durable: false) catch e {
      match e.reason {
        :exists => {
          clashes += 1
          file = spare_name(scan.name, clashes)
          continue
        }
        :missing => {
          // The failure is the same if there's nowhere to move it to.
          if not io.exists(working) { fail io.error(working, :missing) }
          return none
        }
        else => fail e
      }
    }

    return file
  }
}

// What a scan is called if something in working/ has its own name.
fn spare_name(name: Str, number: Int) -> Text { "renamed{number}_{tail(name)}" }

fn tail_in_spare_name(file: Str) -> Str? { (try file.strip_prefix("renamed")).cut('_').1 }

// A name can have 255 bytes, and this leaves room for the prefix.
fn tail(name: Str) -> Str { name.last_bytes(220) }
