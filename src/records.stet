// Opening the records folder, and the locks by which commands share it.
import io
import system
import ./layout

// A watch's locks keep out a second one. A clerk's command has none, and only takes a turn.
pub type Records { pub readonly top: Path, locked: system.Stat, watch_locks: Locks? }

// The folder's lock can't be removed, and the file's also holds on a network share.
pub type Locks { folder: io.Lock, file: io.Lock }

pub type NotOurs = in_use | replaced

pub NotOurs is Shown {
  fn text(self) -> LogLine {
    match self {
      :in_use => "another run is using the records folder"
      :replaced => "the records folder was moved or replaced during this run"
    }
  }
}

pub type WrongFolder = no_history(folder: Text) | has_history(folder: Text)

pub WrongFolder is Shown {
  fn text(self) -> LogLine {
    match self {
      :no_history(folder) =>
        "{folder} has no history: check the path, or begin one with --new-records"
      :has_history(folder) => "{folder} already has a history: leave out --new-records"
    }
  }
}

// Opens the folder's history, or with `is_new`, begins one in a folder that has none.
pub fn Records.open(top: Path, is_new: Bool) -> Records {
  // A history is begun only on request, and a folder is used only if it's as the clerk said.
  claim before io.make_folders(folder, _) { is_new or folder == layout.working(top) }
  claim if succeeds { last has_history(top) returned found and found != is_new }

  // Nothing is created for a folder that's refused at first sight.
  claim before io.make_folders(_, _) { last has_history(top) returned found and found != is_new }
  claim before io.lock(_, _, _) { last has_history(top) returned found and found != is_new }

  // It has both locks.
  claim if succeeds { io.lock returned _ and io.lock.calls.size == 2 }

  require_as_asked(top, is_new)
  if is_new { io.make_folders(top) }
  opened = Records {
    top,
    locked: io.stat(top) else fail NotOurs.replaced,
    watch_locks: Locks { folder: lock("{top}/"), file: lock("{top}/lock") },
  }

  // Another run may have begun a history before this one had the locks.
  require_as_asked(top, is_new)
  io.make_folders(layout.working(top))
  if is_new { io.make_folders(layout.journal(top)) }
  opened
}

// Opens the folder's history for a clerk, whether or not a watch is using it.
pub fn Records.visit(top: Path) -> Records {
  claim if succeeds { has_history(top) returned true }
  claim before io.make_folders(folder, _) {
    has_history(top) returned true and folder == layout.working(top)
  }

  require_as_asked(top, is_new: false)
  io.make_folders(layout.working(top))
  Records { top, locked: io.stat(top) else fail NotOurs.replaced, watch_locks: none }
}

fn require_as_asked(top: Path, is_new: Bool) {
  found = has_history(top)
  if found and is_new { fail WrongFolder.has_history(top.display()) }
  if not found and not is_new { fail WrongFolder.no_history(top.display()) }
}

fn has_history(top: Path) -> Bool {
  io.stat(layout.journal(top)) is some(found) and found.kind is :folder
}

fn lock(path: Path) -> io.Lock {
  io.lock(path, 0s) catch io.Error { reason: :busy, .. } { fail NotOurs.in_use }
}

// Until the result is dropped, no other command reads or changes the history.
pub fn Records.wait_for_turn(self) -> Locks {
  // It has both locks, and what the last turn left is on the disk before anything rests on it.
  claim if succeeds {
    io.lock returned _ and io.lock.calls.size == 2 and io.sync_all returned _
  }

  @require_locked()

  // A file that `io.lock` created would be closed to other users.
  file: Path = "{@top}/turn"
  _ = io.open_to_write(file, durable: false)
  turn = Locks { folder: io.lock("{layout.journal(@top)}/"), file: io.lock(file) }

  // The folder may have been replaced during the wait.
  @require_locked()

  // A command that was killed may have left names that aren't on the disk yet.
  io.sync_all([layout.journal(@top), @top])
  turn
}

// Another run may be using a folder that has taken the locked one's place.
pub fn Records.require_locked(self) {
  if io.stat(@top) is not some(found) or not found.is_same_file(@locked) { fail NotOurs.replaced }
}

pub fn Records.working(self) -> Path { layout.working(@top) }
