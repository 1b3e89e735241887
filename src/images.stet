// Moving images to the folders for their verdicts, below the records folder `top`. Each step can be
// repeated after a crash.
import file_details
import io
import ./batch { Batch, Item, Outcome }
import ./image_place { current_place, first_place, sorted_place }
import ./journal_record { Record }
import ./layout
import ./moves { finish_move }
import ./presentment { Presentment }

// Returns the images that this record pays, at the paths that they have before it's carried out.
pub fn to_be_paid(top: Path, record: Record) -> List<Path> {
  match record {
    :batch(batch) =>
      batch.items().filter(item => item.outcome is :passed).map(item => unsorted_path(top, item))
    :decision(decided) => if decided.decision.choice is :paid {
      [first_place(decided.item).path(top)]
    } else {
      []
    }
  }
}

pub fn sort(top: Path, batch: Batch) {
  // A file only goes to the folder for its own verdict.
  claim before io.rename(from, to, _) {
    any item in batch.items() {
      from == unsorted_path(top, item) and to == sorted_place(batch, item).path(top)
    }
  }

  items = batch.items()
  unsorted = unsorted_files(top)
  for outcome in Outcome.all {
    group = items.filter(item => item.outcome == outcome)
    first = group.first() else continue
    folder = sorted_place(batch, first).folder(top)
    io.make_folders(folder)
    for item in group {
      if unsorted.has(item.file) {
        io.rename(unsorted_path(top, item), sorted_place(batch, item).path(top), durable: false)
      }
    }

    io.sync(folder)
  }

  io.sync(layout.working(top))
}

// Completes any move of an earlier `sort` that left its file in both folders.
pub fn finish_moves(top: Path, batch: Batch) {
  unsorted = unsorted_files(top)
  for item in batch.items() {
    if unsorted.has(item.file) {
      finish_move(unsorted_path(top, item), sorted_place(batch, item).path(top))
    }
  }
}

// A folder, a link or a pipe may have taken the name of a file that has already been sorted.
fn unsorted_files(top: Path) -> Set<Text> {
  files = io.list(layout.working(top)).filter(entry => entry.stat.kind is :file)
  Set.of(files.map(entry => entry.name))
}

fn unsorted_path(top: Path, item: Item) -> Path { "{layout.working(top)}/{item.file}" }

// Moves the image of an item that a clerk has paid. If it has left flagged/, an earlier try moved
// it, and it may since have been collected.
pub fn hand_over(top: Path, item: Presentment) {
  from = first_place(item).path(top)
  to = current_place(item).path(top)
  folder = current_place(item).folder(top)
  io.make_folders(folder)
  finish_move(from, to)
  if is_in_flagged(top, item) { io.rename(from, to, durable: false) }
  io.sync(folder)
  io.sync_parent(from) catch io.Error { reason: :missing, .. } {}
}

// Whether a flagged item's image is still where its batch put it.
pub fn is_in_flagged(top: Path, item: Presentment) -> Bool {
  found = file_details.metadata(first_place(item).path(top), follow: false) else return false
  found.kind is :file
}
