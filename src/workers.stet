// The workers, which read a batch's files at the same time and present each check to the ledger.
import io
import tasks
import ./batch { Batch, Compared, Rejection }
import ./checks { BadField, Key }
import ./history { Sighting }
import ./image_header { BadHeader }
import ./ledger { Ledger }
import ./returns_file { Returns }

// A batch that hasn't been compared yet.
pub data Job { number: Int, at: Moment, folder: Path, files: List<Text> }

type Reading = check(Key) | rejected(Rejection)

pub fn compare(job: Job, returned: Returns, worker_count: Int) -> Batch {
  readings = tasks.map(job.files, max_tasks: worker_count, file => {
    reading = read_file(job.folder, file)
    if reading is :check(key) {
      _ = ledger.present(key, Sighting { batch: job.number, file, at: job.at }, returned.of(key))
    }

    reading
  })

  var keys = Set<Key>(), rejected = List<Rejection>()
  for reading in take readings {
    match take reading {
      :check(key) => keys.add(key)
      :rejected(rejection) => rejected.push(rejection)
    }
  }

  compared = keys.map(key => Compared { key, history: Ledger.look_up(key) })
  Batch { number: job.number, at: job.at, compared, rejected }
}

// A fault of the file's own rejects it. A fault of the disk's is a failure, so that a good check is
// tried again.
fn read_file(folder: Path, file: Str) -> Reading {
  key = image_header.parse(read_start("{folder}/{file}")) catch e {
    reason: Text = match e {
      BadHeader(bad) => bad.message()
      BadField(bad) => bad.message
      io.Error { reason: :denied, .. } => "the file's permissions don't let it be read"
      io.Error(other) => fail other
    }

    return :rejected(Rejection { file, reason })
  }

  :check(key)
}

fn read_start(path: Path) -> List<u8> {
  var start = List.filled(image_header.max_size, u8(0))
  size = io.open(path).read_at(0, edit start)
  start.truncate(size)
  start
}
