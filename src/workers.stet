// The workers, which read a batch's files at the same time and present each check to the ledger.
import io
import tasks
import ./batch { Batch, Compared, Rejection }
import ./checks { BadField, Key }
import ./file_order { FileOrder, Line }
import ./image_header { BadHeader }
import ./ledger { Ledger }
import ./presentment { Sighting }
import ./returns_file { Returns }

// A batch that hasn't been compared yet. Its files are in the order that they landed.
pub data Job { number: Int, at: Moment, folder: Path, files: List<Text> }

type Reading = check(Key) | rejected(Rejection)

pub data Miscounted { number: Int }

pub Miscounted is Shown {
  fn text(self) -> LogLine {
    "batch {@number} wouldn't give each of its files one verdict"
  }
}

pub fn compare(job: Job, returned: Returns, worker_count: Int) -> Batch {
  claim if succeeds { result.number == job.number and result.at == job.at }

  // Each file is handed to a worker, once.
  claim before judge_file(given, _, _, given_returns) {
    identical(given, job) and identical(given_returns, returned)
  }

  claim if succeeds { judge_file.calls.size == job.files.size }
  claim if succeeds {
    every name in job.files { judge_file(file: name) called }
  }

  // Each file has one verdict, and is counted once. This rests on the test at the end.
  claim if succeeds { is_permutation(result.judged_files(), job.files) }
  claim if succeeds { result.counts().read_in == job.files.size }

  // Each check is saved with the history that the ledger has for it.
  claim if succeeds {
    every check in result.compared { Ledger.look_up(check.key) returned check.history }
  }

  readings = with FileOrder = Line.new() {
    tasks.map_index(job.files.size, max_tasks: worker_count, position => {
      judge_file(job, position, job.files[position], returned)
    })
  }

  var keys = Set<Key>(), rejected = List<Rejection>()
  for reading in take readings {
    match take reading {
      :check(key) => keys.add(key)
      :rejected(rejection) => rejected.push(rejection)
    }
  }

  compared = keys.map(key => Compared { key, history: Ledger.look_up(key) })
  batch = Batch { number: job.number, at: job.at, compared, rejected }

  // The verdicts come back through the ledger, where a proof can't follow them between tasks.
  if not batch.covers(job.files) { fail Miscounted { number: job.number } }
  batch
}

fn judge_file(job: Job, position: Int, file: Str, returned: Returns) -> Reading {
  // A file that's rejected is never compared, and any other is compared once.
  claim if succeeds {
    match result {
      :rejected(rejection) => rejection.file == file and ledger.present never called
      :check(_) => ledger.present.calls.size == 1
    }
  }

  // A file whose header gives a key is never rejected.
  claim if succeeds and image_header.parse returned _ { result is :check(_) }
  claim if succeeds {
    after read_start(_, _) returned start { image_header.parse(start) called }
  }

  // It's presented under the key in its own header, with that check's refile_order.
  claim before read_start(folder, name) { folder == job.folder and name == file }
  claim before image_header.parse(start) { read_start returned start }
  claim before ledger.present(key, sighting, notices) {
    image_header.parse returned key
      and sighting.batch == job.number
      and sighting.file == file
      and sighting.at == job.at
      and notices == returned.of(key)
  }

  claim if succeeds and result is :check(key) { ledger.present(key) called }

  reading = read_file(job.folder, file)

  // A copy may be read sooner than the check's first presentment, and mustn't pass in its place.
  if not file_order.wait_for(position) { fail io.error("{job.folder}/{file}", :canceled) }
  if reading is :check(key) {
    _ = ledger.present(key, Sighting { batch: job.number, file, at: job.at }, returned.of(key))
  }

  FileOrder.advance()
  reading
}

// A fault of the file's own rejects it. A fault of the disk's is a failure, so that a good check is
// tried again.
fn read_file(folder: Path, file: Str) -> Reading {
  key = image_header.parse(read_start(folder, file)) catch e {
    reason: Text = match e {
      BadHeader(bad) => bad.message()
      BadField(bad) => bad.message
      io.Error { reason: :denied, .. } => "the file's permissions don't let it be read"
      io.Error(other) => fail other
    }

    return :rejected(Rejection { file, reason })
  }

  :check(key)
}

fn read_start(folder: Path, file: Str) -> List<u8> {
  var start = List.filled(image_header.max_size, u8(0))
  size = io.open("{folder}/{file}").read_at(0, edit start)
  start.truncate(size)
  start
}
