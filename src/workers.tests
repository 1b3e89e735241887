import system { FakeDisk }
import ./ledger { Histories }
import ./office { image, no_returns }

with Fs, Disk, FileInfo, FileControl = FakeDisk.new(), Ledger = Histories.new()

fn compare_files(files: List<Text>) -> Batch {
  job = Job { number: 1, at: Moment.epoch(), folder: "working", files }
  compare(job, returns_file.parse(no_returns), 4)
}

test "whatever order the workers go in, one copy of each check passes" {
  for index in 0..6 { Fs.files["working/{index}"] = image(index % 2).into_bytes() }
  decided = simulate(only: [], () => compare_files(["0", "1", "2", "3", "4", "5"]))
  expect decided.compared.size == 2
  for check in decided.compared {
    expect check.history.presentments.map(each => each.has_passed()) == [true, false, false]
  }
}

test "a file that may not be read is rejected, and doesn't hold up the others" {
  for name in ["a", "b"] { Fs.files["working/{name}"] = image(70).into_bytes() }
  Fs.denied = ["working/a"]
  decided = compare_files(["a", "b"])
  expect decided.rejected
    == [Rejection { file: "a", reason: "the file's permissions don't let it be read" }]
  expect decided.counts().passed == 1
}

test "a header has to end within the size limit" {
  excess = each(0, 1)
  header = image(70).trim_suffix("II*\n")
  padding = "x".repeat(4096 - header.size - 1 + excess)
  Fs.files["working/a"] = concat(["{padding}\n", header])
  expect compare_files(["a"]).rejected.size == excess
}
