import system { FakeDisk }
import ./batch { Outcome }
import ./ledger { Histories }
import ./office { image, no_returns }

with Fs, Disk, FileInfo, FileControl = FakeDisk.new(), Ledger = Histories.new()

// A batch's number is also its hour.
fn compare_files(files: List<Text>, number: Int = 1, returns_text: Str = no_returns) -> Batch {
  job = Job { number, at: Moment.epoch() + 1h * number, folder: "working", files }
  compare(job, returns_file.parse(returns_text), 4)
}

test "whatever order the workers go in, one copy of each check passes" {
  for index in 0..6 { Fs.files["working/{index}"] = image(index % 2).into_bytes() }
  batch = simulate(only: [], () => compare_files(["0", "1", "2", "3", "4", "5"]))
  expect batch.compared.size == 2
  for check in batch.compared {
    expect check.history.presentments.map(each => each.has_passed()) == [true, false, false]
  }
}

test "the earlier of two copies passes, even if the later one is read sooner" {
  for name in ["first", "copy"] { Fs.files["working/{name}"] = image(70).into_bytes() }
  batch = simulate(only: [], () => compare_files(["first", "copy"]))
  expect batch.items().map(item => (item.file, item.outcome))
    == [("first", :passed), ("copy", :flagged)]
}

test "a file that may not be read is rejected, and doesn't hold up the others" {
  for name in ["a", "b"] { Fs.files["working/{name}"] = image(70).into_bytes() }
  Fs.denied = ["working/a"]
  batch = compare_files(["a", "b"])
  expect batch.rejected
    == [Rejection { file: "a", reason: "the file's permissions don't let it be read" }]
  expect batch.counts().passed == 1
}

test "a header has to end within the size limit" {
  excess = each(0, 1)
  header = image(70).trim_suffix("II*\n")
  padding = "x".repeat(4096 - header.size - 1 + excess)
  Fs.files["working/a"] = concat(["{padding}\n", header])
  expect compare_files(["a"]).rejected.size == excess
}

type Paper = new | paid | returned | misread | junk
type Pile = List<Paper> where it.size <= 7

fn Paper.contents(self) -> Text {
  match self {
    :new => image(70)
    :paid => image(71)
    :returned => image(72)
    :misread => image(70, routing: "021000022")
    :junk => "junk"
  }
}

test "in any mix of files and order of workers, each gets its one verdict" (pile: Pile) {
  Fs.files["working/paid"] = Paper.paid.contents().into_bytes()
  Fs.files["working/returned"] = Paper.returned.contents().into_bytes()
  _ = compare_files(["paid", "returned"])

  files = List.filled_by(pile.size, index => "{pile[index].name} {index}")
  for index, paper in pile {
    Fs.files["working/{files[index]}"] = paper.contents().into_bytes()
  }

  bounce = no_returns + office.return_row(72, "1970-01-01T01:30:00Z")
  items = simulate(only: [], () => compare_files(files, 2, bounce)).items()

  expect items.map(item => item.file).sorted() == files.sorted()
  for paper in Paper.all {
    copies = pile.count(each => each == paper)
    expected = match paper {
      :new | :returned => [min(copies, 1), max(copies - 1, 0), 0]
      :paid => [0, copies, 0]
      :misread | :junk => [0, 0, copies]
    }

    own = items.filter(item => item.file.starts_with(paper.name))
    expect Outcome.all.map(outcome => own.count(item => item.outcome == outcome)) == expected

    // Only the earliest copy may pass.
    earliest = files.first_where(file => file.starts_with(paper.name))
    for item in own.filter(each => each.outcome is :passed) { expect earliest == item.file }
  }
}

test "a batch whose number has been used before is refused" {
  for name in ["a", "b"] { Fs.files["working/{name}"] = image(70).into_bytes() }
  _ = compare_files(["a"])
  expect compare_files([each("a", "b")]) fails Miscounted { number: 1 }
}
