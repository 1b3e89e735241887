// The verdicts on one batch of scans.
import ./checks { Key }
import ./history { History }
import ./layout { record_name }
import ./presentment { Presentment }

pub data Batch { number: Int, at: Moment, compared: List<Compared>, rejected: List<Rejection> }

// A check that the batch presented at least once, and its whole history after that.
pub data Compared { key: Key, history: History }
pub data Rejection { file: Text, reason: Text }

pub type Outcome = passed | flagged | rejected
pub data Item { file: Text, outcome: Outcome }
pub data Counts { read_in: Int, passed: Int, flagged: Int, rejected: Int }

pub fn Batch.name(self) -> Text { record_name(@number, @at) }

pub fn outcome_of(presentment: Presentment) -> Outcome {
  if presentment.has_passed() { :passed } else { :flagged }
}

pub fn Batch.includes(self, presentment: Presentment) -> Bool {
  presentment.sighting.batch == @number
}

// Returns each of the batch's files, with what became of it.
pub fn Batch.items(self) -> List<Item> {
  claim result == rejected_items(@rejected) + @presented().map(each => item_for(each))

  var items = @rejected.map(each => Item { file: each.file, outcome: :rejected })
  for done, check in @compared {
    invariant items
      == rejected_items(@rejected)
        + presented_in(@number, @compared[..done]).map(each => item_for(each))

    spec before = items
    for at, each in check.history.presentments {
      invariant items
        == before + from_batch(@number, check.history.presentments[..at]).map(one => item_for(one))

      if @includes(each) {
        items.push(Item { file: each.sighting.file, outcome: outcome_of(each) })
      }
    }
  }

  items
}

// Whether the batch has one verdict for each of these files, and none for any other.
pub fn Batch.covers(self, files: [Text]) -> Bool {
  claim result == is_permutation(@judged_files(), files)

  judged = @items().map(item => item.file)
  prove judged == @judged_files()
  judged.sorted() == files.sorted()
}

pub fn Batch.counts(self) -> Counts {
  claim result.read_in == result.passed + result.flagged + result.rejected
  claim result.passed == @presented().count(each => each.verdict is :passed)
  claim result.flagged == @presented().count(each => each.verdict is :flagged(_))
  claim result.rejected == @rejected.size

  items = @items()
  Counts {
    read_in: items.size,
    passed: items.count(item => item.outcome is :passed),
    flagged: items.count(item => item.outcome is :flagged),
    rejected: items.count(item => item.outcome is :rejected),
  }
}

// Has a file once for each verdict that the batch gives it.
pub spec fn Batch.judged_files(self) -> [Text] {
  @rejected.map(each => each.file) + @presented().map(each => each.sighting.file)
}

// The presentments that this batch made, without the earlier ones in its histories.
pub spec fn Batch.presented(self) -> [Presentment] { presented_in(@number, @compared) }

pub spec fn presented_in(number: Int, compared: [Compared]) -> [Presentment] {
  compared.flat_map(check => from_batch(number, check.history.presentments))
}

spec fn from_batch(number: Int, presentments: [Presentment]) -> [Presentment] {
  presentments.filter(each => each.sighting.batch == number)
}

spec fn rejected_items(rejected: [Rejection]) -> [Item] {
  rejected.map(each => Item { file: each.file, outcome: :rejected })
}

spec fn item_for(presentment: Presentment) -> Item {
  Item {
    file: presentment.sighting.file,
    outcome: if presentment.verdict is :passed { :passed } else { :flagged },
  }
}
