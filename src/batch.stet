// What was decided about one batch of files.
import json { Json }
import time
import ./checks { Key }
import ./history { History, Presentment }

pub data Batch { number: Int, at: Moment, compared: List<Compared>, rejected: List<Rejection> }
pub Batch is Json { is_saved = true }

// A check that the batch presented at least once, and its whole history after that.
pub data Compared { key: Key, history: History }
pub data Rejection { file: Text, reason: Text }

pub type Outcome = passed | flagged | rejected
pub data Item { file: Text, outcome: Outcome }
pub data Counts { read_in: Int, passed: Int, flagged: Int, rejected: Int }

// As in 2027-01-07_000012. It names the batch's record, and the folders that its files go to.
pub fn name(number: Int, at: Moment) -> Text { "{time.date(at)}_{number.zero_pad(6)}" }

pub fn Batch.name(self) -> Text { name(@number, @at) }

pub fn outcome_of(presentment: Presentment) -> Outcome {
  if presentment.has_passed() { :passed } else { :flagged }
}

pub fn Batch.includes(self, presentment: Presentment) -> Bool {
  presentment.sighting.batch == @number
}

// Returns each of the batch's files, with what became of it.
pub fn Batch.items(self) -> List<Item> {
  var items = @rejected.map(each => Item { file: each.file, outcome: :rejected })
  for check in @compared {
    for each in check.history.presentments {
      if @includes(each) {
        items.push(Item { file: each.sighting.file, outcome: outcome_of(each) })
      }
    }
  }

  items
}

pub fn Batch.counts(self) -> Counts {
  claim result.read_in == result.passed + result.flagged + result.rejected

  items = @items()
  Counts {
    read_in: items.size,
    passed: items.count(item => item.outcome is :passed),
    flagged: items.count(item => item.outcome is :flagged),
    rejected: items.count(item => item.outcome is :rejected),
  }
}
