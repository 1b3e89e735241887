// What the journal keeps. A record is either a batch, which gives scans their verdicts, or a
// clerk's decision about one flagged item. The two kinds share one run of numbers.
import json { Json }
import ./batch { Batch, Compared, Rejection }
import ./checks { Key }
import ./history { History }
import ./layout { record_name }
import ./presentment { Decision, Presentment }

pub type Record = batch(Batch) | decision(DecidedItem)

// An item that a clerk has paid or refused, and its check's whole history after that.
pub data DecidedItem { key: Key, history: History, item: Presentment, decision: Decision }

pub fn DecidedItem.name(self) -> Text { record_name(@decision.number, @decision.at) }

// Both kinds have this form on disk, with no mark to say which. A decision has just its own check.
pub data SavedRecord {
  number: Int,
  at: Moment,
  compared: List<Compared>,
  rejected: List<Rejection>,
}

pub SavedRecord is Json { is_saved = true }

pub fn SavedRecord.name(self) -> Text { record_name(@number, @at) }

pub fn Record.to_saved(self) -> SavedRecord {
  // A later run reads just this form, so it has to have the record's own number and histories.
  claim if self is :batch(batch) {
    (result.number, result.at) == (batch.number, batch.at)
      and result.compared == batch.compared
      and result.rejected == batch.rejected
  }

  claim if self is :decision(decided) {
    (result.number, result.at) == (decided.decision.number, decided.decision.at)
      and result.compared is [check]
      and check.key == decided.key
      and check.history == decided.history
  }

  match self {
    :batch(Batch { number, at, compared, rejected }) => SavedRecord {
      number,
      at,
      compared,
      rejected,
    }
    :decision(DecidedItem { key, history, decision, .. }) => SavedRecord {
      number: decision.number,
      at: decision.at,
      compared: [Compared { key, history }],
      rejected: [],
    }
  }
}

// It's a decision's record if its one check has a decision with the record's own number.
pub fn SavedRecord.to_record(take self) -> Record {
  claim if result is :decision(decided) {
    decided.item.decision == decided.decision and decided.decision.number == (old self).number
  }

  if @compared is [check] {
    for item in check.history.presentments {
      if item.decision is some(decision) and decision.number == @number {
        return :decision(DecidedItem { key: check.key, history: check.history, item, decision })
      }
    }
  }

  :batch(Batch { number: @number, at: @at, compared: @compared, rejected: @rejected })
}

// A record reads back as itself, so long as no other decision in it has the record's number.
pub proof fn a_batch_reads_back(batch: Batch) {
  require every check in batch.compared {
    every each in check.history.presentments { each.decision?.number != batch.number }
  }

  claim Record.batch(batch).to_saved().to_record() == Record.batch(batch)
}

pub proof fn a_decision_reads_back(decided: DecidedItem) {
  require decided.history.presentments.has(decided.item)
  require decided.item.decision == decided.decision
  require every each in decided.history.presentments {
    each == decided.item or each.decision?.number != decided.decision.number
  }

  claim Record.decision(decided).to_saved().to_record() == Record.decision(decided)
}
