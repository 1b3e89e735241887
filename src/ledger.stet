// The history of every check that's within the retention window, which the workers share.
import time
import ./checks { Key }
import ./history { History }
import ./journal
import ./presentment { Presentment, Sighting, Verdict, is_paid, paid_at }
import ./return_rule { ReturnNotice, is_lawful, may_pass }

pub shared port Ledger = Histories { look_up, record, forget_before, clear, take_all }

pub type Histories { pub readonly by_key: Map<Key, History> }

pub fn Histories.new() -> Histories { Histories { by_key: Map() } }

pub fn Histories.look_up(self, key: Key) -> History {
  claim if @by_key.get(key) is some(known) {
    result == known
  } else {
    result.presentments.size == 0
  }

  @by_key.get(key) else History.new()
}

pub fn Histories.record(edit self, take key: Key, take updated: History) {
  claim @by_key.get(old key) == old updated
  claim every other: Key {
    other == old key or @by_key.get(other) == (old @by_key).get(other)
  }

  @by_key[key] = updated
}

// A history is kept or forgotten whole. If its passes expired one by one, a check that kept coming
// back could pass a fourth time.
pub fn Histories.forget_before(edit self, cutoff: Moment) {
  claim every key, known in old @by_key {
    if known.presentments.any(each => is_within(each, cutoff)) {
      @by_key.get(key) == known
    } else {
      not @by_key.has(key)
    }
  }

  claim every key, _ in @by_key { (old @by_key).has(key) }

  @by_key.retain((_, known) => {
    known.presentments.any(each => each.sighting.at >= cutoff or each.counted_at() >= cutoff)
  })
}

spec fn is_within(presentment: Presentment, cutoff: Moment) -> Bool {
  presentment.sighting.at >= cutoff or (is_paid(presentment) and paid_at(presentment) >= cutoff)
}

pub fn Histories.clear(edit self) { @by_key.clear() }

// Leaves the ledger empty, for a caller that has no workers to share it with.
pub fn Histories.take_all(edit self) -> Histories {
  claim result.by_key == old @by_key

  Histories { by_key: replace(edit @by_key, Map()) }
}

// Adds the histories that the journal has for the window that starts at `cutoff`, from record
// `first_unread` on. Returns the number for the next record.
pub fn read_journal(top: Path, first_unread: Int, cutoff: Moment) -> Int {
  claim if succeeds {
    journal.replay(top, first_unread, time.date(cutoff)) returned result
  }

  journal.replay(top, first_unread, time.date(cutoff), saved => {
    claim every check in saved.compared { Ledger.record(check.key, check.history) called }

    for check in saved.compared { Ledger.record(check.key, check.history) }
  })
}

// Looks up the key and records its new presentment as one step, so that no other worker can act on
// the same history.
pub fn present(key: Key, sighting: Sighting, notices: [ReturnNotice]) -> Verdict uses Ledger {
  claim never uses Ledger except [Ledger.look_up, Ledger.record]
  claim Ledger.look_up.calls.size == 1 and Ledger.record.calls.size == 1

  // It judges by this check's own history.
  claim any Ledger.look_up(asked) returned known {
    asked == key
      and (result is :passed) == may_pass(known.presentments, notices, sighting.at, sighting.at)
  }

  // It keeps that history under the same key, with the verdict that it returns added at the end.
  claim any Ledger.record(saved, updated) returned _ {
    saved == key
      and any Ledger.look_up(_) returned known {
        updated.presentments == known.presentments + [Presentment { sighting, verdict: result }]
      }
  }

  // What it keeps never has a check paid twice without a return in between.
  claim before Ledger.record(_, updated) {
    any Ledger.look_up(_) returned known {
      if is_lawful(known.presentments, notices) { is_lawful(updated.presentments, notices) }
    }
  }

  atomic Ledger {
    var known = Ledger.look_up(key)
    verdict = known.present(sighting, notices)
    Ledger.record(key, known)
    verdict
  }
}
