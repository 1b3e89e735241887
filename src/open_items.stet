// The flagged items that are still waiting for a clerk.
import ./batch { Batch, Compared }
import ./checks { Key }
import ./history { Choice, Decision, Denial, Presentment }
import ./ledger { Histories }
import ./returns_file { Returns }

// `payments` is how many times its check has been paid.
pub data OpenItem { key: Key, presentment: Presentment, payments: Int, is_payable: Bool }

// What the records and the returns file say in one turn. `cutoff` is the start of the window.
pub data Books {
  histories: Histories,
  returned: Returns,
  now: Moment,
  cutoff: Moment,
  next_number: Int,
}

// `item` is the image's path, below the records folder.
pub data Request { item: Text, choice: Choice, clerk: Text, note: Text }

// Returns the open items, by batch and then by file name.
pub fn Books.list(self) -> List<OpenItem> {
  var items = List<OpenItem>()
  for key, known in @histories.by_key {
    paid = known.paid()
    notices = @returned.of(key)
    for presentment in known.presentments {
      if not presentment.is_flagged_since(@cutoff) or presentment.decision is not none { continue }
      is_payable = history.obstacle(paid, notices, presentment.sighting.at) is none
      items.push(OpenItem { key, presentment, payments: paid.size, is_payable })
    }
  }

  items.sort_by(item => (item.presentment.sighting.batch, item.presentment.sighting.file[..]))
  items
}

// Returns the record to save for this decision, or fails with the reason that it can't be made.
pub fn Books.decide(self, request: Request) -> Batch {
  for key, known in @histories.by_key {
    position = known.presentments.find_where(each => {
      each.is_flagged_since(@cutoff) and is_named(each, request.item)
    }) else continue

    Request { choice, clerk, note, .. } = request
    at = known.time_for_decision(@now)
    var updated = known
    updated.decide(
      position,
      Decision { number: @next_number, at, choice, clerk, note },
      @returned.of(key),
    )
    return Batch {
      number: @next_number,
      at,
      compared: [Compared { key, history: updated }],
      rejected: [],
    }
  }

  fail Denial.not_open
}

// The review list shows an item at one path until it's paid, and at another after that.
fn is_named(presentment: Presentment, path: Str) -> Bool {
  batch.first_location(presentment) == path or batch.location(presentment) == path
}
