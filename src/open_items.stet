// The flagged items that are still waiting for a clerk.
import ./checks { Key }
import ./denial { Denial }
import ./history { History }
import ./image_place { current_place, first_place }
import ./journal_record { DecidedItem }
import ./ledger { Histories }
import ./presentment { Choice, Decision, Presentment, is_paid }
import ./return_rule { is_lawful, may_pass }
import ./returns_file { Returns }

// `payments` is how many times its check has been paid.
pub data OpenItem { key: Key, presentment: Presentment, payments: Int, is_payable: Bool }

// What the records and the returns file say in one turn. `cutoff` is the start of the window.
pub data Books {
  histories: Histories,
  returned: Returns,
  now: Moment,
  cutoff: Moment,
  next_number: Int,
}

// `item` is the image's path, below the records folder.
pub data Request { item: Text, choice: Choice, clerk: Text, note: Text }

// Returns the open items, by batch and then by file name.
pub fn Books.list(self) -> List<OpenItem> {
  var items = List<OpenItem>()
  for key, known in @histories.by_key { items.append(@items_of(key, known)) }
  items.sort_by(item => (item.presentment.sighting.batch, item.presentment.sighting.file[..]))
  items
}

fn Books.items_of(self, key: Key, known: History) -> List<OpenItem> {
  claim result.map(item => item.presentment)
    == known.presentments.filter(each => is_open(each, @cutoff))
  claim every item in result {
    item.key == key
      and item.payments == known.presentments.count(each => is_paid(each))
      and item.is_payable
        == may_pass(known.presentments, @returned.of(key), item.presentment.sighting.at, @now)
  }

  paid = known.paid()
  notices = @returned.of(key)
  undecided =
    known.presentments.filter(each => each.is_flagged_since(@cutoff) and each.decision is none)
  undecided.map(presentment => {
    proof return_rule.only_payments_matter(
      known.presentments, notices, presentment.sighting.at, @now,
    )
    is_payable = return_rule.obstacle(paid, notices, presentment.sighting.at, @now) is none
    OpenItem { key, presentment, payments: paid.size, is_payable }
  })
}

// Returns the item with this decision made, or fails with the reason that it can't be.
pub fn Books.decide(self, request: Request) -> DecidedItem {
  // It's the decision that was asked for, under the next number.
  claim if succeeds {
    made = result.decision
    made.number == @next_number
      and made.at >= @now
      and made.choice == request.choice
      and made.clerk == request.clerk
      and made.note == request.note
  }

  // It's about the open item that was named, and a payment is judged by that check's own returns.
  claim if succeeds {
    @histories.by_key.get(result.key) is some(known) and any position, item in known.presentments {
      is_open(item, @cutoff)
        and first_place(item).relative() == request.item
        and (request.choice is :refused
          or may_pass(known.presentments, @returned.of(result.key), item.sighting.at, @now))
        and result.item == Presentment { ..item, decision: result.decision }
        and result.history.presentments.get(position) == result.item
    }
  }

  // No check is paid twice without a return in between, and no earlier decision is changed.
  claim if succeeds {
    notices = @returned.of(result.key)
    @histories.by_key.get(result.key) is some(known)
      and (if is_lawful(known.presentments, notices) {
        is_lawful(result.history.presentments, notices)
      })
      and every at, each in known.presentments {
        if each.decision is not none { result.history.presentments.get(at) == each }
      }
  }

  for key, known in @histories.by_key {
    position = known.presentments.find_where(each => {
      each.is_flagged_since(@cutoff) and is_named(each, request.item)
    }) else continue

    Request { choice, clerk, note, .. } = request
    at = known.time_for_decision(@now)
    decision = Decision { number: @next_number, at, choice, clerk, note }
    var updated = known
    updated.decide(position, decision, @returned.of(key), @now)
    item = updated.presentments[position]
    return DecidedItem { key, history: updated, item, decision }
  }

  fail Denial.not_open
}

// The review list shows an item at one path until it's paid, and at another after that.
fn is_named(presentment: Presentment, path: Str) -> Bool {
  first_place(presentment).relative() == path or current_place(presentment).relative() == path
}

spec fn is_open(presentment: Presentment, cutoff: Moment) -> Bool {
  presentment.verdict is :flagged(_)
    and presentment.decision is none
    and presentment.sighting.at >= cutoff
}
