// The flagged items that are still waiting for a clerk.
import ./checks { Key }
import ./history { Presentment, Sighting }
import ./ledger { Histories }
import ./returns_file { Returns }

// `payments` is how many times its check has been paid.
pub data OpenItem { key: Key, presentment: Presentment, payments: Int, is_payable: Bool }

// Returns the items that are open in the window from `cutoff` on, by batch and then by file name.
pub fn list(histories: Histories, returned: Returns, cutoff: Moment) -> List<OpenItem> {
  var items = List<OpenItem>()
  for key, known in histories.by_key {
    paid = known.paid()
    notices = returned.of(key)
    for presentment in known.presentments {
      if not presentment.is_flagged_since(cutoff) { continue }
      is_payable = history.obstacle(paid, notices, presentment.sighting.at) is none
      items.push(OpenItem { key, presentment, payments: paid.size, is_payable })
    }
  }

  items.sort_by(item => (item.presentment.sighting.batch, item.presentment.sighting.file[..]))
  items
}
