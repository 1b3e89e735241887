// The names in the records folder, `top`, that several modules use. src/image_place.stet has those
// of the images.
import time

pub fn working(top: Path) -> Path { "{top}/working" }
pub fn journal(top: Path) -> Path { "{top}/journal" }
pub fn pending(top: Path) -> Path { "{top}/pending.json" }
pub fn reports(top: Path, at: Moment) -> Path { "{top}/reports/{time.date(at)}" }

// A refusal moves no image. It leaves an empty folder in this one, so that the loss of its record
// is noticed, and its number isn't used again.
pub fn refusals(top: Path) -> Path { "{top}/refused" }

// As in 2027-01-07_000012. It names a record's file in the journal, and the record's folders.
pub fn record_name(number: Int, at: Moment) -> Text { "{time.date(at)}_{number.zero_pad(6)}" }

pub fn journal_file(top: Path, name: Str) -> Path { "{journal(top)}/{name}.json" }
