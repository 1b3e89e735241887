// Where an image is kept once it has a verdict. The moves and the reports both go by this.
import ./batch { Batch, Item, Outcome, outcome_of }
import ./layout { record_name }
import ./presentment { Presentment }

// `record` is the name of the batch or the decision that put the image there.
pub data ImagePlace { outcome: Outcome, record: Text, file: Text }

// As the reports show it, and as a clerk names it: passed/2027-01-07_000012/a.
pub fn ImagePlace.relative(self) -> Text { "{@outcome.name}/{@record}/{@file}" }

// This can't be built from `relative`, because a text may fill only one name in a Path.
pub fn ImagePlace.path(self, top: Path) -> Path { "{@folder(top)}/{@file}" }

pub fn ImagePlace.folder(self, top: Path) -> Path { "{outcome_folder(top, @outcome)}/{@record}" }

pub fn outcome_folder(top: Path, outcome: Outcome) -> Path { "{top}/{outcome.name}" }

// Returns where a batch puts one of its own files.
pub fn sorted_place(batch: Batch, item: Item) -> ImagePlace {
  ImagePlace { outcome: item.outcome, record: batch.name(), file: item.file }
}

// Returns where the presentment's own batch put its image.
pub fn first_place(presentment: Presentment) -> ImagePlace {
  seen = presentment.sighting
  ImagePlace {
    outcome: outcome_of(presentment),
    record: record_name(seen.batch, seen.at),
    file: seen.file,
  }
}

// Returns where its image is now. A clerk's payment moves it to the folder for that decision.
pub fn current_place(presentment: Presentment) -> ImagePlace {
  payment = presentment.clerk_payment() else return first_place(presentment)
  ImagePlace {
    outcome: :passed,
    record: record_name(payment.number, payment.at),
    file: presentment.sighting.file,
  }
}
