// What a clerk is told when a decision can't be made. Scripts go by the words, so no message has
// those of another.
import ./presentment { Decision }

// The check's history doesn't allow it.
pub type Denial = already(Decision) | not_open | limit_reached | not_returned

pub Denial is Shown {
  fn text(self) -> LogLine {
    match self {
      :already(made) => "already {made.choice.name} by {made.clerk} at {made.at}"
      :not_open => "not open: no item of that name was flagged within the window"
      :limit_reached => "its check has been paid three times"
      :not_returned =>
        "no return for insufficient funds came between its check's last payment and this copy"
    }
  }
}

// The history allows the payment, but there's nothing to hand over.
pub data ImageGone {}

pub ImageGone is Shown {
  fn text(self) -> LogLine { "its image is gone" }
}
