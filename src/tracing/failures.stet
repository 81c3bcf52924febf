// The ways in which a trace's methods refuse a call.
part of tracing

pub data NoSuchLine { position: Int }

NoSuchLine is Shown {
  fn text(self) -> Text { "no line was scanned at position {@position}" }
}

pub data WrongLength { expected: Size, given: Size }

WrongLength is Shown {
  fn text(self) -> Text {
    "expected a list of length {@expected}, but was given one of {@given}"
  }
}

// This is the first basket with a sum or a leftover that doesn't fit, whichever its sign.
pub data SumTooLarge { basket: Size }

SumTooLarge is Shown {
  fn text(self) -> Text { "basket {@basket} has a sum that doesn't fit in 64 bits" }
}

pub data StepTooSmall { step: Int }

StepTooSmall is Shown {
  fn text(self) -> Text { "expected a step of 1 or more, but was given {@step}" }
}
