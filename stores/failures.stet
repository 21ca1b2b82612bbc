// Why a store refuses a call. The reasons for refusing saved bytes are in saving.stet.
part of stores

// No record has this number, because it was deleted or taken back, or the number was never given.
pub data NoRecord { number: Int }

NoRecord is Shown {
  fn text(self) -> Text { "no record has the number {@number}" }
}

// A store was asked to take back from a number that's below 0, or above its next one.
pub data NumberOutOfRange { number: Int }

NumberOutOfRange is Shown {
  fn text(self) -> Text {
    "can't take back from {@number}, which isn't from 0 to the next number"
  }
}

pub data OutOfNumbers {}

OutOfNumbers is Shown {
  fn text(self) -> Text { "a store can't give out more than {max_numbers} numbers" }
}

// The store has been edited, so its bytes may have old records in them, or be out of order.
pub data NotCompacted {}

NotCompacted is Shown {
  fn text(self) -> Text {
    "a store that has been edited must be compacted to be read as a list"
  }
}
