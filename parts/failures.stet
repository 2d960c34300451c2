// Why a call is refused, and the words for it.

part of runninglevel

// Why a level can't be set up.
pub type BadLimits = floor_above_ceiling | start_outside_limits

BadLimits is Shown {
  fn text(self) -> Text {
    match self {
      :floor_above_ceiling => "the floor is above the ceiling"
      :start_outside_limits => "the starting level is outside the limits"
    }
  }
}

// A position that a sequence of this size doesn't have.
pub data BadPosition { position: Int, size: Size }

BadPosition is Shown {
  fn text(self) -> Text {
    "position {@position} is out of range for {@size.with_noun("change", "changes")}"
  }
}

// A range that runs backward, or past either end of a sequence of this size.
pub data BadRange { from: Int, to: Int, size: Size }

BadRange is Shown {
  fn text(self) -> Text {
    "{@from}..{@to} isn't a range of {@size.with_noun("change", "changes")}"
  }
}

// Why no change could bring an entry's level to a reading.
pub type BadReading = outside_limits | change_too_large

BadReading is Shown {
  fn text(self) -> Text {
    match self {
      :outside_limits => "the reading is outside the limits"
      :change_too_large => "the reading needs a change that's too large for one entry"
    }
  }
}
