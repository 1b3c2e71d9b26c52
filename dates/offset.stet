// The offset from UTC that a project states for the days in its changelog.

import ./zones { read_offset }

// From -23:59 to +23:59.
pub type OffsetMinutes = Int where -1439 <= it <= 1439

pub data Offset { minutes_east: OffsetMinutes }

// Reads +01:00, +0100 or +01, and returns none for anything else.
pub fn Offset.parse(text: Str) -> Offset? { Offset { minutes_east: (try read_offset(text)) / 60 } }

Offset is Shown {
  fn text(self) -> Text {
    sign = if @minutes_east < 0 { "-" } else { "+" }
    minutes = @minutes_east.abs()
    "{sign}{(minutes / 60).zero_pad(2)}:{(minutes % 60).zero_pad(2)}"
  }
}

// This lets a program take an offset from its command line or its settings.
pub Offset is FromText {
  misfit = "must be an offset from -23:59 to +23:59"

  fn read(text: Str) -> Offset? { Offset.parse(text) }
}
