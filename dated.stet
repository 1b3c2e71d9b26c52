// The rules that hold for a date from any source.

import ./dates/lines { read_line }
import ./refusal { Dated, Origin, Refusal }

pub spec fn is_readable(line: Str) -> Bool { read_line(line) succeeds }

pub spec fn date_in(line: Str) -> Int {
  read_line(line) catch _ { 0 }
}

pub fn read_dated(take origin: Origin, line: Str) -> Dated fails Refusal {
  seconds = read_line(line) catch problem { fail Refusal.unreadable(origin, problem) }
  Dated { origin, seconds }
}

// Clamping the date would stamp the build with the builder's own clock.
pub fn refuse_future(dated: Dated, now: Moment) fails Refusal {
  if dated.seconds > now.seconds() { fail Refusal.in_future(dated) }
}
