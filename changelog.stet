// Checks a changelog's dates, and picks a version's entry.

import ./dates/lines { read_line }
import ./refusal { Dated, Origin, Refusal }

pub data Entry { version: Text, date_line: Text }

pub spec fn is_readable(line: Str) -> Bool { read_line(line) succeeds }

pub spec fn date_in(line: Str) -> Int {
  read_line(line) catch _ { 0 }
}

// Whether the first `count` entries are readable, and none is later than any that's above it.
pub spec fn is_in_order(entries: [Entry], count: Int) -> Bool {
  0 <= count <= entries.size
    and (every i in 0..count { is_readable(entries[i].date_line) })
    and every below in 0..count {
      every above in 0..below {
        date_in(entries[below].date_line) <= date_in(entries[above].date_line)
      }
    }
}

// Whether `dated` names the entry at this index, and has its date.
pub spec fn is_entry(dated: Dated, entries: [Entry], index: Int) -> Bool {
  0 <= index < entries.size
    and dated.origin is :entry(at, version)
    and at == index
    and version == entries[index].version
    and is_readable(entries[index].date_line)
    and dated.seconds == date_in(entries[index].date_line)
}

// Returns each entry's date, or fails at the first that's unreadable or out of order.
pub fn read_dates(entries: [Entry]) -> List<Dated> fails Refusal {
  claim succeeds == is_in_order(entries, entries.size)
  claim if succeeds {
    result.size == entries.size and every i, dated in result { is_entry(dated, entries, i) }
  }

  claim every i in 0..entries.size {
    if is_in_order(entries, i) and not is_in_order(entries, i + 1) {
      if is_readable(entries[i].date_line) {
        fails :out_of_order(above, below)
          and is_entry(above, entries, i - 1)
          and is_entry(below, entries, i)
      } else {
        fails :unreadable(:entry(at, _), _) and at == i
      }
    }
  }

  var dates = List<Dated>()
  for index, entry in entries {
    invariant dates.size == index and is_in_order(entries, index)
    invariant every i, dated in dates { is_entry(dated, entries, i) }

    dated = read_dated(:entry(index, entry.version), entry.date_line)
    if dates.last() is some(above) and dated.seconds > above.seconds {
      fail Refusal.out_of_order(above, dated)
    }

    dates.push(dated)
  }

  dates
}

pub fn read_dated(take origin: Origin, line: Str) -> Dated fails Refusal {
  seconds = read_line(line) catch problem { fail Refusal.unreadable(origin, problem) }
  Dated { origin, seconds }
}
