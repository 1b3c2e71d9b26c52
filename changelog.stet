// Checks a changelog's dates, and picks a version's entry.

import ./dated { date_in, is_readable, read_dated, refuse_future }
import ./dates/lines { has_problem }
import ./refusal { Dated, Origin, Refusal }

// The date line is as the changelog has it. README.md lists the forms that it may have.
pub data Entry { version: Text, date_line: Text }

// Whether the first `count` entries are readable, and none is later than any that's above it.
pub spec fn is_in_order(entries: [Entry], count: Int) -> Bool {
  0 <= count <= entries.size
    and (every i in 0..count { is_readable(entries[i].date_line) })
    and every below in 0..count {
      every above in 0..below {
        date_in(entries[below].date_line) <= date_in(entries[above].date_line)
      }
    }
}

// Whether `dated` names the entry at this index, and has its date.
pub spec fn is_entry(dated: Dated, entries: [Entry], index: Int) -> Bool {
  0 <= index < entries.size
    and dated.origin is :entry(at, version)
    and at == index
    and version == entries[index].version
    and is_readable(entries[index].date_line)
    and dated.seconds == date_in(entries[index].date_line)
}

// Whether the refusal truly describes the first entry that's unreadable or out of order.
pub spec fn is_first_fault(refusal: Refusal, entries: [Entry]) -> Bool {
  match refusal {
    :unreadable(:entry(index, version), problem) => index < entries.size
      and is_in_order(entries, index)
      and version == entries[index].version
      and not is_readable(entries[index].date_line)
      and has_problem(entries[index].date_line, problem)
    :out_of_order(above, below) => below.origin is :entry(index, _)
      and is_in_order(entries, index)
      and is_entry(above, entries, index - 1)
      and is_entry(below, entries, index)
      and below.seconds > above.seconds
    else => false
  }
}

// Returns each entry's date, or fails at the first that's unreadable or out of order.
pub fn read_dates(entries: [Entry]) -> List<Dated> fails Refusal {
  claim succeeds == is_in_order(entries, entries.size)
  claim if succeeds {
    result.size == entries.size and every i, dated in result { is_entry(dated, entries, i) }
  }

  claim every i in 0..entries.size {
    if is_in_order(entries, i) and not is_in_order(entries, i + 1) {
      if is_readable(entries[i].date_line) {
        fails :out_of_order(above, below)
          and is_entry(above, entries, i - 1)
          and is_entry(below, entries, i)
      } else {
        fails :unreadable(:entry(at, _), _) and at == i
      }
    }
  }

  claim if fails refusal { is_first_fault(refusal, entries) }

  var dates = List<Dated>()
  for index, entry in entries {
    invariant dates.size == index and is_in_order(entries, index)
    invariant every i, dated in dates { is_entry(dated, entries, i) }

    dated = read_dated(:entry(index, entry.version), entry.date_line)
    if dates.last() is some(above) and dated.seconds > above.seconds {
      fail Refusal.out_of_order(above, dated)
    }

    dates.push(dated)
  }

  dates
}

// Whether every date is readable and in order, and none is in the future.
pub spec fn is_sound(entries: [Entry], now: Moment) -> Bool {
  is_in_order(entries, entries.size)
    and every entry in entries { date_in(entry.date_line) <= now.seconds() }
}

pub spec fn is_repeated(entries: [Entry], version: Str) -> Bool {
  any second in 0..entries.size {
    any first in 0..second {
      entries[first].version == version and entries[second].version == version
    }
  }
}

// Whether these name two different entries, the upper one first, and both are for this version.
pub spec fn are_both_for(version: Str, above: Origin, below: Origin, entries: [Entry]) -> Bool {
  above is :entry(first, first_name)
    and below is :entry(second, second_name)
    and first < second < entries.size
    and entries[first].version == version
    and entries[second].version == version
    and first_name == version
    and second_name == version
}

// Checks the whole changelog, and returns the date of the version's entry if it has one.
pub fn pick_entry(entries: [Entry], version: Str, now: Moment) -> Dated? fails Refusal {
  claim succeeds == (is_sound(entries, now) and not is_repeated(entries, version))
  claim if succeeds {
    (result is none) == (every entry in entries { entry.version != version })
  }

  claim if succeeds {
    every i, entry in entries {
      if entry.version == version { result is some(picked) and is_entry(picked, entries, i) }
    }
  }

  claim if read_dates(entries) fails refusal { fails refusal }
  claim if is_in_order(entries, entries.size) and not is_sound(entries, now) {
    fails :in_future(dated) and is_entry(dated, entries, 0)
  }

  claim if is_sound(entries, now) and is_repeated(entries, version) {
    fails :repeated_version(above, below) and are_both_for(version, above, below, entries)
  }

  dates = read_dates(entries)

  // The entries are in order, so if any is in the future then the first is.
  if dates.first() is some(newest) { refuse_future(newest, now) }

  first = try entries.find_where(entry => entry.version == version)
  if entries.find_last_where(entry => entry.version == version) is some(last) and last != first {
    fail Refusal.repeated_version(dates[first].origin, dates[last].origin)
  }

  dates[first]
}
