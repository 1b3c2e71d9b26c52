// Checks a changelog's dates, and picks a version's entry.

import ./dated { refuse_future }
import ./dates/lines { find_day, has_span_problem, read_span }
import ./dates/offset { Offset }
import ./refusal { Dated, Origin, Refusal }

// The date line is as the changelog has it. README.md lists the forms that it may have.
pub data Entry { version: Text, date_line: Text }

// The entries, from the top. The first `remaining_count` remain, and the rest are left out as old
// history.
pub data Changelog { entries: [Entry], remaining_count: Size } where remaining_count <= entries.size

pub fn Changelog.remaining(self) -> [Entry] {
  claim result.size == @remaining_count and every i, entry in result { entry == @entries[i] }

  @entries[..@remaining_count]
}

pub spec fn Entry.is_readable(self, offset: Offset?) -> Bool {
  read_span(@date_line, offset) succeeds
}

// The earliest second that the entry's date may stand for.
pub spec fn Entry.earliest(self, offset: Offset?) -> Int {
  read_span(@date_line, offset).first catch _ { 0 }
}

pub spec fn Entry.latest(self, offset: Offset?) -> Int {
  read_span(@date_line, offset).last catch _ { 0 }
}

// Whether the first `count` entries are readable, and none has to be later than any above it.
pub spec fn is_in_order(entries: [Entry], offset: Offset?, count: Int) -> Bool {
  0 <= count <= entries.size
    and (every i in 0..count { entries[i].is_readable(offset) })
    and every below in 0..count {
      every above in 0..below {
        entries[below].earliest(offset) <= entries[above].latest(offset)
      }
    }
}

// Whether `dated` names the entry at this index, and has its earliest second.
pub spec fn is_entry(dated: Dated, entries: [Entry], offset: Offset?, index: Int) -> Bool {
  0 <= index < entries.size
    and dated.origin is :entry(at, version)
    and at == index
    and version == entries[index].version
    and entries[index].is_readable(offset)
    and dated.seconds == entries[index].earliest(offset)
}

// Whether `above` is the nearest entry above this index that the entry there has to be later than.
spec fn is_contradicted(above: Dated, entries: [Entry], offset: Offset?, index: Int) -> Bool {
  above.origin is :entry(at, _)
    and at < index < entries.size
    and is_entry(above, entries, offset, at)
    and entries[index].earliest(offset) > entries[at].latest(offset)
    and every i in at + 1..index { entries[index].earliest(offset) <= entries[i].latest(offset) }
}

// Whether the refusal truly describes the first entry that's unreadable or out of order.
pub spec fn is_first_fault(refusal: Refusal, entries: [Entry], offset: Offset?) -> Bool {
  match refusal {
    :unreadable(:entry(index, version), problem) => index < entries.size
      and is_in_order(entries, offset, index)
      and version == entries[index].version
      and not entries[index].is_readable(offset)
      and has_span_problem(entries[index].date_line, offset, problem)
    :out_of_order(above, below) => below.origin is :entry(index, _)
      and is_in_order(entries, offset, index)
      and is_contradicted(above, entries, offset, index)
      and is_entry(below, entries, offset, index)
      and below.seconds > above.seconds
    else => false
  }
}

// Returns each entry's earliest second, or fails at the first that's unreadable or out of order.
pub fn read_dates(entries: [Entry], offset: Offset? = none) -> List<Dated> fails Refusal {
  claim succeeds == is_in_order(entries, offset, entries.size)
  claim if succeeds {
    result.size == entries.size and every i, dated in result { is_entry(dated, entries, offset, i) }
  }

  claim every i in 0..entries.size {
    if is_in_order(entries, offset, i) and not is_in_order(entries, offset, i + 1) {
      if entries[i].is_readable(offset) {
        fails :out_of_order(above, below)
          and is_contradicted(above, entries, offset, i)
          and is_entry(below, entries, offset, i)
      } else {
        fails :unreadable(:entry(at, _), _) and at == i
      }
    }
  }

  claim if fails refusal { is_first_fault(refusal, entries, offset) }

  // A day alone may agree with two neighbors that contradict each other, so an entry is compared
  // with the earliest end of all those above it.
  var dates = List<Dated>(), ends = List<Int>(), earliest_end = Int.max_value()
  for index, entry in entries {
    invariant dates.size == index and is_in_order(entries, offset, index)
    invariant every i, dated in dates { is_entry(dated, entries, offset, i) }
    invariant ends.size == index
    invariant every i, end in ends { end == entries[i].latest(offset) and earliest_end <= end }

    origin = Origin.entry(index, entry.version)
    span = read_span(entry.date_line, offset) catch problem {
      fail Refusal.unreadable(origin, problem)
    }

    dated = Dated { origin, seconds: span.first }
    if span.first > earliest_end and ends.find_last_where(end => span.first > end) is some(above) {
      fail Refusal.out_of_order(dates[above], dated)
    }

    dates.push(dated)
    ends.push(span.last)
    earliest_end = min(earliest_end, span.last)
  }

  dates
}

pub spec fn Entry.is_future(self, offset: Offset?, now: Moment) -> Bool {
  @is_readable(offset) and @earliest(offset) > now.seconds()
}

// Whether the dates that remain are readable and in order.
pub spec fn Changelog.remains_in_order(self, offset: Offset?) -> Bool {
  is_in_order(@entries, offset, @remaining_count)
}

// Whether they are, and no date at all is in the future.
pub spec fn Changelog.is_sound(self, offset: Offset?, now: Moment) -> Bool {
  @remains_in_order(offset) and every entry in @entries { not entry.is_future(offset, now) }
}

// Whether `dated` names the top one of the entries that are in the future.
pub spec fn is_top_future(dated: Dated, entries: [Entry], offset: Offset?, now: Moment) -> Bool {
  dated.origin is :entry(index, _)
    and is_entry(dated, entries, offset, index)
    and dated.seconds > now.seconds()
    and every i in 0..index { not entries[i].is_future(offset, now) }
}

// Returns the earliest second of each entry that remains, or fails if any is unreadable,
// misplaced or in the future. Old history only fails for being in the future.
pub fn check_dates(changelog: Changelog, now: Moment, offset: Offset?) -> List<Dated>
    fails Refusal {
  claim succeeds == changelog.is_sound(offset, now)
  claim if succeeds {
    read_dates(changelog.remaining(), offset) returns dates and result == dates
  }

  claim if read_dates(changelog.remaining(), offset) fails refusal { fails refusal }
  claim if changelog.remains_in_order(offset) and not changelog.is_sound(offset, now) {
    fails :in_future(dated) and is_top_future(dated, changelog.entries, offset, now)
  }

  dates = read_dates(changelog.remaining(), offset)

  // An entry may be in the future even if a day alone that's above it isn't.
  for dated in dates { refuse_future(dated, now) }
  for index in changelog.remaining_count..changelog.entries.size {
    entry = changelog.entries[index]
    span = read_span(entry.date_line, offset) catch _ { continue }
    refuse_future(Dated { origin: :entry(index, entry.version), seconds: span.first }, now)
  }

  dates
}

pub spec fn is_repeated(entries: [Entry], version: Str?) -> Bool {
  any second in 0..entries.size {
    any first in 0..second {
      entries[first].version == version and entries[second].version == version
    }
  }
}

// Whether these name two different entries, which are this version's first and its last.
pub spec fn are_both_for(version: Str?, above: Origin, below: Origin, entries: [Entry]) -> Bool {
  above is :entry(first, first_name)
    and below is :entry(second, second_name)
    and first < second < entries.size
    and entries[first].version == version
    and entries[second].version == version
    and first_name == version
    and second_name == version
    and every i, entry in entries {
      if entry.version == version { first <= i <= second }
    }
}

// The date of a version's entry, and the offset that it was read at if it's a day alone.
pub data Picked { dated: Dated, day_alone_at: Offset? }

// Checks the changelog, and returns the date of the version's entry if that remains.
// A version that's none matches no entry.
pub fn pick_entry(
  changelog: Changelog,
  version: Str?,
  now: Moment,
  offset: Offset? = none,
) -> Picked? fails Refusal {
  claim succeeds
    == (changelog.is_sound(offset, now) and not is_repeated(changelog.remaining(), version))

  claim if succeeds {
    (result is none) == (every entry in changelog.remaining() { entry.version != version })
  }

  claim if succeeds {
    every i, entry in changelog.remaining() {
      if entry.version == version {
        result is some(picked)
          and is_entry(picked.dated, changelog.entries, offset, i)
          and picked.day_alone_at == if find_day(entry.date_line) is none { none } else { offset }
      }
    }
  }

  claim if read_dates(changelog.remaining(), offset) fails refusal { fails refusal }
  claim if changelog.remains_in_order(offset) and not changelog.is_sound(offset, now) {
    fails :in_future(dated) and is_top_future(dated, changelog.entries, offset, now)
  }

  claim if changelog.is_sound(offset, now) and is_repeated(changelog.remaining(), version) {
    fails :repeated_version(above, below)
      and are_both_for(version, above, below, changelog.remaining())
  }

  dates = check_dates(changelog, now, offset)
  remaining = changelog.remaining()
  first = try remaining.find_where(entry => entry.version == version)
  if remaining.find_last_where(entry => entry.version == version) is some(last) and last != first {
    fail Refusal.repeated_version(dates[first].origin, dates[last].origin)
  }

  is_day = find_day(remaining[first].date_line) is not none
  Picked { dated: dates[first], day_alone_at: if is_day { offset } else { none } }
}
