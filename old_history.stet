// Finds a changelog's old history, which is left out if the caller names where it begins.

import ./changelog { Changelog, Entry }

// Whether the entry at `start` is the top one for `from`, and no entry from there on is
// `version`'s.
pub spec fn is_old_from(entries: [Entry], start: Int, version: Str?, from: Str?) -> Bool {
  0 <= start < entries.size
    and from is some(name)
    and entries[start].version == name
    and (every i in 0..start { entries[i].version != name })
    and every i in start..entries.size {
      not (version is some(built) and entries[i].version == built)
    }
}

// Old history begins at the top entry for `from`, but nothing is left out if it has an entry for
// `version`. A name that's none matches no entry.
pub fn split_history(entries: [Entry], version: Str?, from: Str?) -> Changelog {
  from entries

  claim result.entries == entries
  claim every start in 0..entries.size {
    (result.remaining_count == start) == is_old_from(entries, start, version, from)
  }

  Changelog { entries, remaining_count: find_old_history(entries, version, from) else entries.size }
}

fn find_old_history(entries: [Entry], version: Str?, from: Str?) -> Size? {
  name = try from
  start = try entries.find_where(entry => entry.version == name)
  if entries[start..].any(entry => entry.version == version) { none } else { start }
}
