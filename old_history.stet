// Finds a changelog's old history, which is left out if the caller names where it begins.

import ./changelog { Entry }

// Whether the entry at `start` is the top one for `from`, and no entry from there on is
// `version`'s.
pub spec fn is_old_from(entries: [Entry], start: Int, version: Str?, from: Str?) -> Bool {
  0 <= start < entries.size
    and from is some(name)
    and entries[start].version == name
    and (every i in 0..start { entries[i].version != name })
    and every i in start..entries.size {
      not (version is some(built) and entries[i].version == built)
    }
}

// Returns how many entries remain, from the top. Old history begins at the top entry for `from`,
// but nothing is left out if it has an entry for `version`. A name that's none matches no entry.
pub fn count_remaining(entries: [Entry], version: Str?, from: Str?) -> Size {
  claim result <= entries.size
  claim every start in 0..entries.size {
    (result == start) == is_old_from(entries, start, version, from)
  }

  name = from else return entries.size
  start = entries.find_where(entry => entry.version == name) else return entries.size
  if version is some(built) and entries[start..].any(entry => entry.version == built) {
    return entries.size
  }

  start
}
