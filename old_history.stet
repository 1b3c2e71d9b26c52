// Finds a changelog's old history, which is left out if the caller names where it begins.

import ./changelog { Entry }

// Returns how many entries remain, from the top. Old history begins at the top entry for `from`,
// but nothing is left out if it has an entry for `version`. A name that's none matches no entry.
pub fn count_remaining(entries: [Entry], version: Str?, from: Str?) -> Size {
  claim result <= entries.size

  name = from else return entries.size
  start = entries.find_where(entry => entry.version == name) else return entries.size
  if version is some(built) and entries[start..].any(entry => entry.version == built) {
    return entries.size
  }

  start
}
