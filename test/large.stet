// Resolves a changelog and a file list that are each far larger than any real one.

import sourcedate { Entry, FileTime }
import time

const count = 1_000_000

fn main() -> u8 {
  now = Moment.from_seconds(1_799_310_600)
  var entries = List.filled_by(count, i => Entry {
    version: "{count - i}",
    date_line: time.format(now - 1m * i),
  })

  files = List.filled_by(count, i => FileTime { path: "{i}.c", modified: now - 1s * (count - i) })

  oldest = sourcedate.resolve("1", now, () => entries, () => none, () => files)
  newest_file = sourcedate.resolve("0", now, () => [], () => none, () => files)
  unlisted = "{sourcedate.resolve("0", now, () => entries, () => none, () => files)}" catch refusal {
    "{refusal}"
  }

  // All but the top entry are old history here, and the last of them is out of order.
  entries[count - 1].date_line = time.format(now)
  newest =
    sourcedate.resolve("{count}", now, () => entries, () => none, () => files, none, "{count - 1}")

  Console.print("{oldest}\n{newest_file}\n{unlisted}\n{newest}")
  is_right = oldest.seconds == now.seconds() - 60 * (count - 1)
    and newest_file.seconds == now.seconds() - 1
    and newest.seconds == now.seconds()
    and newest.old_history_from == :entry(1, "{count - 1}")
    and unlisted
      == "version 0 has no entry and no tag; the top entry is changelog entry 1 ({count})"

  if is_right { 0 } else { 1 }
}
