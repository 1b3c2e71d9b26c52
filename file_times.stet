// The last resort for a timestamp: the times of a release's tracked files.

import ./dated { refuse_future }
import ./refusal { Dated, Refusal }

pub data FileTime { path: Text, modified: Moment }

// Whether `dated` names one of the files and has its time, and no file is newer.
pub spec fn is_newest(dated: Dated, files: [FileTime]) -> Bool {
  dated.origin is :file(path)
    and (any file in files {
      file.path == path and file.modified.seconds() == dated.seconds
    })
    and every file in files { file.modified.seconds() <= dated.seconds }
}

pub fn newest_file(files: [FileTime], now: Moment) -> Dated? fails Refusal {
  claim succeeds == every file in files { file.modified.seconds() <= now.seconds() }
  claim if succeeds {
    if result is some(dated) { is_newest(dated, files) } else { files.is_empty() }
  }

  claim if fails { fails :in_future(dated) and is_newest(dated, files) }

  file = try files.max_by(file => file.modified.seconds())
  newest = Dated { origin: :file(file.path), seconds: file.modified.seconds() }
  refuse_future(newest, now)
  newest
}
