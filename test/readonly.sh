#!/bin/sh
# A lookup may read a file, and one that writes a file doesn't compile.
set -eu

mkdir -p tmp/readonly
trap 'rm -r tmp/readonly' EXIT
program=tmp/readonly/main.stet

# Checks a program whose lookups each begin with the given statement. The first three are those of
# resolve, and any others are those of resolve_text.
check() {
  cat > "$program" <<END
import io
import sourcedate

fn main() {
  _ = sourcedate.resolve(
    "1.0",
    Clock.now(),
    entries: () => { $1; [] },
    tag_date: () => { $2; none },
    files: () => { $3; [] },
  )

  _ = sourcedate.resolve_text(
    "1.0",
    Clock.now(),
    "",
    :debian,
    tag_date: () => { ${4:-$reads}; none },
    files: () => { ${5:-$reads}; [] },
  )
}
END
  stet check "$program" > tmp/readonly/report 2>&1
}

expect_refused() {
  if check "$@"; then
    echo "a lookup that writes was accepted: $*"
    exit 1
  fi

  grep -q 'effect-not-allowed.*only allowed to read' tmp/readonly/report || { cat tmp/readonly/report; exit 1; }
}

reads='_ = io.read("changelog")'
writes='io.save("changelog", "")'

check "$reads" "$reads" "$reads" || { cat tmp/readonly/report; exit 1; }
expect_refused "$writes" "$reads" "$reads"
expect_refused "$reads" "$writes" "$reads"
expect_refused "$reads" "$reads" "$writes"
expect_refused "$reads" "$reads" "$reads" "$writes" "$reads"
expect_refused "$reads" "$reads" "$reads" "$reads" "$writes"
