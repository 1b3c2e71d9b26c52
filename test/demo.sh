#!/bin/sh
# Runs the built demo on real files, and compares all that it prints.
set -eu

folder=$PWD/tmp/demo-test
mkdir -p "$folder"
trap 'rm -r "$folder"' EXIT
stet build demo/main.stet -o "$folder/demo" > /dev/null
cp demo/changelog demo/CHANGELOG.md demo/misdated "$folder"
cd "$folder"

# Takes the exit code, the output and the log, and then the demo's arguments.
expect() {
  expected="$1 | $2 | $3"
  shift 3
  output=$(./demo "$@" 2> log) && code=0 || code=$?
  actual="$code | $output | $(cat log)"
  if [ "$actual" != "$expected" ]; then
    printf 'expected %s\n     got %s\n' "$expected" "$actual"
    exit 1
  fi
}

expect 0 SOURCE_DATE_EPOCH=1780315200 \
  "chose \"1780315200, from changelog entry 2 (1.0-1); there's no tag; file times weren't needed\"" \
  1.0-1 changelog

expect 1 "" \
  "error: changelog entry 1 (1.1-1) at 1793608200 is later than the tag at 1793608199" \
  1.1-1 changelog --tag-date 2026-11-02T09:29:59+01:00

# The format is Debian unless it's given, and an offset only matters to a day alone.
others="there's no tag; file times weren't needed"
for offset in "" "--offset -12:00" "--offset +14:00"; do
  expect 0 SOURCE_DATE_EPOCH=1793608200 \
    "chose \"1793608200, from changelog entry 1 (1.1-1); $others\"" \
    1.1-1 changelog $offset
done

expect 0 SOURCE_DATE_EPOCH=1793574000 \
  "chose \"1793574000, from changelog entry 2 (1.1.0), a day alone at +01:00; $others\"" \
  1.1.0 CHANGELOG.md --format markdown --offset +01:00
expect 1 "" "error: can't use the date of changelog entry 1 (1.2.0): it has no time zone" \
  1.1.0 CHANGELOG.md --format markdown
expect 1 "" "error: the changelog isn't blank, but has no entry in this format" \
  1.1.0 CHANGELOG.md changelog --tag-date 2026-11-02T10:00:00Z
expect 2 "" "demo: --offset must be an offset from -23:59 to +23:59 (see --help)" \
  1.1.0 CHANGELOG.md --format markdown --offset +24:00

echo '* Mon Nov 02 2026 Ann Lee - 1.1-1' > tern.spec
expect 0 SOURCE_DATE_EPOCH=1793608200 \
  "chose \"1793608200, from changelog entry 1 (1.1-1), a day alone at -08:30; $others\"" \
  1.1-1 tern.spec --format rpm --offset -08:30

# Old history is only left out if it's named, and doesn't hold the release's own entry.
slip="error: changelog entry 3 (1.1-1) at 1793608200 is later than changelog entry 2 (1.2-1) at 1780315200, which is above it"
expect 1 "" "$slip" 1.3-1 misdated
expect 1 "" "$slip" 1.3-1 misdated --old-history-from ""
expect 1 "" "$slip" 1.1-1 misdated --old-history-from 1.1-1
expect 0 SOURCE_DATE_EPOCH=1799139600 \
  "chose \"1799139600, from changelog entry 1 (1.3-1); $others; old history from changelog entry 3 (1.1-1) was left out\"" \
  1.3-1 misdated --old-history-from 1.1-1

# A file's name can't start a line of its own in the log.
two_lines=$(printf 'new\nline')
: > empty
touch -d 2001-01-01T00:00:00Z old.c
touch -m -d 2002-01-01T00:00:00.9Z "$two_lines"
others="the changelog has no entry for this version; there's no tag"
expect 0 SOURCE_DATE_EPOCH=1009843200 \
  "chose \"1009843200, from the file new\\x0aline; $others\"" \
  2.0-1 empty old.c "$two_lines"

touch -m -d 2200-01-01T00:00:00Z "$two_lines"
expect 1 "" \
  "error: the file new\\x0aline at 7258118400 is in the future" \
  2.0-1 empty old.c "$two_lines"

# A real file's time is rounded down, so one that's a moment before 1970 doesn't give 0.
touch -m -d 1969-12-31T23:59:59.9999999Z early.c
expect 1 "" "error: the file early.c at -1 is before 1970" 2.0-1 empty early.c

# A version that the changelog lacks is refused, whatever the files are, unless it has a tag.
unlisted="error: version v1.1-1 has no entry and no tag; the top entry is changelog entry 1 (1.1-1)"
expect 1 "" "$unlisted" v1.1-1 changelog
expect 1 "" "$unlisted" v1.1-1 changelog old.c
expect 1 "" "$unlisted" v1.1-1 changelog missing.c
expect 0 SOURCE_DATE_EPOCH=1793610000 \
  "chose \"1793610000, from the tag; the changelog has no entry for this version; file times weren't needed\"" \
  v1.1-1 changelog old.c --tag-date "2026-11-02 10:00:00 +0100"

# An entry whose heading can't be read may be the release's, so no other source stands in for it.
sed 's/(1.1-1) unstable;/(1.1-1) unstable/' changelog > damaged
no_heading="error: changelog entry 1 has no version, and may be this release's"
expect 1 "" "$no_heading" 1.1-1 damaged old.c
expect 1 "" "$no_heading" "" damaged old.c
expect 0 SOURCE_DATE_EPOCH=1780315200 \
  "chose \"1780315200, from changelog entry 2 (1.0-1); there's no tag; file times weren't needed\"" \
  1.0-1 damaged old.c

# No slip in a heading, outside its version, gives the release another timestamp.
for release in 1.1-1:1793608200 1.0-1:1780315200; do
  version=${release%:*}
  heading=$(grep -F "($version)" changelog)
  for at in $(seq 0 $((${#heading} - 1))); do
    for slip in "" " " x; do
      sed "/($version)/s/^\(.\{$at\}\)./\1$slip/" changelog > damaged
      grep -qF "$version" damaged || continue
      output=$(./demo "$version" damaged old.c 2> log) && code=0 || code=$?
      case "$code | $output" in
        "0 | SOURCE_DATE_EPOCH=${release#*:}" | "1 | ") ;;
        *) printf 'got %s from\n%s\n' "$code | $output" "$(grep -F "$version" damaged)"; exit 1 ;;
      esac
    done
  done
done
