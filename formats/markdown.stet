// Splits a Markdown changelog into entries.

import ../changelog { Entry }
import ../refusal { TextRefusal }
import ./fences { Blocks, Fence, section_mark }
import ./versions { missing_version }

const spaces = ascii_set(" \t")

spec fn blocks_above(lines: [Str], at: Int) -> Blocks {
  if 0 < at <= lines.size {
    blocks_above(lines, at - 1).after(lines[at - 1], at - 1)
  } else {
    Blocks()
  }
}

// The fence that's still open above the line at `at`.
spec fn fence_above(lines: [Str], at: Int) -> Fence? { blocks_above(lines, at).fence }

// The lines above the one at `at` that aren't between fences.
spec fn unfenced(lines: [Str], at: Int) -> [Str] {
  if not (0 < at <= lines.size) { return [] }
  unfenced(lines, at - 1) + if fence_above(lines, at - 1) is none { [lines[at - 1]] } else { [] }
}

// Whether the line at `opened` opens a fence that lasts to the end, or to the end of its list item.
spec fn is_left_open(lines: [Str], opened: Int) -> Bool {
  any end in 0..=lines.size {
    lasts(lines, opened, end)
      and (end == lines.size or blocks_above(lines, end).is_cut_off_by(lines[end]))
  }
}

spec fn lasts(lines: [Str], opened: Int, end: Int) -> Bool {
  0 <= opened < end
    and fence_above(lines, opened) is none
    and every at in opened + 1..=end { fence_above(lines, at) is not none }
}

pub fn markdown_entries(lines: [Str]) -> List<Entry> fails TextRefusal {
  // Each heading outside the fences gives its entry, which is read from that line alone.
  claim if succeeds {
    result == unfenced(lines, lines.size).filter_map(markdown_entry)
  }

  claim succeeds
    == (fence_above(lines, lines.size) is none
      and every at, line in lines { not blocks_above(lines, at).is_cut_off_by(line) })

  // No entry is hidden by a block that opened in a list's item.
  claim if succeeds {
    every at, line in lines {
      if markdown_entry(line) is not none and fence_above(lines, at) is some(fence) {
        fence.margin == 0
      }
    }
  }

  // The refusal names the line that opens the fence, which no later line closes in time.
  claim if fails {
    fails :unclosed_fence(opened) and is_left_open(lines, opened)
  }

  var entries = List<Entry>(), blocks = Blocks()
  for index, line in lines {
    invariant identical(blocks, blocks_above(lines, index))
    invariant if blocks.fence is some(fence) { lasts(lines, fence.line_index, index) }
    invariant entries == unfenced(lines, index).filter_map(markdown_entry)
    invariant every at in 0..index { not blocks_above(lines, at).is_cut_off_by(lines[at]) }

    if blocks.fence is some(fence) {
      if blocks.is_cut_off_by(line) { fail TextRefusal.unclosed_fence(fence.line_index) }
    } else if markdown_entry(line) is some(entry) {
      entries.push(entry)
    }

    blocks = blocks.after(line, index)
  }

  if blocks.fence is some(fence) { fail TextRefusal.unclosed_fence(fence.line_index) }
  entries
}

// Returns none if the line isn't a heading, or is one that's left out.
fn markdown_entry(line: Str) -> Entry? {
  heading = without_link((try line.strip_prefix(section_mark)).trim())
  (name, rest) = cut_word(heading)
  if not name.bytes.any(c => c.is_digit()) { return none }

  date_line = date_after(rest) else ""
  if date_line.equals_no_case_ascii("unreleased") { return none }
  version = if name.strip_prefix("[") is some(inside) {
    inside.strip_suffix("]") else missing_version
  } else {
    name
  }

  Entry { version, date_line }
}

// Drops the (address) or the [reference] that follows a version in square brackets.
fn without_link(heading: Str) -> Text {
  if not heading.starts_with("[") { return heading }
  (name, after) = heading.cut(']')
  link = after else return heading

  // An address may have round brackets of its own, so it ends at one that a space follows.
  rest = match link.get(0) {
    some('(') => link.cut_text(") ").1 else ""
    some('[') => link.cut(']').1 else ""
    else => return heading
  }

  "{name}] {rest}"
}

// Returns the date in "- DATE" or "(DATE)", either of which may end in [YANKED].
fn date_after(rest: Str) -> Str? {
  written = rest.trim_suffix("[YANKED]").trim_end()
  if cut_word(written) is ("-", date) { return date }
  written.strip_prefix("(")?.strip_suffix(")")?.trim()
}

fn cut_word(text: Str) -> (Str, Str) {
  (word, rest) = text.cut_in(spaces)
  (word, (rest else "").trim_start())
}
