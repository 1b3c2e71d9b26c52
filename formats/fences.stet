// Tells where Markdown's blocks of code open and close. To mistake a fence would hide every entry
// up to the next one, and a fence's indent counts from its list item's text, so this follows lists
// too. README.md says how it differs from CommonMark.

const backtick = ascii_set("`")
const hash = ascii_set("#")
const digits = ascii_set("0123456789")

// The backticks that open a block of code.
pub data Fence {
  size: Size,
  // The column at which its item's text starts, or 0 if it's in no item.
  margin: Size,
  // Whether CommonMark may take these backticks to close a block instead.
  is_doubtful: Bool,
}

// What's still open between one line and the next.
pub type Blocks {
  pub readonly fence: Fence? = none,
  // The margin of each item, from the outermost.
  margins: List<Size> = [],
  is_in_paragraph: Bool = false,
  // Whether a block since the last `## ` heading had a line that's left of its item's text. That
  // ends the block in CommonMark but not here, so the two may pair the later fences differently.
  has_strayed: Bool = false,
}

// A position in a line, in bytes and in columns. They differ after a tab.
data Place { at: Size, column: Size } where column <= 4 * at

// What a line has after its indent, or after an item's marker. An item holds its marker's size, and
// a fence its own. A divider is a heading or a rule.
type Start = nothing | item(Size) | fence(Size) | divider | quote | text

pub fn Blocks.new() -> Blocks { Blocks {} }

pub fn Blocks.after(take self, line: [u8]) -> Blocks {
  claim if (old self).fence is some(fence) {
    result.fence == if fence.is_closed_by(line) { none } else { fence }
  }

  indent = indent_of(line)
  is_blank = indent.at == line.size
  if @fence is some(fence) {
    if not is_blank and indent.column < fence.margin { @has_strayed = true }
    if fence.is_closed_by(line) { @fence = none }
  } else if is_blank {
    @is_in_paragraph = false
  } else {
    if line.starts_with("## ") { @has_strayed = false }
    @read_outside_fence(line, indent)
  }

  self
}

fn Blocks.read_outside_fence(edit self, line: [u8], indent: Place) {
  proved require indent.at <= line.size

  depth = @margins.partition_point(margin => margin <= indent.column)
  var margin = @margins.get(depth - 1) else 0, place = indent

  // A rule may look like markers. It's only looked for here, so that a long line is read once.
  is_divider = indent.column <= margin + 3 and is_rule(line[indent.at..])
  var start: Start = if is_divider { :divider } else { start_at(line, place, margin) }

  // Text that goes on with a paragraph stays in that paragraph's item, whatever its indent.
  if @is_in_paragraph and start is :text { return }

  @margins.truncate(depth)
  while start is :item(size) {
    end = Place { at: place.at + size, column: place.column + size }
    place = skip_spaces(line, end)
    has_text = place.at < line.size and place.column - end.column <= 4
    margin = if has_text { place.column } else { end.column + 1 }
    @margins.push(margin)
    start = start_at(line, place, margin)
  }

  @is_in_paragraph = start is :text | :quote and place.column <= margin + 3
  if start is :fence(size) { @fence = Fence { size, margin, is_doubtful: @has_strayed } }
}

pub fn Fence.is_closed_by(self, line: [u8]) -> Bool {
  marks = line.trim()
  marks.size >= @size and marks.all(c => c == '`') and indent_of(line).column <= @margin + 3
}

// A list's item ends at a line with no indent, so a block that opens in one has to be closed by
// then. A doubtful one mustn't hide a heading.
pub fn Fence.is_cut_off_by(self, line: [u8]) -> Bool {
  (@margin > 0 and line.first() is some(c) and not c.is_space())
    or (@is_doubtful and line.starts_with("## "))
}

// Code that's marked by its indent alone counts as text.
fn start_at(line: [u8], place: Place, margin: Size) -> Start {
  proved require place.at <= line.size

  claim if result is :item(size) { 0 < size <= line.size - place.at }

  rest = line[place.at..]
  first = rest.first() else return :nothing
  if place.column > margin + 3 { return :text }
  match first {
    '`' => {
      size = rest.skip(0, backtick)
      if size >= 3 and not rest[size..].has('`') { :fence(size) } else { :text }
    }
    '#' => {
      size = rest.skip(0, hash)
      if size <= 6 and is_word_end(rest, size) { :divider } else { :text }
    }
    '-' | '+' | '*' => if is_word_end(rest, 1) { :item(1) } else { :text }
    '0'..='9' => {
      size = rest.skip(0, digits) + 1
      is_marker = size <= 10 and rest.get(size - 1) is some('.' | ')') and is_word_end(rest, size)
      if is_marker { :item(size) } else { :text }
    }
    '>' => :quote
    else => :text
  }
}

fn is_word_end(line: [u8], at: Int) -> Bool { line.get(at) is none | some(' ' | '\t') }

fn is_rule(rest: [u8]) -> Bool {
  rest.first() is some(mark)
    and mark is '-' | '*' | '_'
    and rest.all(c => c == mark or c is ' ' | '\t')
    and rest.count(c => c == mark) >= 3
}

fn indent_of(line: [u8]) -> Place { skip_spaces(line, Place { at: 0, column: 0 }) }

// A tab reaches the next multiple of four columns.
fn skip_spaces(line: [u8], from: Place) -> Place {
  proved require from.at <= line.size

  claim from.at <= result.at <= line.size

  var place = from
  while line.get(place.at) is some(c) and c is ' ' | '\t' {
    width = if c == '\t' { 4 - place.column % 4 } else { 1 }
    place = Place { at: place.at + 1, column: place.column + width }
  }

  place
}
