// Tells where Markdown's blocks of code open and close. To mistake a fence would hide every entry
// up to the next one, and a fence's indent counts from its list item's text, so this follows lists
// too. README.md says how it differs from CommonMark.

const backtick = ascii_set("`")
const hash = ascii_set("#")
const digits = ascii_set("0123456789")

// What starts a section of the changelog. Only such a line can be an entry's heading.
pub const section_mark = "## "

const tab_width = 4

// The backticks that open a block of code.
pub data Fence {
  line_index: Size,
  size: Size,
  // The column at which its item's text starts, or 0 if it's in no item.
  margin: Size,
}

// What's still open between one line and the next.
pub type Blocks {
  pub readonly fence: Fence? = none,
  // The margin of each item, from the outermost.
  margins: List<Size> = [],
  is_in_paragraph: Bool = false,
  // Whether a block in this section had a line that's left of its item's text. That ends the block
  // in CommonMark but not here, so the two may pair the later fences differently.
  has_strayed: Bool = false,
}

// A position in a line, in bytes and in columns, which differ after a tab. No byte is wider than a
// tab, and that bound is what shows that a column can't overflow.
data Place { at: Size, column: Size } where column <= tab_width * at

// What a line has after its indent, or after an item's marker. An item holds its marker's size, and
// a fence its own. A divider is a heading or a rule.
type Start = nothing | item(Size) | fence(Size) | divider | quote | text | indented

// What starts at a place in a line, and the margin of the item that it's in.
data Content { start: Start, place: Place, margin: Size }

pub fn Blocks.new() -> Blocks { Blocks {} }

pub fn Blocks.after(take self, line: [u8], line_index: Size) -> Blocks {
  claim if (old self).fence is some(fence) {
    result.fence == if fence.is_closed_by(line) { none } else { fence }
  }

  claim if (old self).fence is none and result.fence is some(fence) {
    fence.line_index == line_index
  }

  indent = indent_of(line)
  is_blank = indent.at == line.size
  if @fence is some(fence) {
    if not is_blank and indent.column < fence.margin { @has_strayed = true }
    if fence.is_closed_by(line) { @fence = none }
  } else if is_blank {
    @is_in_paragraph = false
  } else {
    if starts_section(line) { @has_strayed = false }
    if @follow_items(line, indent) is some(Content { start, margin, .. }) {
      @is_in_paragraph = start is :text | :quote
      if start is :fence(size) { @fence = Fence { line_index, size, margin } }
    }
  }

  self
}

// Whether a block is open that had to be closed before this line. A list's item ends at a line with
// no indent, and a block that CommonMark may not see mustn't hide a section.
pub fn Blocks.is_cut_off_by(self, line: [u8]) -> Bool {
  fence = @fence else return false
  ends_item = fence.margin > 0 and line.first() is some(c) and not c.is_space()
  ends_item or (@has_strayed and starts_section(line))
}

pub fn Fence.is_closed_by(self, line: [u8]) -> Bool {
  marks = line.trim()
  marks.size >= @size and marks.all(c => c == '`') and not indent_of(line).is_too_deep(@margin)
}

fn starts_section(line: [u8]) -> Bool { line.starts_with(section_mark) }

// CommonMark lets a fence, a marker or a heading be up to three columns right of its margin.
// Further right it's code that's marked by its indent alone, or else more of a paragraph.
fn Place.is_too_deep(self, margin: Size) -> Bool { @column > margin + 3 }

// Ends the items that the line is outside of, opens those that it starts, and returns what follows
// their markers. Returns none if the line only goes on with a paragraph.
fn Blocks.follow_items(edit self, line: [u8], indent: Place) -> Content? {
  proved require indent.at <= line.size

  depth = @margins.partition_point(margin => margin <= indent.column)
  var content = after_indent(line, indent, @margins.get(depth - 1) else 0)

  // Text that goes on with a paragraph stays in that paragraph's item, whatever its indent.
  if @is_in_paragraph and content.start is :text | :indented { return none }

  @margins.truncate(depth)
  while content.start is :item(size) {
    content = after_marker(line, content.place, size)
    @margins.push(content.margin)
  }

  content
}

fn after_indent(line: [u8], place: Place, margin: Size) -> Content {
  proved require place.at <= line.size

  // A rule may look like markers. It's only looked for here, so that a long line is read once.
  is_divider = not place.is_too_deep(margin) and is_rule(line[place.at..])
  Content {
    start: if is_divider { :divider } else { start_at(line, place, margin) },
    place,
    margin,
  }
}

// An item's margin is where its text starts. If it has no text, or starts with indented code, the
// margin is one space after its marker.
fn after_marker(line: [u8], marker: Place, size: Size) -> Content {
  proved require marker.at + size <= line.size

  end = Place { at: marker.at + size, column: marker.column + size }
  place = skip_spaces(line, end)
  least_margin = end.column + 1
  has_text = place.at < line.size and not place.is_too_deep(least_margin)
  margin = if has_text { place.column } else { least_margin }
  Content { start: start_at(line, place, margin), place, margin }
}

fn start_at(line: [u8], place: Place, margin: Size) -> Start {
  proved require place.at <= line.size

  claim if result is :item(size) { 0 < size <= line.size - place.at }

  rest = line[place.at..]
  first = rest.first() else return :nothing
  if place.is_too_deep(margin) { return :indented }
  match first {
    '`' => {
      size = rest.skip(0, backtick)
      if size >= 3 and not rest[size..].has('`') { :fence(size) } else { :text }
    }
    '#' => {
      size = rest.skip(0, hash)
      if size <= 6 and is_word_end(rest, size) { :divider } else { :text }
    }
    '-' | '+' | '*' => if is_word_end(rest, 1) { :item(1) } else { :text }
    '0'..='9' => {
      size = rest.skip(0, digits) + 1
      is_marker = size <= 10 and rest.get(size - 1) is some('.' | ')') and is_word_end(rest, size)
      if is_marker { :item(size) } else { :text }
    }
    '>' => :quote
    else => :text
  }
}

fn is_word_end(line: [u8], at: Int) -> Bool { line.get(at) is none | some(' ' | '\t') }

fn is_rule(rest: [u8]) -> Bool {
  rest.first() is some(mark)
    and mark is '-' | '*' | '_'
    and rest.all(c => c == mark or c is ' ' | '\t')
    and rest.count(c => c == mark) >= 3
}

fn indent_of(line: [u8]) -> Place { skip_spaces(line, Place { at: 0, column: 0 }) }

// A tab reaches the next multiple of `tab_width` columns.
fn skip_spaces(line: [u8], from: Place) -> Place {
  proved require from.at <= line.size

  claim from.at <= result.at <= line.size

  var place = from
  while line.get(place.at) is some(c) and c is ' ' | '\t' {
    width = if c == '\t' { tab_width - place.column % tab_width } else { 1 }
    place = Place { at: place.at + 1, column: place.column + width }
  }

  place
}
