// Groups a notebook's lines by their layout. It only reads a comment, to see if that was a field or
// a heading.
import unicode
import ./keywords { Field }

// The text is trimmed, and has single spaces between its words.
pub data Line { number: Int, text: Text, is_utf8: Bool = true }

// What's wrong at a line of the notebook.
pub data Problem { line: Int, message: Text }

// A line, and the lines that continue it with `|`.
pub data Item { first: Line, rest: List<Line> = [] }

// An item at the margin, and the indented items below it. A block has no heading if its items have
// nothing above them to belong to.
pub data Block {
  heading: Item?,
  fields: List<Item> = [],
  // Where each commented-out field's `|` lines begin, if it has any. Their text isn't kept.
  leftovers: List<Int> = [],
}

pub spec fn has_number(lines: [Line], number: Int) -> Bool {
  any line in lines { line.number == number }
}

pub spec fn has_problem_at(problems: [Problem], line: Int) -> Bool {
  any problem in problems { problem.line == line }
}

pub spec fn Item.has_line(self, number: Int) -> Bool {
  @first.number == number or has_number(@rest, number)
}

pub spec fn Block.reads_line(self, number: Int) -> Bool {
  (@heading is some(heading) and heading.has_line(number))
    or any item in @fields { item.has_line(number) }
}

pub spec fn Block.has_line(self, number: Int) -> Bool {
  @reads_line(number) or @leftovers.has(number)
}

pub spec fn Block.is_empty(self) -> Bool { @heading is none and @fields.size == 0 }

pub fn Item.lines(self) -> List<Line> { [copy @first] + @rest }

pub fn Item.text(self) -> Text {
  @lines().filter(line => not line.text.is_empty()).map(line => copy line.text).join(" ")
}

// Splits `label: value` at the colon. There's no value if there's no colon on the first line.
pub fn Item.cut_label(self) -> (Str, Item?) {
  (label, after) = @first.text.cut(':')
  value = after else return (label, none)
  (label.trim(), Item { first: Line { ..@first, text: value.trim() }, rest: @rest })
}

fn Block.continue_with(edit self, take line: Line) {
  if @fields.size > 0 {
    @fields[@fields.size - 1].rest.push(line)
  } else if edit @heading is some(heading) {
    heading.rest.push(line)
  } else {
    @fields.push(Item { first: line })
  }
}

// Joining files can leave a mark at the start of any line, or several if a file had nothing else.
fn without_byte_order_marks(line: [u8]) -> [u8] {
  var rest = line
  while rest.strip_prefix("\u{feff}") is some(after) { rest = after }
  rest
}

// A line ends at LF, along with any CRs just before it, or else at a CR.
fn split_lines(input: [u8]) -> List<[u8]> {
  var lines = List<[u8]>()
  for piece in input.split('\n') {
    var end = piece.size
    while end > 0 and piece[end - 1] == '\r' { end -= 1 }

    for line in piece[..end].split('\r') { lines.push(without_byte_order_marks(line)) }
  }

  lines
}

const comment_marks = ascii_set("# ")

// What comes between a comment's leading marks and its first colon, if it has one.
fn comment_label(comment: Str) -> Str? {
  (label, some(_)) = comment.trim_start_chars(comment_marks).cut(':') else return none
  label.trim()
}

// Whether the comment begins with a kind, a name and a colon, whatever follows.
fn is_commented_out_heading(comment: Str) -> Bool {
  label = comment_label(comment) else return false
  (word, some(name)) = label.cut(' ') else return false
  keywords.kind_of(word) is not none and keywords.is_name(name)
}

fn is_commented_out_field(comment: Str) -> Bool {
  label = comment_label(comment) else return false
  Field.all.any(field => field.often_wraps and field.label.equals_no_case_ascii(label))
}

// What a `|` line would continue. A `leftover` is an earlier `|` line of a commented-out field.
type Above = item | commented_out_field | leftover

pub fn blocks(input: [u8]) -> List<Block> {
  var found = List<Block>(), block = Block { heading: none }, above = Above.item, number = 0
  for bytes in split_lines(input) {
    number += 1
    written = bytes.utf8_lossy()
    text = unicode.words(written).join(" ")
    if text.is_empty() { continue }

    line = Line { number, text, is_utf8: bytes.utf8() is not none }
    is_indented = unicode.split_prefix_where(written, c => c.is_space()).0.size > 0
    is_comment = text.starts_with("#")
    if text.strip_prefix("|") is some(more) {
      match above {
        :item => block.continue_with(Line { ..line, text: more.trim() })
        :commented_out_field => {
          block.leftovers.push(number)
          above = :leftover
        }
        :leftover => {}
      }
    } else if not is_indented or (is_comment and is_commented_out_heading(text)) {
      // Such a comment ends the block too. Otherwise commenting out a source's heading would pass
      // its `firsthand` to the source above.
      found.push(block)
      block = Block { heading: if is_comment { none } else { Item { first: line } } }
      above = :item
    } else if not is_comment {
      block.fields.push(Item { first: line })
      above = :item
    } else if block.heading is not none and is_commented_out_field(text) {
      above = :commented_out_field
    }
  }

  found.push(block)
  found.retain(each => each.heading is not none or each.fields.size > 0)
  found
}
