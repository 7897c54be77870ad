// Reads a source's passage, in which `{…}` tags a qualifier, and `[[…]]` marks the statement that
// the qualifiers directly inside it govern. Any other qualifier governs its sentence.
import ./outline { Line, Problem, has_number }
import ./sentences
import ./span { Span }
import ./tags { Qualifier, Tags }
import ./words { Word, are_in_order }

pub type Passage {
  text: Text,  // This has no markup.
  pub readonly words: List<Word>,
  vocabulary: Map<Text, Int>,
  // Each word's number in the vocabulary.
  pub readonly numbers: List<Int>,
  pub readonly tags: Tags,
}
  claim @tags.word_count == @words.size and is_numbering(@vocabulary, @words, @numbers)

// Whether each word has its key's number, and no two keys share one.
spec fn is_numbering(vocabulary: Map<Text, Int>, all: [Word], numbers: [Int]) -> Bool {
  numbers.size == all.size
    and (every at, word in all { vocabulary.get(word.key) == numbers[at] })
    and every key, number in vocabulary {
      every other_key, other_number in vocabulary {
        if number == other_number { key == other_key }
      }
    }
}

pub fn parse(lines: [Line]) -> Passage {
  claim if fails problem { has_number(lines, problem.line) }

  var markup = Markup {}
  for line in lines {
    invariant every number: Int {
      if markup.has_tag_at(number) { has_number(lines, number) }
    }

    markup.add_line(line)
  }

  markup.check_closed()
  all = words.split(markup.text)
  qualifiers = markup.in_words(all)
  (vocabulary, numbers) = number_words(all)
  tags = Tags(all.size, qualifiers)
  Passage { text: markup.text, words: all, vocabulary, numbers, tags }
}

fn number_words(all: [Word]) -> (Map<Text, Int>, List<Int>) {
  claim is_numbering(result.0, all, result.1)

  var vocabulary = Map<Text, Int>(), numbers = List<Int>()
  for word in all {
    invariant every _, number in vocabulary { number < vocabulary.size }

    unused = vocabulary.size
    numbers.push(vocabulary.get_or_insert(word.key, unused))
  }

  (vocabulary, numbers)
}

// Returns none if the passage doesn't have this word.
pub fn Passage.number_of(self, key: Str) -> Int? { @vocabulary.get(key) }

// Whether `shown` is the text from the first of these words to the last.
pub spec fn Passage.reads(self, range: Span, shown: [u8]) -> Bool {
  if not range.start < range.end <= @words.size { return false }
  (start, end) = (@words[range.start].bytes.start, @words[range.end - 1].bytes.end)
  start <= end <= @text.size and shown == @text.bytes[start..end]
}

// These words as they're written, with the punctuation between them.
pub fn Passage.excerpt(self, range: Span) -> Str {
  require not range.is_empty()
  claim @reads(range, result)

  @text[@words[range.start].bytes.start..@words[range.end - 1].bytes.end]
}

// A qualifier as it was written. Its spans count bytes of the text without its markup.
data Marked { line: Int, bytes: Span, statement: Span? = none }

// A `{` or a `[[` that isn't closed yet. A `[[` collects the qualifiers that it's the statement of.
data Opening { line: Int, start: Size, qualifiers: List<Marked> = [] }

type Markup {
  text: Text = "",
  qualifiers: List<Marked> = [],
  open_qualifier: Opening? = none,
  open_statements: List<Opening> = [],
}

spec fn Markup.has_tag_at(self, line: Int) -> Bool {
  @open_qualifier?.line == line
    or (any marked in @qualifiers { marked.line == line })
    or any opening in @open_statements {
      opening.line == line or any marked in opening.qualifiers { marked.line == line }
    }
}

fn Markup.add_line(edit self, line: Line) {
  claim if fails problem {
    problem.line == line.number or (old self).has_tag_at(problem.line)
  }

  claim every number: Int {
    if succeeds and @has_tag_at(number) { number == line.number or (old self).has_tag_at(number) }
  }

  if line.text.is_empty() { return }
  if not @text.is_empty() { @text.push(' ') }
  chars = line.text.char_list()
  var at = 0
  while at < chars.size {
    invariant every number: Int {
      if @has_tag_at(number) { number == line.number or (old self).has_tag_at(number) }
    }

    at += match chars[at..] {
      ['\\', escaped, ..] if escaped is '{' | '}' | '[' | ']' | '\\' => {
        @text.push_char(escaped)
        2
      }
      ['[', '[', ..] => {
        @open_statement(line.number)
        2
      }
      [']', ']', ..] => {
        @close_statement(line.number)
        2
      }
      else => {
        @add_char(chars[at], line.number)
        1
      }
    }
  }
}

fn Markup.add_char(edit self, c: Char, line: Int) {
  match c {
    '{' => {
      @check_outside_qualifier()
      @open_qualifier = Opening { line, start: @text.size }
    }
    '}' => @close_qualifier(line)
    else => @text.push_char(c)
  }
}

fn Markup.close_qualifier(edit self, line: Int) {
  opening = @open_qualifier.take() else fail Problem { line, message: "a } has no \{ before it" }
  marked = Marked { line: opening.line, bytes: Span { start: opening.start, end: @text.size } }
  if @open_statements.is_empty() {
    @qualifiers.push(marked)
  } else {
    @open_statements[@open_statements.size - 1].qualifiers.push(marked)
  }
}

fn Markup.open_statement(edit self, line: Int) {
  @check_outside_qualifier()
  @open_statements.push(Opening { line, start: @text.size })
}

fn Markup.close_statement(edit self, line: Int) {
  @check_outside_qualifier()
  opening = @open_statements.pop() else fail Problem { line, message: "a ]] has no [[ before it" }
  if opening.qualifiers.is_empty() {
    fail Problem { line: opening.line, message: "a [[statement]] has no \{qualifier} of its own" }
  }

  statement = Span { start: opening.start, end: @text.size }
  for marked in opening.qualifiers { @qualifiers.push(Marked { ..marked, statement }) }
}

fn Markup.check_outside_qualifier(self) {
  if @open_qualifier is some(opening) {
    fail Problem { line: opening.line, message: "a \{ isn't closed before the next tag or the end" }
  }
}

fn Markup.check_closed(self) {
  @check_outside_qualifier()
  if @open_statements.last() is some(opening) {
    fail Problem { line: opening.line, message: "a [[ is never closed" }
  }
}

// Whether `range` has just the words that have any of these bytes.
spec fn covers(range: Span, bytes: Span, all: [Word]) -> Bool {
  range.end <= all.size and every at, word in all {
    range.has(at) == (word.bytes.start < bytes.end and bytes.start < word.bytes.end)
  }
}

// Whether the qualifier has the words in the braces, and governs those in the brackets, or else its
// sentences.
spec fn Marked.means(self, qualifier: Qualifier, all: [Word], sentence_of: [Span]) -> Bool {
  covers(qualifier.words, @bytes, all)
    and if @statement is some(bytes) {
      covers(qualifier.statement, bytes, all)
    } else {
      sentence_of.get(qualifier.words.start)?.start == qualifier.statement.start
        and sentence_of.get(qualifier.words.end - 1)?.end == qualifier.statement.end
    }
}

fn Markup.in_words(self, all: [Word]) -> List<Qualifier> {
  proved require are_in_order(all)
  claim if fails problem { @has_tag_at(problem.line) }

  // No tag is lost, and none is made up.
  spec around = sentences.around_each(@text, all)
  claim if succeeds {
    (every marked in @qualifiers {
      any found in result { marked.means(found, all, around) }
    })
      and every found in result {
        any marked in @qualifiers { marked.means(found, all, around) }
      }
  }

  sentence_of = sentences.around_each(@text, all)
  var qualifiers = @qualifiers.map(marked => marked.in_words(all, sentence_of))
  qualifiers.sort_by(qualifier => qualifier.words.start)
  qualifiers
}

fn Marked.in_words(self, all: [Word], sentence_of: [Span]) -> Qualifier {
  proved require are_in_order(all)
  claim if succeeds { @means(result, all, sentence_of) }
  claim if fails problem { problem.line == @line }

  tagged = words_touching(all, @bytes)
  if @bytes.is_empty() or tagged.is_empty() {
    fail Problem { line: @line, message: "a qualifier has no words" }
  }

  statement = if @statement is some(bytes) {
    words_touching(all, bytes)
  } else {
    Span { start: sentence_of[tagged.start].start, end: sentence_of[tagged.end - 1].end }
  }

  if statement == tagged {
    message = "a qualifier governs no other words, so put [[ and ]] around it and its statement"
    fail Problem { line: @line, message }
  }

  Qualifier { words: tagged, statement }
}

// A tag on a part of a word, as in `{un}safe`, covers the whole word.
fn words_touching(all: [Word], bytes: Span) -> Span {
  proved require are_in_order(all)
  claim covers(result, bytes, all)

  Span {
    start: all.partition_point(word => word.bytes.end <= bytes.start),
    end: all.partition_point(word => word.bytes.start < bytes.end),
  }
}
