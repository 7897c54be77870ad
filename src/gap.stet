// The spaces and punctuation around a passage's words, and what they say about a sentence's end.
import unicode
import ./words { Word }

// A stop that `asks` makes a question or an exclamation. One that `is_sure` has no other use, and
// needs no space or capital after it. One that `can_lead` may begin a word, as in ".NET".
table Stop         | mark: Char | asks: Bool | is_sure: Bool | can_lead: Bool {
  period           | '.'        | false      | false         | true
  exclamation      | '!'        | true       | false         | true
  question         | '?'        | true       | false         | true
  arabic_question  | '؟'        | true       | false         | false
  wide_period      | '。'       | false      | true          | false
  wide_exclamation | '！'       | true       | true          | false
  wide_question    | '？'       | true       | true          | false
  danda            | '।'        | false      | true          | false
}

fn stop_of(c: Char) -> Stop? { Stop.all.first_where(stop => stop.mark == c) }

fn asks_or_exclaims(c: Char) -> Bool { stop_of(c)?.asks == true }

pub type Gap {
  pub readonly text: Str,
  // The last character of the word before it, and the first of the word after it.
  pub readonly before: Char?,
  pub readonly after: Char?,
  // The bytes up to the end of its last closing bracket or quotation mark.
  closed_size: Size = 0,
}

// The gap before each word, and then the one after the last.
pub fn around(text: Str, all: [Word]) -> List<Gap> {
  claim result.size == all.size + 1

  List.filled_by(all.size + 1, at => {
    start = if at > 0 { all[at - 1].bytes.end } else { 0 }
    end = if at < all.size { all[at].bytes.start } else { text.size }
    Gap { text: text[start..end], before: last_char(text[..start]), after: first_char(text[end..]) }
  })
}

fn first_char(text: Str) -> Char? { text.chars.first() }

fn last_char(text: Str) -> Char? { text.last_bytes(4).chars.last() }

// Most gaps have no punctuation, and it saves time to pass them over.
pub fn Gap.is_plain(self) -> Bool { @text.is_empty() or @text == " " }

// The characters on each side of a position in the gap. The ends of the passage act like spaces.
pub fn Gap.char_before(self, at: Size) -> Char { last_char(@text[..at]) else @before else ' ' }

pub fn Gap.char_from(self, at: Size) -> Char { first_char(@text[at..]) else @after else ' ' }

// Only the rest of the passage can tell which marks close, so a gap has to be told where they end.
pub fn Gap.note_closing_mark(edit self, end: Size) { @closed_size = max(@closed_size, end) }

pub fn Gap.ends_by_closing(self) -> Bool { @closed_size > 0 and @text[@closed_size..].is_blank() }

pub fn Gap.has_stop(self) -> Bool { not @is_plain() and @stops().size > 0 }

pub fn Gap.has_sure_stop(self) -> Bool { @stops().any(stop => stop.is_sure) }

// The stops that could end a sentence.
fn Gap.stops(self) -> List<Stop> {
  last_space = @text.find_last(' ') else @text.size
  unicode.char_indices(@text).filter_map(((at, c)) => {
    stop = try stop_of(c)

    // What comes after the last space belongs to the next word.
    if stop.can_lead and at > last_space { return none }

    // The sentence may go on, as in `"It's safe!" Lee claimed`.
    if stop.asks and at < @closed_size { return none }

    // The period of "in 5 min.?" is an abbreviation's.
    if stop is :period and asks_or_exclaims(@char_from(at + 1)) { return none }
    stop
  })
}

// Whether it has a `?` or a `!` of any script, even one that can't end a sentence.
pub fn Gap.asks_or_exclaims(self) -> Bool { @text.chars.any(asks_or_exclaims) }

pub fn Gap.has_colon(self) -> Bool { @text.chars.any(c => c is ':' | '：') }

// Whether a comma, a semicolon or lower case shows that no sentence starts after it.
pub fn Gap.plainly_goes_on(self) -> Bool {
  @after is some(initial) and (@text.has(',') or @text.has(';') or unicode.is_lower(initial))
}
