// Splits text into the words by which a quotation is compared with its passage.
import unicode
import ./span { Span }

// Two words are the same if their keys are.
pub data Word { bytes: Span, key: Text }

type Role =
  | joining  // It makes a word together with its neighbors, as a letter or a digit does.
  | sign     // It begins a number's word.
  | alone    // It's a word by itself, as `<` or a Chinese character is.
  | accent   // It belongs to the character before it.
  | ignored

// A text is read a piece at a time. A piece is one character, except that a number's sign takes any
// currency symbol with it, as in "-US$5".
data Piece { role: Role, char_count: Size = 1 }

// Whether each word has some bytes, which come after those of the words before it.
pub spec fn are_in_order(words: [Word]) -> Bool {
  every later in 0..words.size {
    words[later].bytes.start < words[later].bytes.end
      and every earlier in 0..later { words[earlier].bytes.end <= words[later].bytes.start }
  }
}

pub fn split(text: Str) -> List<Word> {
  claim are_in_order(result)

  chars = text.char_list()
  var spans = List<Span>(), previous = Role.ignored, start = 0, at = 0
  while at < chars.size {
    invariant every later in 0..spans.size {
      spans[later].start < spans[later].end <= start
        and every earlier in 0..later { spans[earlier].end <= spans[later].start }
    }

    piece = piece_at(chars, at)
    end = start + utf8_size(chars[at..at + piece.char_count])
    match (previous, piece.role) {
      (_, :ignored) | (:ignored, :accent) => {}
      (:joining | :sign, :joining) | (_, :accent) => spans[spans.size - 1].end = end
      (_, :joining | :sign | :alone) => spans.push(Span { start, end })
    }

    if piece.role is not :accent { previous = piece.role }
    start = end
    at += piece.char_count
  }

  spans.map(bytes => Word { bytes, key: key_of(text[bytes.start..bytes.end]) })
}

fn utf8_size(chars: [Char]) -> Size {
  claim result >= chars.size

  chars.sum(c => c.utf8_size())
}

// The character that a keyboard has for each mark that a typesetter might use.
table as_typed(c: Char) -> Char {
  '\u{2010}'..='\u{2013}' or '−' or '﹣' or '－' => '-'
  '’' or '‘' or 'ʼ' or '´' or '`' or '′' or '＇' => '\''
  '·' or '．' or '٫' => '.'
  '％'               => '%'
  else               => c
}

fn is_dash(c: Char) -> Bool { as_typed(c) == '-' }

// The piece that begins at `at`.
fn piece_at(chars: [Char], at: Size) -> Piece {
  claim result.char_count > 0

  if is_inner_punctuation(chars, at) { return Piece { role: :joining } }
  if not is_dash(chars[at]) { return Piece { role: role_of(chars[at]) } }
  match dash_at(chars, at) {
    :sign(number) => Piece { role: :sign, char_count: number - at }
    :word => Piece { role: :alone }
    :hyphen | :punctuation => Piece { role: :ignored }
  }
}

type Dash =
  | sign(Size)   // As in "-5". It has the position of the number itself.
  | hyphen       // As in "dose−response".
  | word         // As in "HER2- tumors" or "3 − 2".
  | punctuation  // As in "3 - 2" or "rats--5".

// What a hyphen, an en dash or a minus sign stands for. The first rule that applies wins.
fn dash_at(chars: [Char], at: Size) -> Dash {
  if number_signed_at(chars, at) is some(number) { return :sign(number) }

  before = char_before(chars, at)
  follows_word = before == '/' or (role_of(before) is not :ignored and not is_dash(before))
  if follows_word and not is_doubled(chars, at) {
    next = position_after(chars, at)
    return if char_at(chars, next) == '[' or starts_word(chars, next) { :hyphen } else { :word }
  }

  // A minus sign is a symbol, but it's also printed as the hyphen of "(IL)−6".
  if chars[at] != '−' { return :punctuation }
  if char_at(chars, at + 1).is_digit() { :hyphen } else { :word }
}

fn is_doubled(chars: [Char], at: Size) -> Bool {
  char_before(chars, at) == chars[at] or char_at(chars, at + 1) == chars[at]
}

fn starts_word(chars: [Char], at: Size) -> Bool {
  at < chars.size
    and (role_of(chars[at]) is not :ignored
      or is_inner_punctuation(chars, at)
      or number_signed_at(chars, at) is not none)
}

// If a number's sign is at `at`, returns where the number itself begins. A currency symbol may come
// between them, as in "-$5" or "-R$ 5".
fn number_signed_at(chars: [Char], at: Size) -> Size? {
  if not is_dash(chars[at]) or is_doubled(chars, at) { return none }

  // There's no sign in "3-4", "10%-20%" or "(IL)-6".
  before = char_before(chars, at)
  if role_of(before) is :joining or as_typed(before) is '%' | '‰' | '°' | ')' { return none }

  var start = position_after(chars, at)
  symbol = skip(chars, start, c => c is 'A'..='Z' | 'a'..='z')
  if unicode.category(char_at(chars, symbol)) is :currency_symbol {
    start = skip(chars, symbol + 1, c => c == ' ' or role_of(c) is :accent)
  }

  first = char_at(chars, start)
  is_number = unicode.category(first) is :decimal_number | :other_number
    or (first == '.' and is_inner_punctuation(chars, start))
  if is_number { start } else { none }
}

// The role that a character has, unless its neighbors give it another.
fn role_of(c: Char) -> Role {
  if unicode.is_default_ignorable(c) { return :accent }
  if as_typed(c) == '\'' { return :ignored }  // Unicode counts one of them as a letter.
  match unicode.category(c) {
    :nonspacing_mark | :spacing_mark | :enclosing_mark => :accent
    :math_symbol | :currency_symbol | :other_symbol => :alone
    :decimal_number | :letter_number | :other_number => :joining
    _ if as_typed(c) is '%' | '‰' => :alone
    _ if not unicode.is_letter(c) => :ignored
    else => if is_written_without_spaces(c) { :alone } else { :joining }
  }
}

pub fn is_spaced_letter(c: Char) -> Bool { unicode.is_letter(c) and role_of(c) is :joining }

fn is_written_without_spaces(c: Char) -> Bool {
  unicode.script(c) is :han | :hiragana | :katakana | :thai | :lao | :khmer | :myanmar
}

// These two pass over accents and invisible characters. The ends of the text act like spaces.
fn char_before(chars: [Char], at: Size) -> Char {
  chars[..at].last_where(c => role_of(c) is not :accent) else ' '
}

fn position_after(chars: [Char], at: Size) -> Size {
  skip(chars, at + 1, c => role_of(c) is :accent)
}

fn skip(chars: [Char], from: Size, is_skipped: fn(Char) -> Bool) -> Size {
  var at = from
  while at < chars.size and is_skipped(chars[at]) { at += 1 }
  at
}

fn char_at(chars: [Char], at: Size) -> Char { chars.get(at) else ' ' }

// Punctuation that changes what a word means, so that "can" isn't found in "can't", nor 5 in 2.5
// or .5.
fn is_inner_punctuation(chars: [Char], at: Size) -> Bool {
  mark = as_typed(chars[at])
  if mark is not '\'' | ',' | '.' { return false }

  before = char_before(chars, at)
  if mark == '\'' {
    return role_of(before) is :joining and is_spaced_letter(char_at(chars, at + 1))
  }

  if not unicode.is_digit(char_at(chars, position_after(chars, at))) { return false }
  unicode.is_digit(before)
    or (chars[at] == '.' and not unicode.is_letter(before) and not ends_ellipsis(chars, at))
}

// Whether this period touches another, or is the third of ". . .". The fourth of "... .5" isn't.
fn ends_ellipsis(chars: [Char], at: Size) -> Bool {
  start = chars[..at].find_last_where(c => c is not '.' | ' ') else 0
  char_before(chars, at) == '.' or chars[start..at].count(c => c == '.') % 3 == 2
}

// Whether `middle` is one letter, which begins a longer word when the three are written together.
// A sign before it makes no difference, as in `-[U]S$5`.
pub fn is_first_letter(before: Str, middle: Str, after: Str) -> Bool {
  [letter] = without_accents(middle) else return false
  earlier = without_accents(before)
  chars = earlier + [letter] + without_accents(after)
  at = earlier.size
  unicode.is_letter(letter)
    and joins(chars, at)
    and joins(chars, at + 1)
    and not joins(chars, at - 1)
}

fn without_accents(text: Str) -> List<Char> { text.chars.filter(c => role_of(c) is not :accent) }

fn joins(chars: [Char], at: Int) -> Bool {
  0 <= at < chars.size and piece_at(chars, at).role is :joining
}

fn key_of(word: Str) -> Text {
  var plain = ""
  for c in word.chars {
    if c != ' ' and not unicode.is_default_ignorable(c) { plain.push_char(as_typed(c)) }
  }

  unicode.name_key(plain)
}

// The spaces and punctuation between the word at `at` and the one before it.
pub fn gap_before(text: Str, words: [Word], at: Size) -> Str {
  text[words[at - 1].bytes.end..words[at].bytes.start]
}

pub fn has_ellipsis(gap: Str) -> Bool { gap.contains("…") or gap.replace(" ", "").contains("...") }

spec fn word_count(found: [List<Text>]) -> Int { found.sum(run => run.size) }

// Whether one of the runs begins after exactly this many words.
spec fn has_run_at(found: [List<Text>], at: Int) -> Bool {
  if found.size == 0 { return false }
  earlier = found[..found.size - 1]
  word_count(earlier) == at or has_run_at(earlier, at)
}

// The keys of a quotation's words, in the runs that its ellipses separate. No run is empty.
pub fn runs(quotation: Str) -> List<List<Text>> {
  spec all = split(quotation)
  claim result.flat_map(run => run) == all.map(word => word.key)

  // A run begins at each ellipsis, and nowhere else.
  claim every at in 1..all.size {
    has_run_at(result, at) == has_ellipsis(gap_before(quotation, all, at))
  }

  words = split(quotation)
  var found = List<List<Text>>()
  for at, word in words {
    invariant found.flat_map(run => run) == words[..at].map(each => each.key)
    invariant word_count(found) == at and every run in found { run.size > 0 }
    invariant every other in 1..words.size {
      if other < at {
        has_run_at(found, other) == has_ellipsis(gap_before(quotation, words, other))
      } else {
        not has_run_at(found, other)
      }
    }

    if at == 0 or has_ellipsis(gap_before(quotation, words, at)) { found.push([]) }
    found[found.size - 1].push(word.key)
  }

  found
}
