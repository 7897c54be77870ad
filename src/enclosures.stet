// Finds the words of a passage that are between brackets or quotation marks.
import unicode
import ./gap { Gap }
import ./span { Span }
import ./words

table Pair      | open: Char | close: Char | is_bracket: Bool {
  round         | '('        | ')'         | true
  square        | '['        | ']'         | true
  wide_round    | '（'       | '）'        | true
  double        | '"'        | '"'         | false
  single        | '\''       | '\''        | false
  curly_double  | '“'        | '”'         | false
  curly_single  | '‘'        | '’'         | false
  low_double    | '„'        | '“'         | false
  low_single    | '‚'        | '‘'         | false
  polish        | '„'        | '”'         | false
  swedish       | '”'        | '”'         | false
  angle         | '«'        | '»'         | false
  inward_angle  | '»'        | '«'         | false
  corner        | '「'       | '」'        | false
  double_corner | '『'       | '』'        | false
  double_angle  | '《'       | '》'        | false
  lenticular    | '【'       | '】'        | false
}

pub data Enclosure { words: Span, is_bracket: Bool }

fn can_open(c: Char) -> Bool { Pair.all.any(pair => pair.open == c) }

fn can_close(c: Char) -> Bool { Pair.all.any(pair => pair.close == c) }

// Though these can open, one that has no partner is likelier to close, or to stand for inches.
fn usually_closes(c: Char) -> Bool { c is '"' | '\'' | '”' | '»' }

// Which way a mark faces, as far as the spacing around it can tell.
type Facing = forward | backward | unclear

// One side of a mark: the character beside it, and the nearest one of a word, unless a space comes
// first. The ends of the text act like spaces.
data Side { neighbor: Char, word: Char? }

fn facing(before: Side, mark: Char, after: Side, starts_ellipsis: Bool) -> Facing {
  match (before.word is not none, after.word is not none or starts_ellipsis) {
    (true, false) => :backward
    (false, false) => :unclear
    (false, true) => {
      // These two can close after a space, as in "« Oui »[1]".
      may_close = mark is '”' | '»' and not words.is_spaced_letter(after.word else ' ')
      if may_close { :unclear } else { :forward }
    }
    (true, true) => {
      // The marks of "5'-end" and "10'000" belong to what's before them.
      is_attached = unicode.is_digit(before.neighbor) or words.is_spaced_letter(before.neighbor)
      if is_attached and not unicode.is_letter(after.neighbor) { :backward } else { :unclear }
    }
  }
}

// A mark that's waiting for its partner. It ends `size` bytes into the gap before the word at `at`.
data Opening { at: Size, size: Size, closes_if_alone: Bool }

// A mark that has no partner encloses nothing. Each gap is told of its closing marks.
pub fn find(edit gaps: List<Gap>) -> List<Enclosure> {
  var found = List<Enclosure>(), unclosed = Map<Char, List<Opening>>()
  for at in 0..gaps.size {
    edit gap = gaps[at]
    (first_space, last_space) = (gap.text.find_or_end(' '), gap.text.find_last(' ') else 0)
    for (position, c) in unicode.char_indices(gap.text) {
      if c == ' ' or not (can_open(c) or can_close(c)) { continue }
      size = position + c.utf8_size()
      rest = gap.text[size..]
      before = Side {
        neighbor: gap.char_before(position),
        word: if position < first_space { gap.before } else { none },
      }

      after = Side {
        neighbor: gap.char_from(size),
        word: if position >= last_space { gap.after } else { none },
      }

      faces = facing(before, c, after, rest.starts_with("…") or rest.starts_with("..."))
      may_open = can_open(c) and not (faces is :backward and usually_closes(c))
      if not (may_open and faces is :forward) and close(edit unclosed, c, at) is some(enclosure) {
        found.push(enclosure)
        gap.note_closing_mark(size)
        continue
      }

      if can_close(c) and (faces is :backward or not may_open) { gap.note_closing_mark(size) }
      if may_open {
        closes_if_alone =
          faces is :unclear and (c is '”' | '»' or (usually_closes(c) and after.neighbor == ' '))
        unclosed.get_or_insert(c, []).push(Opening { at, size, closes_if_alone })
      }
    }
  }

  for _, openings in unclosed {
    for each in openings.filter(each => each.closes_if_alone) {
      gaps[each.at].note_closing_mark(each.size)
    }
  }

  found
}

// Closes the partner of `mark` that opened last, if one is open, before the word at `end`.
fn close(edit unclosed: Map<Char, List<Opening>>, mark: Char, end: Size) -> Enclosure? {
  partners = Pair.all.filter_map(pair => {
    if pair.close == mark { (pair, try unclosed.get(pair.open)?.last()?.at) } else { none }
  })

  (pair, start) = try partners.max_by(((_, start)) => start)
  _ = unclosed.get_or_insert(pair.open, []).pop()
  Enclosure { words: Span { start, end }, is_bracket: pair.is_bracket }
}
