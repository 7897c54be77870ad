// Finds a passage's brackets and quotation marks, and judges whether each may open or close.
import unicode
import ./gap { Gap }
import ./words

// What a pair's opening mark does in most texts. One that doesn't usually open is more often a
// closing mark, or stands for feet or inches.
pub type Habit = opens | either | closes

pub table Pair  | open: Char | close: Char | is_bracket: Bool | habit: Habit {
  round         | '('        | ')'         | true             | :opens
  square        | '['        | ']'         | true             | :opens
  wide_round    | '（'       | '）'        | true             | :opens
  double        | '"'        | '"'         | false            | :either
  single        | '\''       | '\''        | false            | :either
  curly_double  | '“'        | '”'         | false            | :opens
  curly_single  | '‘'        | '’'         | false            | :opens
  low_double    | '„'        | '“'         | false            | :opens
  low_single    | '‚'        | '‘'         | false            | :opens
  polish        | '„'        | '”'         | false            | :opens
  swedish       | '”'        | '”'         | false            | :closes
  angle         | '«'        | '»'         | false            | :opens
  inward_angle  | '»'        | '«'         | false            | :closes
  corner        | '「'       | '」'        | false            | :opens
  double_corner | '『'       | '』'        | false            | :opens
  double_angle  | '《'       | '》'        | false            | :opens
  lenticular    | '【'       | '】'        | false            | :opens
}

// Returns none if the character opens no pair.
fn habit_of(c: Char) -> Habit? { Pair.all.first_where(pair => pair.open == c)?.habit }

fn can_close(c: Char) -> Bool { Pair.all.any(pair => pair.close == c) }

// What a mark does. Unless it's `opening`, it closes its partner if that's open. Each comment says
// what it does otherwise.
pub type Reading =
  | opening
  | unclear         // It opens.
  | likely_closing  // It opens, but counts as a closing mark if it never gets a partner.
  | both_ways       // It counts as a closing mark, and opens too in case it gets a partner.
  | closing         // It counts as a closing mark.

// A mark is in the gap before the word at `word`, and ends `end` bytes into that gap.
pub data Mark { symbol: Char, reading: Reading, word: Size, end: Size }

// How a mark stands between the words on its two sides.
type Spacing =
  | after_word
  | before_letter  // Only the next word touches it, and that's in a script that has spaces.
  | before_other   // Only a number, a symbol, another script or an ellipsis does.
  | before_space   // No word touches it, and a space comes next.
  | unclear

fn reading_of(symbol: Char, spacing: Spacing) -> Reading {
  habit = habit_of(symbol) else return :closing
  if can_close(symbol) { two_way_reading(habit, spacing) } else { :opening }
}

// How to read a mark that can both open and close. One that usually closes can do so after a space,
// as in "« Oui »[1]".
table two_way_reading(habit: Habit, spacing: Spacing) -> Reading {
  :opens  | :after_word    => :both_ways
  _       | :after_word    => :closing
  _       | :before_letter => :opening
  :closes | _              => :likely_closing
  _       | :before_other  => :opening
  :either | :before_space  => :likely_closing
  _       | _              => :unclear
}

// One side of a mark: the character beside it, and the nearest one of a word, unless a space comes
// first.
data Side { neighbor: Char, word: Char? }

fn spacing_of(before: Side, after: Side, is_before_ellipsis: Bool) -> Spacing {
  match (before.word is not none, after.word is not none or is_before_ellipsis) {
    (true, false) => :after_word
    (false, false) => if after.neighbor == ' ' { :before_space } else { :unclear }
    (false, true) => {
      if words.is_spaced_letter(after.word else ' ') { :before_letter } else { :before_other }
    }
    (true, true) => {
      // The marks of "5'-end" and "10'000" belong to what's before them.
      is_attached = unicode.is_digit(before.neighbor) or words.is_spaced_letter(before.neighbor)
      if is_attached and not unicode.is_letter(after.neighbor) { :after_word } else { :unclear }
    }
  }
}

// The marks are in the order of the passage.
pub fn find(gaps: [Gap]) -> List<Mark> {
  var found = List<Mark>()
  for word, gap in gaps {
    if gap.is_plain() { continue }
    (first_space, last_space) = (gap.text.find_or_end(' '), gap.text.find_last(' ') else 0)
    for (start, symbol) in unicode.char_indices(gap.text) {
      if symbol == ' ' or not (can_close(symbol) or habit_of(symbol) is not none) { continue }
      end = start + symbol.utf8_size()
      before = Side {
        neighbor: gap.char_before(start),
        word: if start < first_space { gap.before } else { none },
      }

      after = Side {
        neighbor: gap.char_from(end),
        word: if start >= last_space { gap.after } else { none },
      }

      rest = gap.text[end..]
      spacing = spacing_of(before, after, rest.starts_with("…") or rest.starts_with("..."))
      found.push(Mark { symbol, reading: reading_of(symbol, spacing), word, end })
    }
  }

  found
}
