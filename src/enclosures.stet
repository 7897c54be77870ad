// Finds the words of a passage that are between brackets or quotation marks.
import ./span { Span }
import ./words { Word }

table Pair      | open: Char | close: Char | is_bracket: Bool {
  round         | '('        | ')'         | true
  square        | '['        | ']'         | true
  wide_round    | '（'       | '）'        | true
  double        | '"'        | '"'         | false
  single        | '\''       | '\''        | false
  curly_double  | '“'        | '”'         | false
  curly_single  | '‘'        | '’'         | false
  low_double    | '„'        | '“'         | false
  angle         | '«'        | '»'         | false
  corner        | '「'       | '」'        | false
  double_corner | '『'       | '』'        | false
}

pub data Enclosure { words: Span, is_bracket: Bool }

pub fn can_open(c: Char) -> Bool { Pair.all.any(pair => pair.open == c) }

pub fn can_close(c: Char) -> Bool { Pair.all.any(pair => pair.close == c) }

// A mark that has no partner encloses nothing.
pub fn find(text: Str, all: [Word]) -> List<Enclosure> {
  var found = List<Enclosure>(), unclosed = List.filled(Pair.all.size, List<Size>())
  for at in 0..all.size + 1 {
    start = if at > 0 { all[at - 1].bytes.end } else { 0 }
    end = if at < all.size { all[at].bytes.start } else { text.size }
    gap = text[start..end].char_list()
    last_space = gap.find_last_where(c => c == ' ') else 0
    for position, c in gap {
      // A mark such as `"` can open or close. It opens if it's only joined to the next word.
      faces_forward = can_open(c) and at < all.size and (at == 0 or position > last_space)
      closed = Pair.all.first_where(pair => pair.close == c and unclosed[Int(pair)].size > 0)
      if closed is some(pair) and not faces_forward {
        first = unclosed[Int(pair)].pop() else panic("it was just checked")
        found.push(Enclosure { words: Span { start: first, end: at }, is_bracket: pair.is_bracket })
      } else if Pair.all.first_where(pair => pair.open == c) is some(pair) {
        if pair.close != c or faces_forward { unclosed[Int(pair)].push(at) }
      }
    }
  }

  found
}
