// Pairs a passage's brackets and quotation marks, to find the words that are between them.
import ./marks { Mark, Pair }
import ./span { Span }

pub data Enclosure { words: Span, is_bracket: Bool }

// A mark that has no partner encloses nothing, but it may still count as a closing mark.
pub data Pairing { enclosures: List<Enclosure> = [], closing_marks: List<Mark> = [] }

pub fn pair_up(all: [Mark]) -> Pairing {
  var found = Pairing {}, unclosed = Map<Char, List<Mark>>()
  for mark in all {
    if mark.reading is not :opening and close(edit unclosed, mark) is some(enclosure) {
      found.enclosures.push(enclosure)
      found.closing_marks.push(mark)
      continue
    }

    if mark.reading is :closing | :both_ways { found.closing_marks.push(mark) }
    if mark.reading is not :closing { unclosed.get_or_insert(mark.symbol, []).push(mark) }
  }

  for _, left_open in unclosed {
    found.closing_marks.append(left_open.filter(mark => mark.reading is :likely_closing))
  }

  found
}

// Closes the partner of `mark` that opened last, if one is open.
fn close(edit unclosed: Map<Char, List<Mark>>, mark: Mark) -> Enclosure? {
  partners = Pair.all.filter_map(pair => {
    if pair.close == mark.symbol { (pair, try unclosed.get(pair.open)?.last()?.word) } else { none }
  })

  (pair, start) = try partners.max_by(((_, start)) => start)
  _ = unclosed.get_or_insert(pair.open, []).pop()
  Enclosure { words: Span { start, end: mark.word }, is_bracket: pair.is_bracket }
}
