// Reads the square brackets with which a writer adapts a quotation.
import ./span { Span }
import ./words

// The quotation as it's compared with its passage. A change of case loses its brackets. An
// insertion becomes an ellipsis, since both stand for any number of the passage's words. It keeps
// its brackets, or the hyphen of `anti-[drug]` would be read as a word.
pub fn resolve(quotation: Str) -> Text {
  all = pairs(quotation)
  var text = "", done: Size = 0
  for at, pair in all {
    before = quotation[done..pair.start]
    inside = quotation[pair.start + 1..pair.end - 1]
    after = quotation[pair.end..(all.get(at + 1)?.start else quotation.size)]
    text.add(before)
    text.add(if words.is_first_letter(before, inside, after) { inside } else { "[…]" })
    done = pair.end
  }

  text + quotation[done..]
}

// Whether the span runs from a `[` to the next `]`.
spec fn is_pair(text: [u8], span: Span) -> Bool {
  span.start + 2 <= span.end <= text.size
    and text[span.start] == '['
    and text[span.end - 1] == ']'
    and every at in span.start..span.end - 1 { text[at] != ']' }
}

// The bytes from each `[` to the next `]`. They don't nest, and a bracket with no partner has none.
fn pairs(text: [u8]) -> List<Span> {
  claim every pair in result { is_pair(text, pair) }
  claim every at in 1..result.size { result[at - 1].end <= result[at].start }

  // Only a `[` with no `]` after it is left out.
  claim every close in 0..text.size {
    every at in 0..close {
      if text[at] == '[' and text[close] == ']' {
        any pair in result { pair.has(at) }
      }
    }
  }

  var found = List<Span>(), open: Size? = none
  for at, byte in text {
    invariant every pair in found { is_pair(text, pair) and pair.end <= (open else at) }
    invariant if open is some(start) {
      start < at and text[start] == '[' and every inner in start..at { text[inner] != ']' }
    }

    invariant every done in 0..(open else at) {
      if text[done] == '[' {
        any pair in found { pair.has(done) }
      }
    }

    if byte == '[' and open is none { open = at }
    if byte == ']' and open.take() is some(start) { found.push(Span { start, end: at + 1 }) }
  }

  found
}
