// Reads the square brackets with which a writer adapts a quotation.
import ./span { Span }
import ./words

// The quotation as it's compared with its passage. A change of case loses its brackets. An
// insertion becomes an ellipsis, since both stand for any number of the passage's words. That's
// `…`, because a period would change how the `.5` of `[about].5` is read.
pub fn resolve(quotation: Str) -> Text {
  all = pairs(quotation)
  var text = "", done: Size = 0
  for at, pair in all {
    before = quotation[done..pair.start]
    inside = quotation[pair.start + 1..pair.end - 1]
    after = quotation[pair.end..(all.get(at + 1)?.start else quotation.size)]
    text.add(before)
    text.add(if words.is_first_letter(before, inside, after) { inside } else { "…" })
    done = pair.end
  }

  text + quotation[done..]
}

// The bytes from each `[` to the next `]`. They don't nest, and a bracket with no partner has none.
fn pairs(text: [u8]) -> List<Span> {
  var found = List<Span>(), open: Size? = none
  for at, byte in text {
    if byte == '[' and open is none { open = at }
    if byte == ']' and open.take() is some(start) { found.push(Span { start, end: at + 1 }) }
  }

  found
}
