// Finds the sentences of a passage. Where it's in doubt it doesn't end one, since a sentence that's
// cut short could hide a dropped qualifier, and one that's too long only costs a needless flag.
import unicode
import ./span { Span }
import ./words { Word }

const abbreviations: List<Text> = [
  "al", "approx", "assoc", "ca", "capt", "cf", "ch", "co", "col", "corp", "dept", "dr", "ed", "eds",
  "eq", "esp", "etc", "excl", "fig", "figs", "gen", "gov", "inc", "incl", "inst", "jr", "lt", "ltd",
  "mr", "mrs", "ms", "mt", "natl", "no", "ph", "pp", "prof", "ref", "rep", "rev", "sec", "sen",
  "sgt", "sr", "st", "suppl", "univ", "viz", "vol", "vs",
]

spec fn agrees_at(found: [Span], at: Int, is_start: Bool) -> Bool {
  0 < at < found.size
    and if is_start {
      found[at - 1].end == at and found[at].start == at
    } else {
      found[at - 1] == found[at]
    }
}

// For each word, the span of words that its sentence has.
pub fn around_each(text: Str, all: [Word]) -> List<Span> {
  claim result.size == all.size
  claim every at, sentence in result { sentence.has(at) and sentence.end <= all.size }

  // Two neighbors are in different sentences exactly where a new one is taken to start.
  claim every at in 1..all.size {
    if starts_sentence(text, all, at) returns is_start { agrees_at(result, at, is_start) }
  }

  var found = List<Span>()
  for end in 1..all.size + 1 {
    invariant every at in 1..min(end, all.size) {
      if starts_sentence(text, all, at) returns is_start {
        if at < found.size {
          agrees_at(found, at, is_start)
        } else {
          is_start == (at == found.size)
        }
      }
    }

    invariant found.size < end
    invariant found.size == 0 or found[found.size - 1].end == found.size

    if end == all.size or starts_sentence(text, all, end) {
      found.grow_to(end, Span { start: found.size, end })
    }
  }

  found
}

fn starts_sentence(text: Str, all: [Word], at: Size) -> Bool {
  gap = words.gap_before(text, all, at)
  if gap.char_list().any(c => c is '。' | '！' | '？' | '।') { return true }
  if words.has_ellipsis(gap) or gap.has(',') or gap.has(';') or not gap.has(' ') { return false }

  initial = text[all[at].bytes.start..all[at].bytes.end].char_list()[0]
  if not unicode.is_letter(initial) or unicode.is_lower(initial) { return false }
  if gap.starts_with(".") and is_abbreviation(all[at - 1].key) { return false }
  gap.has('.') or gap.has('!') or gap.has('?') or gap.contains("؟")
}

// A single letter is taken for an initial, or for the end of "e.g." or "U.S.".
fn is_abbreviation(key: Str) -> Bool {
  if key.char_list() is [only] { unicode.is_letter(only) } else { abbreviations.has(key) }
}
