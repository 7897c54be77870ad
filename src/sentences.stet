// Finds the sentences of a passage. Where it's in doubt it doesn't end one, since a sentence that's
// cut short could hide a dropped qualifier, and one that's too long only costs a needless flag.
import unicode
import ./enclosures { Enclosure }
import ./gap { Gap }
import ./marks
import ./span { Span }
import ./words { Word }

const abbreviations: List<Text> = [
  "adm", "al", "approx", "apr", "assoc", "aug", "ave", "blvd", "bros", "ca", "capt", "cf", "ch",
  "chap", "cmdr", "co", "col", "corp", "cv", "dec", "dept", "dr", "drs", "ed", "eds", "eq", "eqn",
  "eqs", "esp", "etc", "excl", "exp", "expt", "feb", "fig", "figs", "gen", "gov", "hon", "inc",
  "incl", "inst", "jan", "jr", "jul", "jun", "lt", "ltd", "maj", "mar", "messrs", "mr", "mrs", "ms",
  "mt", "natl", "no", "nos", "nov", "oct", "ph", "pp", "pres", "prof", "profs", "ref", "refs",
  "rep", "resp", "rev", "sec", "sect", "sen", "sep", "sept", "sgt", "sp", "spp", "sr", "ssp", "st",
  "subsp", "supp", "suppl", "supt", "tab", "univ", "var", "viz", "vol", "vs",
]

spec fn agrees_at(found: [Span], at: Int, is_start: Bool) -> Bool {
  0 < at < found.size
    and if is_start {
      found[at - 1].end == at and found[at].start == at
    } else {
      found[at - 1] == found[at]
    }
}

// For each word, the span of words that its sentence has.
pub fn around_each(text: Str, all: [Word]) -> List<Span> {
  claim result.size == all.size
  claim every at, sentence in result { sentence.has(at) and sentence.end <= all.size }

  // Two neighbors are in different sentences exactly where a new one is taken to start.
  claim if find_starts(text, all) returns starts {
    every at in 1..all.size { agrees_at(result, at, starts[at]) }
  }

  is_start = find_starts(text, all)
  var found = List<Span>()
  for end in 1..all.size + 1 {
    invariant every at in 1..min(end, all.size) {
      if at < found.size {
        agrees_at(found, at, is_start[at])
      } else {
        is_start[at] == (at == found.size)
      }
    }

    invariant found.size < end
    invariant found.size == 0 or found[found.size - 1].end == found.size

    if end == all.size or is_start[end] { found.grow_to(end, Span { start: found.size, end }) }
  }

  found
}

// For each word, whether a sentence starts with it.
fn find_starts(text: Str, all: [Word]) -> List<Bool> {
  claim result.size == all.size

  var gaps = gap.around(text, all)
  pairing = enclosures.pair_up(marks.find(gaps))
  for mark in pairing.closing_marks { gaps[mark.word].note_closing_mark(mark.end) }

  enclosed = pairing.enclosures.filter(each => not each.words.is_empty())
  var is_start = List.filled_by(all.size, at => at == 0 or ends_sentence(all[at - 1], gaps[at]))

  // Brackets can come after an abbreviation, as in "for 10 min. (Table 2), but".
  for each in enclosed {
    if each.is_bracket and each.words.start > 0 and gaps[each.words.end].plainly_goes_on() {
      is_start[each.words.start] = false
    }
  }

  // What opens in the middle of a sentence is a part of it, as "(J. Clin. Oncol. 2019)" is. What
  // opens with a sentence can have several, since a whole passage may be in quotation marks.
  var held_until = 0
  for each in enclosed.sorted_by(each => each.words.start) {
    if is_start[each.words.start] or is_quoted_speech(each, gaps) { continue }
    for at in max(each.words.start, held_until)..each.words.end { is_start[at] = false }

    held_until = max(held_until, each.words.end)
  }

  is_start
}

// Quotation marks that close with a stop can have several sentences, as after "She said:".
fn is_quoted_speech(enclosure: Enclosure, gaps: [Gap]) -> Bool {
  opening = gaps[enclosure.words.start]
  closing = gaps[enclosure.words.end]
  if enclosure.is_bracket or closing.plainly_goes_on() { return false }
  if closing.after is none or closing.has_stop() { return true }

  // A title can close with a `?` or a `!` too, but no colon introduces it.
  closing.ends_by_closing() and closing.asks_or_exclaims() and opening.has_colon()
}

// Whether the gap after a word ends a sentence, unless something encloses it.
fn ends_sentence(word: Word, gap: Gap) -> Bool {
  if not gap.has_stop() { return false }

  // The sentence may go on, as in `「安全だ。」とは言えない`. It wouldn't after a period.
  if gap.ends_by_closing() and not gap.text.has('.') { return false }
  if gap.has_sure_stop() { return true }
  if gap.plainly_goes_on() or words.has_ellipsis(gap.text) or not gap.text.has(' ') { return false }

  gap.after is some(initial)
    and unicode.is_letter(initial)
    and not (gap.text.starts_with(".") and is_abbreviation(word.key))
}

// A single letter is taken for an initial, or for the end of "e.g." or "U.S.".
fn is_abbreviation(key: Str) -> Bool {
  if key.char_list() is [only] { unicode.is_letter(only) } else { abbreviations.has(key) }
}
