// Finds the sentences of a passage. Where it's in doubt it doesn't end one, since a sentence that's
// cut short could hide a dropped qualifier, and one that's too long only costs a needless flag.
import unicode
import ./enclosures { Enclosure }
import ./span { Span }
import ./words { Word }

const abbreviations: List<Text> = [
  "adm", "al", "approx", "apr", "assoc", "aug", "ave", "blvd", "bros", "ca", "capt", "cf", "ch",
  "chap", "cmdr", "co", "col", "corp", "cv", "dec", "dept", "dr", "drs", "ed", "eds", "eq", "eqn",
  "eqs", "esp", "etc", "excl", "exp", "expt", "feb", "fig", "figs", "gen", "gov", "hon", "inc",
  "incl", "inst", "jan", "jr", "jul", "jun", "lt", "ltd", "maj", "mar", "messrs", "mr", "mrs", "ms",
  "mt", "natl", "no", "nos", "nov", "oct", "ph", "pp", "pres", "prof", "profs", "ref", "refs",
  "rep", "resp", "rev", "sec", "sect", "sen", "sep", "sept", "sgt", "sp", "spp", "sr", "ssp", "st",
  "subsp", "supp", "suppl", "supt", "tab", "univ", "var", "viz", "vol", "vs",
]

spec fn agrees_at(found: [Span], at: Int, is_start: Bool) -> Bool {
  0 < at < found.size
    and if is_start {
      found[at - 1].end == at and found[at].start == at
    } else {
      found[at - 1] == found[at]
    }
}

// For each word, the span of words that its sentence has.
pub fn around_each(text: Str, all: [Word]) -> List<Span> {
  claim result.size == all.size
  claim every at, sentence in result { sentence.has(at) and sentence.end <= all.size }

  // Two neighbors are in different sentences exactly where a new one is taken to start.
  claim if find_starts(text, all) returns starts {
    every at in 1..all.size { agrees_at(result, at, starts[at]) }
  }

  is_start = find_starts(text, all)
  var found = List<Span>()
  for end in 1..all.size + 1 {
    invariant every at in 1..min(end, all.size) {
      if at < found.size {
        agrees_at(found, at, is_start[at])
      } else {
        is_start[at] == (at == found.size)
      }
    }

    invariant found.size < end
    invariant found.size == 0 or found[found.size - 1].end == found.size

    if end == all.size or is_start[end] { found.grow_to(end, Span { start: found.size, end }) }
  }

  found
}

// The spaces and punctuation between two words. The first `closed_size` bytes end with a closing
// bracket or quotation mark, and the rest have none.
data Gap { text: Str, closed_size: Size }

// For each word, whether a sentence starts with it.
fn find_starts(text: Str, all: [Word]) -> List<Bool> {
  claim result.size == all.size

  marks = enclosures.find(text, all)
  gaps = List.filled_by(all.size, at => Gap {
    text: if at == 0 { "" } else { words.gap_before(text, all, at) },
    closed_size: if at == 0 { 0 } else { marks.closed_sizes[at] },
  })

  var is_start = List.filled_by(all.size, at => at == 0 or follows_stop(text, all, gaps[at], at))
  enclosed = marks.enclosures.filter(each => not each.words.is_empty())

  // Brackets can come after an abbreviation, as in "for 10 min. (Table 2), but".
  for each in enclosed {
    if each.is_bracket and each.words.start > 0 and plainly_goes_on(text, all, each.words.end) {
      is_start[each.words.start] = false
    }
  }

  // What opens in the middle of a sentence is a part of it, as "(J. Clin. Oncol. 2019)" is. What
  // opens with a sentence can have several, since a whole passage may be in quotation marks.
  var held_until = 0
  for each in enclosed.sorted_by(each => each.words.start) {
    if is_start[each.words.start] or is_quoted_speech(text, all, gaps, each) { continue }
    for at in max(each.words.start, held_until)..each.words.end { is_start[at] = false }

    held_until = max(held_until, each.words.end)
  }

  is_start
}

// Whether a comma, a semicolon or lower case shows that no sentence starts at this word.
fn plainly_goes_on(text: Str, all: [Word], at: Size) -> Bool {
  at < all.size
    and (has_pause(words.gap_before(text, all, at)) or unicode.is_lower(initial_of(text, all[at])))
}

// Quotation marks that close with a stop can have several sentences, as after "She said:".
fn is_quoted_speech(text: Str, all: [Word], gaps: [Gap], enclosure: Enclosure) -> Bool {
  next = enclosure.words.end
  if enclosure.is_bracket or plainly_goes_on(text, all, next) { return false }
  if next == all.size or gaps[next].has_stop() { return true }

  // A title can close with a `?` or a `!` too, but no colon introduces it.
  gaps[next].ends_by_closing()
    and gaps[next].text.chars.any(asks_or_exclaims)
    and gaps[enclosure.words.start].text.chars.any(c => c is ':' | '：')
}

fn follows_stop(text: Str, all: [Word], gap: Gap, at: Size) -> Bool {
  if not gap.has_stop() { return false }

  // The sentence may go on, as in `「安全だ。」とは言えない`. It wouldn't after a period.
  if gap.ends_by_closing() and not gap.text.has('.') { return false }
  if gap.has_sure_stop() { return true }
  if words.has_ellipsis(gap.text) or has_pause(gap.text) or not gap.text.has(' ') { return false }

  initial = initial_of(text, all[at])
  if not unicode.is_letter(initial) or unicode.is_lower(initial) { return false }
  not (gap.text.starts_with(".") and is_abbreviation(all[at - 1].key))
}

// These stops have no other use, and need no space or capital after them.
fn Gap.has_sure_stop(self) -> Bool { @stops().any(c => c is '。' | '！' | '？' | '।') }

fn Gap.has_stop(self) -> Bool { @stops().size > 0 }

// The stops that could end a sentence.
fn Gap.stops(self) -> List<Char> {
  // What comes after the last space belongs to the next word, as the dot of ".NET" does.
  next_word = @text.find_last(' ') else @text.size
  unicode.char_indices(@text).filter_map(((at, c)) => {
    is_stop = match c {
      '.' | '!' | '?' if at > next_word => false
      // The sentence may go on, as in `"It's safe!" Lee claimed`.
      _ if asks_or_exclaims(c) => at >= @closed_size
      // The period of "in 5 min.?" is an abbreviation's.
      '.' => not asks_or_exclaims(@text[at + 1..].chars.first() else ' ')
      else => c is '。' | '।'
    }

    if is_stop { c } else { none }
  })
}

fn asks_or_exclaims(c: Char) -> Bool { c is '?' | '!' | '？' | '！' | '؟' }

fn Gap.ends_by_closing(self) -> Bool { @closed_size > 0 and @text[@closed_size..].is_blank() }

fn has_pause(gap: Str) -> Bool { gap.has(',') or gap.has(';') }

fn initial_of(text: Str, word: Word) -> Char {
  text[word.bytes.start..word.bytes.end].char_list()[0]
}

// A single letter is taken for an initial, or for the end of "e.g." or "U.S.".
fn is_abbreviation(key: Str) -> Bool {
  if key.char_list() is [only] { unicode.is_letter(only) } else { abbreviations.has(key) }
}
