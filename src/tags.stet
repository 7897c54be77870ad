// The qualifiers that are tagged in a passage, and what it takes for a quotation to drop one. All
// positions count the passage's words.
import ./span { Span }

// A qualifier, and the statement that it governs, which includes it.
pub data Qualifier { words: Span, statement: Span }
  where statement.start <= words.start < words.end <= statement.end

pub spec fn keeps(kept: [Span], word: Int) -> Bool {
  any span in kept { span.start <= word < span.end }
}

// Whether a quotation that keeps just these spans has some of the statement, and lacks some of the
// qualifier.
pub spec fn drops(kept: [Span], qualifier: Qualifier) -> Bool {
  (any word in qualifier.statement.start..qualifier.statement.end { keeps(kept, word) })
    and any word in qualifier.words.start..qualifier.words.end { not keeps(kept, word) }
}

pub fn Qualifier.is_dropped_by(self, kept: [Span]) -> Bool {
  claim result == drops(kept, self)

  prove every span in kept {
    if span.overlaps(@statement) { keeps(kept, max(span.start, @statement.start)) }
  }

  if not kept.any(span => span.overlaps(@statement)) { return false }
  for at in @words.start..@words.end {
    if not kept.any(span => span.has(at)) { return true }
  }

  false
}

// The two tables have an item for each boundary between words, including the passage's two ends.
pub type Tags {
  pub readonly word_count: Size,
  pub readonly qualifiers: List<Qualifier>,
  // How far a quotation that breaks off at this boundary may skip.
  latest_resume: List<Size>,
  // How early a quotation that resumes at this boundary may have broken off.
  earliest_break: List<Size>,
}
  claim @latest_resume.size == @word_count + 1 and @earliest_break.size == @word_count + 1
  claim every qualifier in @qualifiers { qualifier.statement.end <= @word_count }
  claim every at in 0..@word_count + 1 {
    is_latest_resume(@qualifiers, @word_count, at, @latest_resume[at])
  }
  claim every at in 0..@word_count + 1 { is_earliest_break(@qualifiers, at, @earliest_break[at]) }

// Whether the gap from `from` to `to` has a word of the qualifier, and the word before the gap is
// in its statement.
pub spec fn breaks_off_before(qualifier: Qualifier, from: Int, to: Int) -> Bool {
  qualifier.statement.start < from < qualifier.words.end and max(qualifier.words.start, from) < to
}

// The same, for the word after the gap.
pub spec fn resumes_after(qualifier: Qualifier, from: Int, to: Int) -> Bool {
  qualifier.words.start < to < qualifier.statement.end and from < min(qualifier.words.end, to)
}

spec fn is_latest_resume(qualifiers: [Qualifier], word_count: Int, from: Int, to: Int) -> Bool {
  (every qualifier in qualifiers { not breaks_off_before(qualifier, from, to) })
    and (to == word_count
      or any qualifier in qualifiers { breaks_off_before(qualifier, from, to + 1) })
}

spec fn is_earliest_break(qualifiers: [Qualifier], to: Int, from: Int) -> Bool {
  (every qualifier in qualifiers { not resumes_after(qualifier, from, to) })
    and (from == 0 or any qualifier in qualifiers { resumes_after(qualifier, from - 1, to) })
}

pub fn Tags.new(word_count: Size, take qualifiers: List<Qualifier>) -> Tags {
  require qualifiers.all(qualifier => qualifier.statement.end <= word_count)
  claim result.word_count == word_count and result.qualifiers == old qualifiers

  var latest_resume = List.filled(word_count + 1, word_count)
  var earliest_break = List.filled(word_count + 1, Size(0))
  for done, qualifier in qualifiers {
    // Both tables are exact for the qualifiers so far, and each new one can only narrow a gap.
    invariant every at in 0..word_count + 1 {
      is_latest_resume(qualifiers[..done], word_count, at, latest_resume[at])
        and is_earliest_break(qualifiers[..done], at, earliest_break[at])
    }

    for at in qualifier.statement.start + 1..qualifier.words.end {
      latest_resume[at] = min(latest_resume[at], max(qualifier.words.start, at))
    }

    for at in qualifier.words.start + 1..qualifier.statement.end {
      earliest_break[at] = max(earliest_break[at], min(qualifier.words.end, at))
    }
  }

  Tags { word_count, qualifiers, latest_resume, earliest_break }
}

// A quotation drops no qualifier exactly when it may skip each of its gaps. That's because a
// statement is all in one piece: if it has both a kept word and a skipped one, it has a kept word
// right beside that gap.
pub fn Tags.may_skip(self, from: Size, to: Size) -> Bool {
  claim if to <= @word_count {
    result == every qualifier in @qualifiers {
      not breaks_off_before(qualifier, from, to) and not resumes_after(qualifier, from, to)
    }
  }

  @may_resume(from, to) and from >= @earliest_break[to]
}

// The half of `may_skip` that's about the statements which are open at `from`. Once it's false,
// it's false for any later `to`.
pub fn Tags.may_resume(self, from: Size, to: Size) -> Bool { to <= @latest_resume[from] }

pub fn Tags.dropped_by(self, kept: [Span]) -> List<Qualifier> {
  claim every qualifier in result { @qualifiers.has(qualifier) and drops(kept, qualifier) }
  claim every qualifier in @qualifiers {
    if drops(kept, qualifier) { result.has(qualifier) }
  }

  @qualifiers.filter(qualifier => qualifier.is_dropped_by(kept))
}
