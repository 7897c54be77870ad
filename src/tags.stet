// The qualifiers that are tagged in a passage, and what it takes for a quotation to drop one. All
// positions count the passage's words.
import ./span { Span }

// A qualifier, and the statement that it governs, which includes it.
pub data Qualifier { words: Span, statement: Span }
  where statement.start <= words.start < words.end <= statement.end

// Whether a quotation that keeps just these spans has some of the statement, and lacks some of the
// qualifier.
pub fn Qualifier.is_dropped_by(self, kept: [Span]) -> Bool {
  if not kept.any(span => span.overlaps(@statement)) { return false }
  for at in @words.start..@words.end {
    if not kept.any(span => span.has(at)) { return true }
  }

  false
}

// The two tables have an item for each boundary between words, including the passage's two ends.
pub type Tags {
  pub readonly word_count: Size,
  pub readonly qualifiers: List<Qualifier>,
  // How far a quotation that breaks off at this boundary may skip.
  latest_resume: List<Size>,
  // How early a quotation that resumes at this boundary may have broken off.
  earliest_break: List<Size>,
}

pub fn Tags.new(word_count: Size, take qualifiers: List<Qualifier>) -> Tags {
  require qualifiers.all(qualifier => qualifier.statement.end <= word_count)

  var latest_resume = List.filled(word_count + 1, word_count)
  var earliest_break = List.filled(word_count + 1, Size(0))
  for qualifier in qualifiers {
    for at in qualifier.statement.start + 1..qualifier.words.end {
      latest_resume[at] = min(latest_resume[at], max(qualifier.words.start, at))
    }

    for at in qualifier.words.start + 1..qualifier.statement.end {
      earliest_break[at] = max(earliest_break[at], min(qualifier.words.end, at))
    }
  }

  Tags { word_count, qualifiers, latest_resume, earliest_break }
}

// A quotation drops no qualifier exactly when it may skip each of its gaps. That's because a
// statement is all in one piece: if it has both a kept word and a skipped one, it has a kept word
// right beside that gap.
pub fn Tags.may_skip(self, from: Size, to: Size) -> Bool {
  @may_resume(from, to) and from >= @earliest_break[to]
}

// The half of `may_skip` that's about the statements which are open at `from`. Once it's false,
// it's false for any later `to`.
pub fn Tags.may_resume(self, from: Size, to: Size) -> Bool { to <= @latest_resume[from] }

pub fn Tags.dropped_by(self, kept: [Span]) -> List<Qualifier> {
  @qualifiers.filter(qualifier => qualifier.is_dropped_by(kept))
}
