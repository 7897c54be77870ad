// Shows that an entry has evidence exactly when its thesis holds.
part of support

// A thesis's height is a depth within which its entry has evidence.
proof fn height_is_evidence(
  found: Arguments,
  entries: [Entry],
  counts_flagged: Bool,
  at: Size,
  depth: Size,
) {
  require argues_for(found.theses, entries, counts_flagged)
  require at < entries.size and found.heights[at] is some(height) and height <= depth
  decreases depth
  claim has_evidence_within(entries, at, depth, counts_flagged)

  prove every other in 0..entries.size {
    if found.heights[other] is some(lower) and lower < depth {
      has_evidence_within(entries, other, depth - 1, counts_flagged)
    }
  } by {
    height_is_evidence(found, entries, counts_flagged, other, depth - 1)
  }
}

// No evidence is missed, however deep it lies and whatever loops there are beside it.
proof fn evidence_has_height(
  found: Arguments,
  entries: [Entry],
  counts_flagged: Bool,
  at: Size,
  depth: Size,
) {
  require argues_for(found.theses, entries, counts_flagged)
  require has_evidence_within(entries, at, depth, counts_flagged)
  decreases depth
  claim at < entries.size and found.heights[at] is not none

  prove every other in 0..entries.size {
    if depth > 0 and has_evidence_within(entries, other, depth - 1, counts_flagged) {
      found.heights[other] is not none
    }
  } by {
    evidence_has_height(found, entries, counts_flagged, other, depth - 1)
  }
}

proof fn holds_if_evidence(found: Arguments, entries: [Entry], counts_flagged: Bool) {
  require argues_for(found.theses, entries, counts_flagged)
  claim every at in 0..entries.size {
    (found.heights[at] is not none)
      == any depth: Size { has_evidence_within(entries, at, depth, counts_flagged) }
  } by {
    if found.heights[at] is some(height) {
      height_is_evidence(found, entries, counts_flagged, at, height)
    }

    prove every depth: Size {
      if has_evidence_within(entries, at, depth, counts_flagged) { found.heights[at] is not none }
    } by {
      evidence_has_height(found, entries, counts_flagged, at, depth)
    }
  }
}

proof fn no_alternative_holds(found: Arguments, entries: [Entry], at: Size) {
  require argues_for(found.theses, entries, true)
  require at < entries.size and not entries[at].is_malformed and found.heights[at] is none
  claim every alternative in entries[at].alternatives() {
    any member in alternative { not is_held(member, found) }
  }
}

proof fn flags_only_add(entries: [Entry], at: Size, depth: Size) {
  require has_evidence_within(entries, at, depth, false)
  decreases depth
  claim has_evidence_within(entries, at, depth, true)

  prove every other: Size {
    if depth > 0 and has_evidence_within(entries, other, depth - 1, false) {
      has_evidence_within(entries, other, depth - 1, true)
    }
  } by {
    flags_only_add(entries, other, depth - 1)
  }
}
