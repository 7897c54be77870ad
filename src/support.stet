// Decides whether an entry has evidence, and finds its argument, or why it has none.
import ./arguments { Arguments, Step, Thesis }
import ./entry { Entry, Reference }
import ./loops { Loops }
import ./routes { Node }

// Entries are given by their positions. Each list starts at the entry that was judged.
pub type Verdict =
  | stands(List<Step>, is_warned: Bool)
  | circular(List<Size>)  // This ends at an entry that it has already passed.
  | unsupported
  | malformed

pub type Support {
  pub readonly entries: List<Entry>,
  evidence: Arguments,
  around_flags: Arguments,  // These have no flagged quotation.
  loops: Loops,
}
  claim argues_for(@evidence.theses, @entries, true)
  claim argues_for(@around_flags.theses, @entries, false)
  claim @loops.routes.nodes.size == @entries.size
  claim every at in 0..@entries.size { mirrors(@loops.routes.nodes[at], @entries[at]) }

spec fn can_count(entry: Entry, counts_flagged: Bool) -> Bool {
  not entry.is_malformed and (counts_flagged or entry.finding is not (:flagged(_) | :ambiguous(_)))
}

// Whether the entry has evidence by chains of at most `depth` references. As that shrinks at each
// step, nothing gets evidence by way of itself.
spec fn has_evidence_within(entries: [Entry], at: Int, depth: Int, counts_flagged: Bool) -> Bool {
  decreases depth

  entry = entries.get(at) else return false
  if depth < 0 or not can_count(entry, counts_flagged) { return false }
  entry.is_firsthand
    or (depth > 0 and any alternative in entry.alternatives() {
      every member in alternative {
        member.target is some(target)
          and has_evidence_within(entries, target, depth - 1, counts_flagged)
      }
    })
}

pub spec fn has_evidence(entries: [Entry], at: Int) -> Bool {
  any depth: Size { has_evidence_within(entries, at, depth, true) }
}

pub spec fn has_unflagged_evidence(entries: [Entry], at: Int) -> Bool {
  any depth: Size { has_evidence_within(entries, at, depth, false) }
}

spec fn names_exactly(alternative: [Reference], premises: [Size]) -> Bool {
  alternative.size == premises.size
    and every at in 0..premises.size { alternative[at].target == premises[at] }
}

spec fn is_alternative(entry: Entry, premises: [Size]) -> Bool {
  any alternative in entry.alternatives() { names_exactly(alternative, premises) }
}

spec fn is_firsthand(entries: [Entry], at: Int, counts_flagged: Bool) -> Bool {
  entries.get(at) is some(entry) and entry.is_firsthand and can_count(entry, counts_flagged)
}

// Whether the steps lead `start` to firsthand sources. Each uses a whole alternative of its entry,
// and each premise is firsthand or has a lower step of its own, so none leads back to itself.
pub spec fn is_argument(entries: [Entry], start: Int, steps: [Step], counts_flagged: Bool) -> Bool {
  (if steps.size == 0 {
    is_firsthand(entries, start, counts_flagged)
  } else {
    steps[0].thesis == start
  })
    and every step in steps {
      step.thesis < entries.size
        and can_count(entries[step.thesis], counts_flagged)
        and is_alternative(entries[step.thesis], step.premises)
        and every premise in step.premises {
          is_firsthand(entries, premise, counts_flagged)
            or any lower in steps { lower.thesis == premise and lower.height < step.height }
        }
    }
}

spec fn states(thesis: Thesis, entry: Entry, counts_flagged: Bool) -> Bool {
  if not can_count(entry, counts_flagged) {
    return not thesis.is_given and thesis.alternatives.size == 0
  }

  thesis.is_given == entry.is_firsthand
    and (every premises in thesis.alternatives { is_alternative(entry, premises) })
    and every alternative in entry.alternatives() {
      (any member in alternative { member.target is none })
        or any premises in thesis.alternatives { names_exactly(alternative, premises) }
    }
}

spec fn argues_for(theses: [Thesis], entries: [Entry], counts_flagged: Bool) -> Bool {
  theses.size == entries.size
    and every at in 0..entries.size { states(theses[at], entries[at], counts_flagged) }
}

spec fn refers_to(entry: Entry, target: Size) -> Bool {
  any reference in entry.references { reference.target == target }
}

spec fn mirrors(node: Node, entry: Entry) -> Bool {
  if entry.is_malformed { return node.links.size == 0 }
  (every link in node.links { refers_to(entry, link) }) and every reference in entry.references {
    if reference.target is some(target) { node.links.has(target) }
  }
}

// Whether `chain` leads from `start` through well-formed entries that each have a resolved
// reference to the next.
spec fn is_chain(entries: [Entry], start: Int, chain: [Size]) -> Bool {
  chain.size > 0
    and chain[0] == start
    and (every at in chain { at < entries.size and not entries[at].is_malformed })
    and every step in 1..chain.size { refers_to(entries[chain[step - 1]], chain[step]) }
}

// Whether `chain` ends at an entry that it has already passed.
pub spec fn is_circular_chain(entries: [Entry], start: Int, chain: [Size]) -> Bool {
  is_chain(entries, start, chain)
    and any at in 0..chain.size - 1 { chain[at] == chain[chain.size - 1] }
}

pub fn Support.new(take entries: List<Entry>) -> Support {
  claim identical(result.entries, old entries)

  evidence = Arguments(entries.map(each => thesis_of(each, true)))
  around_flags = Arguments(entries.map(each => thesis_of(each, false)))
  loops = Loops(entries.map(each => node_of(each)))
  Support { entries, evidence, around_flags, loops }
}

// A malformed entry has no argument, whatever it says. A bad reference spoils its own alternative.
fn thesis_of(entry: Entry, counts_flagged: Bool) -> Thesis {
  claim states(result, entry, counts_flagged)

  if entry.is_malformed or (entry.is_flagged() and not counts_flagged) {
    return Thesis { is_given: false, alternatives: [] }
  }

  Thesis {
    is_given: entry.is_firsthand,
    alternatives: entry.alternatives().filter_map(alternative => targets_of(alternative)),
  }
}

fn targets_of(alternative: [Reference]) -> List<Size>? {
  var targets = List<Size>()
  for member in alternative { targets.push(try member.target) }

  targets
}

// A malformed entry is a dead end, whatever it says.
fn node_of(entry: Entry) -> Node {
  claim mirrors(result, entry)

  if entry.is_malformed { return Node { is_goal: false, links: [] } }
  Node { is_goal: false, links: entry.references.filter_map(reference => reference.target) }
}

pub fn Support.verdict(self, start: Size) -> Verdict {
  // Evidence is enough, whatever loops, mistakes or flags there are beside it.
  claim (result is :stands(..)) == has_evidence(@entries, start)

  // The argument only has a flagged quotation if there's no evidence without one.
  claim if result is :stands(steps, is_warned) {
    is_argument(@entries, start, steps, is_warned)
      and is_warned == not has_unflagged_evidence(@entries, start)
  }

  // A loop that's given is in the notebook, and only evidence excuses one from being given.
  claim if result is :circular(way) { is_circular_chain(@entries, start, way) }
  claim every chain: List<Size> {
    if is_circular_chain(@entries, start, chain) { result is :stands(..) | :circular(_) }
  }

  claim (result is :malformed) == @entries[start].is_malformed

  if @entries[start].is_malformed { return :malformed }
  if @around_flags.argument(start) is some(steps) { return :stands(steps, is_warned: false) }
  if @evidence.argument(start) is some(steps) { return :stands(steps, is_warned: true) }
  if @loops.way_from(start) is some(way) { :circular(way) } else { :unsupported }
}
