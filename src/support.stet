// Decides whether an entry has evidence, and finds its argument, or why it has none.
part proofs/evidence

import ./arguments { Arguments, Step, Thesis }
import ./entry { Entry, Reference }
import ./loops { Loops }
import ./routes { Node, Routes }

// A group's member that lacks evidence, and the chain to the entry that has the group.
pub data Shortfall { way: List<Size>, premise: Reference }

// Entries are given by their positions. Each list starts at the entry that was judged, and one that
// leads into a loop ends at an entry that it has already passed.
pub type Verdict =
  | stands(List<Step>, is_warned: Bool)
  | lacks_premise(Shortfall, into_loop: List<Size>?)
  | circular(List<Size>)
  | unsupported
  | malformed

pub type Support {
  pub readonly entries: List<Entry>,
  evidence: Arguments,
  around_flags: Arguments?,            // These avoid the flagged quotations, if there are any.
  missing_premises: List<Reference?>,  // Each entry's first group member that lacks evidence.
  to_groups: Routes,
  loops: Loops,
}
  claim argues_for(@evidence.theses, @entries, true)
  claim argues_for((@around_flags else @evidence).theses, @entries, false)
  claim @missing_premises.size == @entries.size and @to_groups.nodes.size == @entries.size
  claim @loops.routes.nodes.size == @entries.size
  claim every at in 0..@entries.size {
    if @missing_premises[at] is some(premise) {
      is_missing_premise(@entries, @entries[at], premise)
    }
  }
  claim every at in 0..@entries.size {
    mirrors(@to_groups.nodes[at], @entries, at)
      and @loops.routes.nodes[at].links == @to_groups.nodes[at].links
      and @to_groups.nodes[at].is_goal == (is_wanting(@entries, at) and has_group(@entries[at]))
  }

spec fn can_count(entry: Entry, counts_flagged: Bool) -> Bool {
  not entry.is_malformed and (counts_flagged or entry.finding is not (:flagged(_) | :ambiguous(_)))
}

// Whether the entry has evidence by chains of at most `depth` references. As that shrinks at each
// step, nothing gets evidence by way of itself.
spec fn has_evidence_within(entries: [Entry], at: Int, depth: Int, counts_flagged: Bool) -> Bool {
  decreases depth

  entry = entries.get(at) else return false
  if depth < 0 or not can_count(entry, counts_flagged) { return false }
  entry.is_firsthand
    or (depth > 0 and any alternative in entry.alternatives() {
      every member in alternative {
        member.target is some(target)
          and has_evidence_within(entries, target, depth - 1, counts_flagged)
      }
    })
}

pub spec fn has_evidence(entries: [Entry], at: Int) -> Bool {
  any depth: Size { has_evidence_within(entries, at, depth, true) }
}

pub spec fn has_unflagged_evidence(entries: [Entry], at: Int) -> Bool {
  any depth: Size { has_evidence_within(entries, at, depth, false) }
}

spec fn names_exactly(alternative: [Reference], premises: [Size]) -> Bool {
  alternative.size == premises.size
    and every at in 0..premises.size { alternative[at].target == premises[at] }
}

spec fn is_alternative(entry: Entry, premises: [Size]) -> Bool {
  any alternative in entry.alternatives() { names_exactly(alternative, premises) }
}

spec fn is_firsthand(entries: [Entry], at: Int, counts_flagged: Bool) -> Bool {
  entries.get(at) is some(entry) and entry.is_firsthand and can_count(entry, counts_flagged)
}

// Whether the steps lead `start` to firsthand sources. Each uses a whole alternative of its entry,
// and each premise is firsthand or has a lower step of its own, so none leads back to itself.
pub spec fn is_argument(entries: [Entry], start: Int, steps: [Step], counts_flagged: Bool) -> Bool {
  (if steps.size == 0 {
    is_firsthand(entries, start, counts_flagged)
  } else {
    steps[0].thesis == start
  })
    and every step in steps {
      step.thesis < entries.size
        and can_count(entries[step.thesis], counts_flagged)
        and is_alternative(entries[step.thesis], step.premises)
        and (every other in steps { other.thesis != step.thesis or other.height == step.height })
        and every premise in step.premises {
          is_firsthand(entries, premise, counts_flagged)
            or any lower in steps { lower.thesis == premise and lower.height < step.height }
        }
    }
}

spec fn states(thesis: Thesis, entry: Entry, counts_flagged: Bool) -> Bool {
  if not can_count(entry, counts_flagged) {
    return not thesis.is_given and thesis.alternatives.size == 0
  }

  thesis.is_given == entry.is_firsthand
    and (every premises in thesis.alternatives { is_alternative(entry, premises) })
    and every alternative in entry.alternatives() {
      (any member in alternative { member.target is none })
        or any premises in thesis.alternatives { names_exactly(alternative, premises) }
    }
}

spec fn argues_for(theses: [Thesis], entries: [Entry], counts_flagged: Bool) -> Bool {
  theses.size == entries.size
    and every at in 0..entries.size { states(theses[at], entries[at], counts_flagged) }
}

spec fn refers_to(entry: Entry, target: Size) -> Bool {
  any reference in entry.references { reference.target == target }
}

// Only such entries explain why a conclusion is rejected.
spec fn is_wanting(entries: [Entry], at: Int) -> Bool {
  entries.get(at) is some(entry) and not entry.is_malformed and not has_evidence(entries, at)
}

spec fn is_dead_end(node: Node) -> Bool { not node.is_goal and node.links.size == 0 }

spec fn has_links_of(node: Node, entry: Entry) -> Bool {
  (every link in node.links { refers_to(entry, link) }) and every reference in entry.references {
    if reference.target is some(target) { node.links.has(target) }
  }
}

spec fn mirrors(node: Node, entries: [Entry], at: Int) -> Bool {
  entry = entries.get(at) else return false
  if is_wanting(entries, at) { has_links_of(node, entry) } else { is_dead_end(node) }
}

// Whether `chain` leads from `start` through well-formed entries that lack evidence, and that each
// have a resolved reference to the next.
spec fn is_chain(entries: [Entry], start: Int, chain: [Size]) -> Bool {
  chain.size > 0
    and chain[0] == start
    and (every at in chain { at < entries.size and is_wanting(entries, at) })
    and every step in 1..chain.size { refers_to(entries[chain[step - 1]], chain[step]) }
}

spec fn leads_to_evidence(entries: [Entry], reference: Reference) -> Bool {
  reference.target is some(target) and has_evidence(entries, target)
}

spec fn is_missing_premise(entries: [Entry], entry: Entry, premise: Reference) -> Bool {
  not leads_to_evidence(entries, premise)
    and any group in entry.alternatives() { group.size > 1 and group.has(premise) }
}

spec fn has_group(entry: Entry) -> Bool {
  any group in entry.alternatives() { group.size > 1 }
}

pub spec fn is_shortfall(entries: [Entry], start: Int, shortfall: Shortfall) -> Bool {
  is_chain(entries, start, shortfall.way)
    and is_missing_premise(
      entries,
      entries[shortfall.way[shortfall.way.size - 1]],
      shortfall.premise,
    )
}

pub spec fn is_chain_to_group(entries: [Entry], start: Int, chain: [Size]) -> Bool {
  is_chain(entries, start, chain) and has_group(entries[chain[chain.size - 1]])
}

// Whether `chain` ends at an entry that it has already passed.
pub spec fn is_circular_chain(entries: [Entry], start: Int, chain: [Size]) -> Bool {
  is_chain(entries, start, chain)
    and any at in 0..chain.size - 1 { chain[at] == chain[chain.size - 1] }
}

pub fn Support.new(take entries: List<Entry>) -> Support {
  claim identical(result.entries, old entries)

  evidence = Arguments(entries.map(each => thesis_of(each, true)))
  around_flags: Arguments? = if entries.any(each => each.is_flagged()) {
    Arguments(entries.map(each => thesis_of(each, false)))
  } else {
    none
  }

  proof holds_if_evidence(evidence, entries, true)
  missing_premises = entries.map(each => missing_premise(each, evidence))
  prove every at in 0..entries.size {
    if is_wanting(entries, at) { (missing_premises[at] is not none) == has_group(entries[at]) }
  } by {
    no_alternative_holds(evidence, entries, at)
  }

  nodes = List.filled_by(entries.size, at => {
    node_of(entries[at], evidence.holds(at), missing_premises[at] is not none)
  })

  var loops = Loops(nodes)
  positions = List.filled_by(entries.size, at => Size(at))
  loops.prepare_for(positions.filter(at => entries[at].kind is :conclusion))
  Support { entries, evidence, around_flags, missing_premises, to_groups: Routes(nodes), loops }
}

// A malformed entry has no argument, whatever it says. A bad reference spoils its own alternative.
fn thesis_of(entry: Entry, counts_flagged: Bool) -> Thesis {
  claim states(result, entry, counts_flagged)

  if entry.is_malformed or (entry.is_flagged() and not counts_flagged) {
    return Thesis { is_given: false, alternatives: [] }
  }

  Thesis {
    is_given: entry.is_firsthand,
    alternatives: entry.alternatives().filter_map(alternative => targets_of(alternative)),
  }
}

fn targets_of(alternative: [Reference]) -> List<Size>? {
  claim if result is some(targets) {
    names_exactly(alternative, targets)
  } else {
    any member in alternative { member.target is none }
  }

  var targets = List<Size>()
  for member in alternative { targets.push(try member.target) }

  targets
}

spec fn is_held(reference: Reference, evidence: Arguments) -> Bool {
  reference.target is some(target) and evidence.heights.get(target) is some(some(_))
}

fn is_lacking(reference: Reference, evidence: Arguments) -> Bool {
  claim result == not is_held(reference, evidence)

  target = reference.target else return true
  not evidence.holds(target)
}

fn missing_premise(entry: Entry, evidence: Arguments) -> Reference? {
  claim if result is some(premise) {
    not is_held(premise, evidence)
      and any group in entry.alternatives() { group.size > 1 and group.has(premise) }
  } else {
    every group in entry.alternatives() {
      group.size <= 1 or every member in group { is_held(member, evidence) }
    }
  }

  for group in entry.alternatives() {
    if group.size > 1
        and group.first_where(member => is_lacking(member, evidence)) is some(member) {
      return member
    }
  }

  none
}

// An entry that's malformed or has evidence is a dead end, since nothing behind it explains a
// rejection.
fn node_of(entry: Entry, has_argument: Bool, lacks_premise: Bool) -> Node {
  claim if entry.is_malformed or has_argument {
    is_dead_end(result)
  } else {
    has_links_of(result, entry) and result.is_goal == lacks_premise
  }

  if entry.is_malformed or has_argument { return Node { is_goal: false, links: [] } }
  Node { is_goal: lacks_premise, links: entry.references.filter_map(reference => reference.target) }
}

pub fn Support.lacking_members(self, group: [Reference]) -> List<Reference> {
  claim result == group.filter(member => not leads_to_evidence(@entries, member))

  proof holds_if_evidence(@evidence, @entries, true)
  group.filter(member => is_lacking(member, @evidence))
}

pub fn Support.verdict(self, start: Size) -> Verdict {
  // Evidence is enough, whatever loops, mistakes or flags there are beside it.
  claim (result is :stands(..)) == has_evidence(@entries, start)

  // The argument only has a flagged quotation if there's no evidence without one.
  claim if result is :stands(steps, is_warned) {
    is_argument(@entries, start, steps, is_warned)
      and is_warned == not has_unflagged_evidence(@entries, start)
  }

  // A premise that's blamed lacks evidence, and one is blamed whenever the way leads to a group.
  claim if result is :lacks_premise(shortfall, _) { is_shortfall(@entries, start, shortfall) }
  claim every chain: List<Size> {
    if is_chain_to_group(@entries, start, chain) { result is :lacks_premise(..) }
  } by {
    if is_chain_to_group(@entries, start, chain) {
      routes.no_route_is_missed(@to_groups, start, chain)
    }
  }

  // A loop that's given is in the notebook, and one is given whenever the way leads into one.
  claim if result is :circular(way) | :lacks_premise(_, some(way)) {
    is_circular_chain(@entries, start, way)
  }

  claim every chain: List<Size> {
    if is_circular_chain(@entries, start, chain) {
      result is :circular(_) | :lacks_premise(_, some(_))
    }
  }

  claim (result is :malformed) == @entries[start].is_malformed

  proof holds_if_evidence(@evidence, @entries, true)
  proof holds_if_evidence(@around_flags else @evidence, @entries, false)
  prove every depth: Size {
    if has_evidence_within(@entries, start, depth, false) {
      has_evidence_within(@entries, start, depth, true)
    }
  } by {
    flags_only_add(@entries, start, depth)
  }

  if @entries[start].is_malformed { return :malformed }
  unflagged = @around_flags else @evidence
  if unflagged.argument(start) is some(steps) { return :stands(steps, is_warned: false) }
  if @evidence.argument(start) is some(steps) { return :stands(steps, is_warned: true) }
  into_loop = @loops.way_from(start)
  if @to_groups.route(start) is some(way) {
    premise = @missing_premises[way[way.size - 1]] else panic("a route ends at a goal")
    return :lacks_premise(Shortfall { way, premise }, into_loop)
  }

  if into_loop is some(way) { :circular(way) } else { :unsupported }
}
