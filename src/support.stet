// Decides whether an entry's support leads to firsthand evidence, and finds its loop if it doesn't.
import ./entry { Entry }
import ./loops { Loops }
import ./routes { Node, Routes }

// Each list holds positions of entries, and starts at the entry that was judged.
pub type Verdict =
  | stands(List<Size>)    // This ends at a firsthand source, and avoids flagged quotes if it can.
  | circular(List<Size>)  // This ends at an entry that it has already passed.
  | unsupported
  | malformed

pub type Support {
  pub readonly entries: List<Entry>,
  to_evidence: Routes,
  around_flags: Routes,  // These lead to evidence too, but through no flagged quotation.
  loops: Loops,
}
  claim @to_evidence.nodes.size == @entries.size and @around_flags.nodes.size == @entries.size
  claim @loops.routes.nodes.size == @entries.size
  claim every at in 0..@entries.size {
    mirrors(@to_evidence.nodes[at], @entries[at])
      and @loops.routes.nodes[at].links == @to_evidence.nodes[at].links
      and if @entries[at].is_flagged() {
        is_dead_end(@around_flags.nodes[at])
      } else {
        @around_flags.nodes[at] == @to_evidence.nodes[at]
      }
  }

spec fn refers_to(entry: Entry, target: Size) -> Bool {
  any reference in entry.references { reference.target == target }
}

spec fn is_dead_end(node: Node) -> Bool { not node.is_goal and node.links.size == 0 }

spec fn mirrors(node: Node, entry: Entry) -> Bool {
  if entry.is_malformed { return is_dead_end(node) }
  node.is_goal == entry.is_firsthand
    and (every link in node.links { refers_to(entry, link) })
    and every reference in entry.references {
      if reference.target is some(target) { node.links.has(target) }
    }
}

// Whether `chain` leads from `start` through well-formed entries that each have a resolved
// reference to the next.
spec fn is_chain(entries: [Entry], start: Int, chain: [Size]) -> Bool {
  chain.size > 0
    and chain[0] == start
    and (every at in chain { at < entries.size and not entries[at].is_malformed })
    and every step in 1..chain.size { refers_to(entries[chain[step - 1]], chain[step]) }
}

pub spec fn is_chain_of_evidence(entries: [Entry], start: Int, chain: [Size]) -> Bool {
  is_chain(entries, start, chain) and entries[chain[chain.size - 1]].is_firsthand
}

pub spec fn has_evidence(entries: [Entry], start: Int) -> Bool {
  any chain: List<Size> { is_chain_of_evidence(entries, start, chain) }
}

// Whether `chain` ends at an entry that it has already passed.
pub spec fn is_circular_chain(entries: [Entry], start: Int, chain: [Size]) -> Bool {
  is_chain(entries, start, chain)
    and any at in 0..chain.size - 1 { chain[at] == chain[chain.size - 1] }
}

pub spec fn has_flag(entries: [Entry], chain: [Size]) -> Bool {
  any at in chain {
    at < entries.size and entries[at].finding is :flagged(_) | :ambiguous(_)
  }
}

pub fn Support.new(take entries: List<Entry>) -> Support {
  claim identical(result.entries, old entries)

  nodes = entries.map(each => node_of(each))
  loops = Loops(nodes)
  around_flags =
    Routes(entries.map(each => if each.is_flagged() { dead_end() } else { node_of(each) }))
  Support { entries, to_evidence: Routes(nodes), around_flags, loops }
}

fn dead_end() -> Node { Node { is_goal: false, links: [] } }

// A malformed entry is a dead end, whatever it says.
fn node_of(entry: Entry) -> Node {
  claim mirrors(result, entry)

  if entry.is_malformed { return dead_end() }
  Node {
    is_goal: entry.is_firsthand,
    links: entry.references.filter_map(reference => reference.target),
  }
}

pub fn Support.verdict(self, start: Size) -> Verdict {
  claim if result is :stands(chain) { is_chain_of_evidence(@entries, start, chain) }

  // Any chain of evidence is enough, whatever loops, mistakes or flags there are beside it.
  claim every chain: List<Size> {
    if is_chain_of_evidence(@entries, start, chain) { result is :stands(_) }
  } by {
    if is_chain_of_evidence(@entries, start, chain) {
      routes.no_route_is_missed(@to_evidence, start, chain)
    }
  }

  // The chain only goes through a flagged quotation if every chain does.
  claim every other: List<Size> {
    if is_chain_of_evidence(@entries, start, other) and not has_flag(@entries, other) {
      result is :stands(chain) and not has_flag(@entries, chain)
    }
  } by {
    if is_chain_of_evidence(@entries, start, other) and not has_flag(@entries, other) {
      routes.no_route_is_missed(@around_flags, start, other)
    }
  }

  // A loop that's given is in the notebook, and only evidence excuses one from being given.
  claim if result is :circular(way) { is_circular_chain(@entries, start, way) }
  claim every chain: List<Size> {
    if is_circular_chain(@entries, start, chain) { result is :stands(_) | :circular(_) }
  }

  claim (result is :malformed) == @entries[start].is_malformed

  if @entries[start].is_malformed { return :malformed }
  if @around_flags.route(start) is some(route) { return :stands(route) }
  if @to_evidence.route(start) is some(route) { return :stands(route) }
  if @loops.way_from(start) is some(way) { :circular(way) } else { :unsupported }
}
