// Words the verdict on one conclusion.
import ./entry { Entry }
import ./support {
  Support, Verdict, has_evidence, has_flag, is_chain_of_evidence, is_circular_chain,
}

const warning = "  Warning: every way to its evidence goes through a flagged quotation."

// Whether the lines say what's true of the conclusion at `start`.
pub spec fn is_true_ruling(lines: [Text], entries: [Entry], start: Int) -> Bool {
  conclusion = entries.get(start) else return false
  if lines.size < 2 { return false }
  if has_evidence(entries, start) {
    lines[0] == "STANDS: {conclusion.description()}"
      and shows_evidence(lines[1], entries, start)
      and lines.has(warning) == is_every_way_flagged(entries, start)
  } else {
    lines[0] == "REJECTED: {conclusion.description()}"
      and if has_loop(entries, start) {
        shows_loop(lines[lines.size - 1], entries, start)
      } else {
        lines.size == 2 and not lines[1].starts_with("  Loop")
      }
  }
}

spec fn is_every_way_flagged(entries: [Entry], start: Int) -> Bool {
  every way: List<Size> {
    if is_chain_of_evidence(entries, start, way) { has_flag(entries, way) }
  }
}

spec fn has_loop(entries: [Entry], start: Int) -> Bool {
  any way: List<Size> { is_circular_chain(entries, start, way) }
}

spec fn shows_evidence(line: Text, entries: [Entry], start: Int) -> Bool {
  any way: List<Size> {
    is_chain_of_evidence(entries, start, way)
      and line == "  It reaches firsthand evidence: {chain(entries, way)}"
  }
}

spec fn shows_loop(line: Text, entries: [Entry], start: Int) -> Bool {
  any way: List<Size> {
    is_circular_chain(entries, start, way) and any at in 0..way.size - 1 {
      way[at] == way[way.size - 1] and line == "  Loop: {chain(entries, way[at..])}"
    }
  }
}

pub data Ruling { stands: Bool, lines: List<Text> }

pub fn Ruling.new(support: Support, at: Size) -> Ruling {
  claim result.stands == has_evidence(support.entries, at)
  claim is_true_ruling(result.lines, support.entries, at)

  verdict = support.verdict(at)
  stands = verdict is :stands(_)
  heading = "{if stands { "STANDS" } else { "REJECTED" }}: {support.entries[at].description()}"
  Ruling { stands, lines: [heading] + explanation(support.entries, verdict) }
}

fn explanation(entries: [Entry], verdict: Verdict) -> List<Text> {
  match verdict {
    :stands(route) => {
      var lines: List<Text> = ["  It reaches firsthand evidence: {chain(entries, route)}"]
      if route.any(at => entries[at].is_flagged()) { lines.push(warning) }

      lines
    }
    :circular(way) => {
      entrance = way.find(way[way.size - 1]) else panic("a list has its own last item")
      var lines: List<Text> = ["  Its support is circular, and reaches no firsthand evidence."]
      if entrance > 0 {
        lines.push("  Way in: {chain(entries, way[..entrance + 1])}")
      }

      lines.push("  Loop: {chain(entries, way[entrance..])}")
      lines
    }
    :unsupported => ["  It reaches no firsthand evidence."]
    :malformed => ["  It's malformed. See the problems below."]
  }
}

fn chain(entries: [Entry], positions: [Size]) -> Text {
  positions.map(at => copy entries[at].name).join(" -> ")
}
