// Words the verdict on one conclusion.
import ./arguments { Step }
import ./entry { Entry }
import ./support {
  Shortfall, Support, Verdict, has_evidence, has_unflagged_evidence, is_argument, is_chain_to_group,
  is_circular_chain, is_shortfall,
}

const warning = "  Warning: every way to its evidence goes through a flagged quotation."

// Whether the lines say what's true of the conclusion at `start`.
pub spec fn is_true_ruling(lines: [Text], entries: [Entry], start: Size) -> Bool {
  conclusion = entries.get(start) else return false
  if lines.size < 2 { return false }
  if has_evidence(entries, start) {
    is_warned = not has_unflagged_evidence(entries, start)
    lines[0] == "STANDS: {conclusion.description()}"
      and shows_argument(lines[1..lines.size - Int(is_warned)], entries, start, is_warned)
      and lines.has(warning) == is_warned
  } else {
    lines[0] == "REJECTED: {conclusion.description()}"
      and (not reaches_group(entries, start) or shows_shortfall(lines[1], entries, start))
      and (reaches_group(entries, start) or not lines[1].starts_with("  It needs"))
      and if has_loop(entries, start) {
        shows_loop(lines[lines.size - 1], entries, start)
      } else {
        lines.size == 2 and not lines[1].starts_with("  Loop")
      }
  }
}

spec fn reaches_group(entries: [Entry], start: Int) -> Bool {
  any way: List<Size> { is_chain_to_group(entries, start, way) }
}

spec fn has_loop(entries: [Entry], start: Int) -> Bool {
  any way: List<Size> { is_circular_chain(entries, start, way) }
}

spec fn shows_argument(lines: [Text], entries: [Entry], start: Size, is_warned: Bool) -> Bool {
  any steps: List<Step> {
    is_argument(entries, start, steps, is_warned) and lines == argument_lines(entries, start, steps)
  }
}

spec fn shows_shortfall(line: Text, entries: [Entry], start: Int) -> Bool {
  any shortfall: Shortfall {
    is_shortfall(entries, start, shortfall) and line == shortfall_line(entries, shortfall)
  }
}

spec fn shows_loop(line: Text, entries: [Entry], start: Int) -> Bool {
  any way: List<Size> {
    is_circular_chain(entries, start, way) and any at in 0..way.size - 1 {
      way[at] == way[way.size - 1] and line == "  Loop: {chain(entries, way[at..])}"
    }
  }
}

pub data Ruling { stands: Bool, lines: List<Text> }

pub fn Ruling.new(support: Support, at: Size) -> Ruling {
  claim result.stands == has_evidence(support.entries, at)
  claim is_true_ruling(result.lines, support.entries, at)

  verdict = support.verdict(at)
  stands = verdict is :stands(..)
  heading = "{if stands { "STANDS" } else { "REJECTED" }}: {support.entries[at].description()}"
  lines = [heading] + explanation(support.entries, at, verdict)

  // Without these steps, the proof needs a long search.
  prove reaches_group(support.entries, at) == (verdict is :lacks_premise(..))
  prove has_loop(support.entries, at) == (verdict is :circular(_) | :lacks_premise(_, some(_)))
  prove if verdict is :stands(steps, is_warned) {
    lines[1..lines.size - Int(is_warned)] == argument_lines(support.entries, at, steps)
      and lines.has(warning) == is_warned
  }

  Ruling { stands, lines }
}

fn explanation(entries: [Entry], start: Size, verdict: Verdict) -> List<Text> {
  match verdict {
    :stands(steps, is_warned) => {
      var lines = argument_lines(entries, start, steps)
      if is_warned { lines.push(warning) }

      lines
    }
    :lacks_premise(shortfall, none) => [shortfall_line(entries, shortfall)]
    :lacks_premise(shortfall, some(way)) =>
      with_loop(shortfall_line(entries, shortfall), entries, way)
    :circular(way) => {
      with_loop("  Its support is circular, and reaches no firsthand evidence.", entries, way)
    }
    :unsupported => ["  It reaches no firsthand evidence."]
    :malformed => ["  It's malformed. See the problems below."]
  }
}

fn shortfall_line(entries: [Entry], shortfall: Shortfall) -> Text {
  claim result.starts_with("  It needs")

  premise = shortfall.premise.shown_name(entries)
  "  It needs a premise that lacks evidence: {chain(entries, shortfall.way)} -> {premise}"
}

fn with_loop(take reason: Text, entries: [Entry], way: [Size]) -> List<Text> {
  entrance = way.find(way[way.size - 1]) else panic("a list has its own last item")
  var lines: List<Text> = [reason]
  if entrance > 0 {
    lines.push("  Way in: {chain(entries, way[..entrance + 1])}")
  }

  lines.push("  Loop: {chain(entries, way[entrance..])}")
  lines
}

// A step goes on with the chain before it, if that ends at its entry and not at a group.
fn argument_lines(entries: [Entry], start: Size, steps: [Step]) -> List<Text> {
  claim result.size > 0

  // No line can pass for the warning, whatever the entries are named, since none even begins as it
  // does. `is_true_ruling` needs that to tell a warned verdict from any other.
  claim every each in result { not each.starts_with("  W") }

  var lines = List<Text>(), line = "  It reaches firsthand evidence: {entries[start].name}"
  for at, step in steps {
    if at > 0 and steps[at - 1].premises != [step.thesis] {
      lines.push(line)
      line = "    {entries[step.thesis].name}"
    }

    line.add(" -> {step.premises.map(premise => copy entries[premise].name).join(" + ")}")
  }

  lines.push(line)
  lines
}

fn chain(entries: [Entry], positions: [Size]) -> Text {
  positions.map(at => copy entries[at].name).join(" -> ")
}
