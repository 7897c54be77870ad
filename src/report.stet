// Words what was found in a notebook.
import printf
import ./entry { Entry }
import ./notebook { Notebook }
import ./outline { Problem }
import ./support { Support, Verdict }

pub data Totals { standing: Int = 0, rejected: Int = 0, problems: Int = 0 }

pub fn Totals.is_clean(self) -> Bool { @rejected == 0 and @problems == 0 }

// Passes the report to `add` a line at a time, since it can be much longer than the notebook.
pub fn write<E>(take notebook: Notebook, add: fn([u8]) fails E) -> Totals fails E {
  // The notebook may be someone else's, so every line is made safe for a terminal.
  write_sections(notebook, line => add("{printf.replace_control_chars(line)}\n"))
}

fn write_sections<E>(take notebook: Notebook, print: fn(Str) fails E) -> Totals fails E {
  var totals = Totals { problems: notebook.problems.size }
  support = Support(take notebook.entries)
  write_conclusions(support, edit totals, print)
  write_problems(notebook.problems, print)
  print("Conclusions: {totals.standing} standing, {totals.rejected} rejected")
  print("Problems: {totals.problems}")
  totals
}

fn write_conclusions<E>(support: Support, edit totals: Totals, print: fn(Str) fails E) fails E {
  for at, entry in support.entries {
    if entry.kind is not :conclusion { continue }
    verdict = support.verdict(at)
    if verdict is :stands(_) { totals.standing += 1 } else { totals.rejected += 1 }
    print("{if verdict is :stands(_) { "STANDS" } else { "REJECTED" }}: {entry.description()}")
    for line in explanation(support.entries, verdict) { print("  {line}") }

    print("")
  }
}

fn explanation(entries: [Entry], verdict: Verdict) -> List<Text> {
  match verdict {
    :stands(route) => ["It reaches firsthand evidence: {chain(entries, route)}"]
    :circular(way) => {
      entrance = way.find(way[way.size - 1]) else panic("a list has its own last item")
      var lines: List<Text> = ["Its support is circular, and reaches no firsthand evidence."]
      if entrance > 0 { lines.push("Way in: {chain(entries, way[..entrance + 1])}") }
      lines.push("Loop: {chain(entries, way[entrance..])}")
      lines
    }
    :unsupported => ["It reaches no firsthand evidence."]
    :malformed => ["It's malformed. See the problems below."]
  }
}

fn chain(entries: [Entry], positions: [Size]) -> Text {
  positions.map(at => copy entries[at].name).join(" -> ")
}

fn write_problems<E>(problems: [Problem], print: fn(Str) fails E) fails E {
  for problem in problems { print("PROBLEM: line {problem.line}: {problem.message}") }

  if problems.size > 0 { print("") }
}
