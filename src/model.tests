// The report that README.md and NOTES.md promise for a drawn notebook. It's worked out from the
// sketches by trying every walk, and shares no code with the program.
import ./sketches { Sketch, Wording }

pub data Model { all: List<Sketch> }

fn Model.named(self, name: Str) -> List<Int> {
  List.filled_by(@all.size, at => Int(at)).filter(at => @all[at].name.equals_no_case_ascii(name))
}

fn Model.target(self, from: Sketch, name: Str) -> Int? {
  at = try @named(name).first()
  if from.sort is :source | :quote and @all[at].sort is not :source { none } else { at }
}

// Returns none unless this is a quote that can be compared with a passage.
fn Model.checked_wording(self, sketch: Sketch) -> Wording? {
  if sketch.sort is not :quote or @is_miswritten(sketch) { return none }
  source = @all[try @target(sketch, sketch.references[0])]
  if source.has_passage and not @is_miswritten(source) { sketch.wording } else { none }
}

fn Model.is_miswritten(self, sketch: Sketch) -> Bool {
  sketch.has_bad_field or sketch.has_leftover or @named(sketch.name).size > 1
}

fn Model.is_malformed(self, sketch: Sketch) -> Bool {
  @is_miswritten(sketch) or @checked_wording(sketch) == :invented
}

fn Model.is_flagged(self, sketch: Sketch) -> Bool {
  @checked_wording(sketch) is some(:clipped | :vague)
}

// Every walk through well-formed entries, up to its first repeat, with the shortest first.
fn Model.walks(self, start: Int) -> List<List<Int>> {
  var walks: List<List<Int>> = [[start]], next = 0
  while next < walks.size {
    walk = copy walks[next]
    next += 1
    if Set.of(walk).size < walk.size { continue }
    from = @all[end_of(walk)]
    for name in from.references {
      if @target(from, name) is some(to) and not @is_malformed(@all[to]) { walks.push(walk + [to]) }
    }
  }

  walks
}

fn end_of(walk: [Int]) -> Int { walk[walk.size - 1] }

fn Model.loop_at(self, start: Int) -> List<Int>? {
  @walks(start).first_where(walk => walk.size > 1 and end_of(walk) == start)
}

fn Model.chains(self, start: Int) -> List<List<Int>> {
  if @is_malformed(@all[start]) { return [] }
  @walks(start).filter(walk => @all[end_of(walk)].is_firsthand)
}

fn Model.arrows(self, walk: [Int]) -> Text { walk.map(at => copy @all[at].name).join(" -> ") }

fn Model.explanation(self, start: Int) -> Text {
  if @is_malformed(@all[start]) { return "  It's malformed. See the problems below.\n" }
  chains = @chains(start)
  if chains.first_where(chain => not chain.any(at => @is_flagged(@all[at]))) is some(chain) {
    return "  It reaches firsthand evidence: {@arrows(chain)}\n"
  }

  if chains.first() is some(chain) {
    return "  It reaches firsthand evidence: {@arrows(chain)}\n"
      + "  Warning: every way to its evidence goes through a flagged quotation.\n"
  }

  for walk in @walks(start) {
    round = @loop_at(end_of(walk)) else continue
    way_in = if walk.size > 1 { "  Way in: {@arrows(walk)}\n" } else { "" }
    return "  Its support is circular, and reaches no firsthand evidence.\n"
      + "{way_in}  Loop: {@arrows(round)}\n"
  }

  "  It reaches no firsthand evidence.\n"
}

fn heading(sketch: Sketch, labels: Str) -> Text {
  "{sketch.sort.word} {sketch.name} (line {sketch.line}){labels}: {sketch.wording.text}\n"
}

fn Model.quote_label(self, sketch: Sketch) -> Text {
  if sketch.sort is not :quote or @is_malformed(sketch) { return "" }
  if @is_flagged(sketch) { return " [flagged]" }
  if @checked_wording(sketch) is none { " [unchecked]" } else { " [faithful]" }
}

fn Model.reason_to_stop(self, at: Int, path: [Int], traced: Set<Int>) -> Text? {
  if @is_malformed(@all[at]) { return " [malformed]" }
  if @all[at].is_firsthand { return " [firsthand]" }
  if @all[at].references.is_empty() { return " [dead end]" }
  if path.has(at) { return " [loops back]" }
  if @all[at].sort is :conclusion { return " [has its own trace]" }
  if traced.has(at) { " [traced above]" } else { none }
}

fn Model.trace_below(self, path: [Int], edit traced: Set<Int>) -> Text {
  from = @all[end_of(path)]
  traced.add(end_of(path))
  var text = ""
  for at, name in from.references {
    text.add("  ".repeat(path.size + 1))
    text.add(if from.sort is :quote { "is from" } else { from.sort.label })
    to = @target(from, name) else {
      text.add(" {name} [bad reference at line {from.line_of_reference(at)}]\n")
      continue
    }

    reason = @reason_to_stop(to, path, traced)
    text.add(" {heading(@all[to], "{@quote_label(@all[to])}{reason else ""}")}")
    if reason is none { text.add(@trace_below(path + [to], edit traced)) }
  }

  text
}

fn Model.verdicts(self) -> Text {
  var text = "", traced = Set<Int>()
  for at, sketch in @all {
    if sketch.sort is not :conclusion { continue }
    text.add(if @chains(at).is_empty() { "REJECTED: " } else { "STANDS: " })
    text.add(heading(sketch, "") + @explanation(at))
    if not @is_malformed(sketch) and sketch.references.size > 0 {
      text.add("  Trace:\n{@trace_below([at], edit traced)}")
    }

    text.add("\n")
  }

  text
}

fn flag(quote: Sketch) -> Text {
  source = quote.references[0]
  opening = if quote.wording is :clipped {
    "{heading(quote, "")}  It drops a qualifier from the passage of {source}."
  } else {
    heading(quote, " [ambiguous]")
      + "  It fits the passage of {source} in several ways, and some of them drop a qualifier.\n"
      + "  Quote more words to show which is meant. This is one that does:"
  }

  """
    FLAGGED: {opening}
        Statement: "In rats it was not safe"
          Dropped qualifier: "not"
          Missing words: "{if quote.wording is :clipped { "In" } else { "In rats" }}", "not"


    """
}

fn Model.problems_of(self, sketch: Sketch) -> List<Text> {
  var found = List<(Int, Text)>()
  if @named(sketch.name).first_where(at => @all[at].line != sketch.line) is some(other) {
    found.push((sketch.line, "is malformed: its name is also used at line {@all[other].line}"))
  }

  for at, name in sketch.references {
    line = sketch.line_of_reference(at)
    if @named(name).is_empty() {
      found.push((line, "has an unknown reference: no entry is named {name}"))
      continue
    }

    other = @all[@named(name)[0]]
    if @target(sketch, name) is none {
      found.push((line, "has a wrong reference: {name} is a {other.sort.word}, not a source"))
    } else if @checked_wording(sketch) == :invented {
      reason = "the passage of source {other.name} doesn't have these words in this order"
      found.push((sketch.line, "is malformed: {reason}"))
    }
  }

  if sketch.has_bad_field {
    labels = if sketch.sort is :source {
      `firsthand" or "cites" or "passage`
    } else {
      sketch.sort.label
    }

    reason = "expected \"{labels}\", or \"|\" to continue the line above"
    found.push((sketch.line_of_bad_field(), "is malformed: {reason}"))
  }

  if sketch.has_leftover {
    reason = "this line continues a field that's commented out"
    found.push((sketch.line_of_leftover(), "is malformed: {reason}"))
  }

  found.map(((line, what)) => "PROBLEM: line {line}: {sketch.sort.word} {sketch.name} {what}\n")
}

pub fn Model.report(self) -> Text {
  verdicts = @verdicts()
  flags = @all.filter(sketch => @is_flagged(sketch)).map(quote => flag(quote))
  problems = @all.flat_map(sketch => @problems_of(sketch))
  faithful = @all.count(sketch => @quote_label(sketch) == " [faithful]")
  unchecked = @all.count(sketch => @quote_label(sketch) == " [unchecked]")
  "{verdicts}{flags.join("")}{problems.join("")}{if problems.is_empty() { "" } else { "\n" }}"
    + "Conclusions: {verdicts.count("STANDS")} standing, {verdicts.count("REJECTED")} rejected\n"
    + "Quotations: {faithful} faithful, {flags.size} flagged, {unchecked} unchecked\n"
    + "Problems: {problems.size}\n"
}

pub fn Model.exit_code(self) -> u8 {
  text = @report()
  if ["REJECTED:", "FLAGGED:", "PROBLEM:"].any(word => text.contains(word)) { 1 } else { 0 }
}
