// The report that README.md and NOTES.md promise for a drawn notebook. It's worked out from the
// sketches by trying every walk, and shares no code with the program.
import ./sketches { Sketch, Wording }

pub data Model { all: List<Sketch> }

fn Model.named(self, name: Str) -> List<Int> {
  List.filled_by(@all.size, at => Int(at)).filter(at => @all[at].name.equals_no_case_ascii(name))
}

fn Model.target(self, from: Sketch, name: Str) -> Int? {
  at = try @named(name).first()
  if from.sort is :source | :quote and @all[at].sort is not :source { none } else { at }
}

// Returns none unless this is a quote that can be compared with a passage.
fn Model.checked_wording(self, sketch: Sketch) -> Wording? {
  if sketch.sort is not :quote or @is_miswritten(sketch) { return none }
  source = @all[try @target(sketch, sketch.references[0])]
  if source.has_passage and not @is_miswritten(source) { sketch.wording } else { none }
}

fn Model.is_miswritten(self, sketch: Sketch) -> Bool {
  sketch.has_bad_field or sketch.has_leftover or @named(sketch.name).size > 1
}

fn Model.is_malformed(self, sketch: Sketch) -> Bool {
  @is_miswritten(sketch) or @checked_wording(sketch) == :invented
}

fn Model.is_flagged(self, sketch: Sketch) -> Bool {
  @checked_wording(sketch) is some(:clipped | :vague)
}

// Every walk through well-formed entries, up to its first repeat, with the shortest first.
fn Model.walks(self, start: Int) -> List<List<Int>> {
  var walks: List<List<Int>> = [[start]], next = 0
  while next < walks.size {
    walk = copy walks[next]
    next += 1
    if Set.of(walk).size < walk.size { continue }
    from = @all[end_of(walk)]
    for name in from.references {
      if @target(from, name) is some(to) and not @is_malformed(@all[to]) { walks.push(walk + [to]) }
    }
  }

  walks
}

fn end_of(walk: [Int]) -> Int { walk[walk.size - 1] }

fn Model.loop_at(self, start: Int) -> List<Int>? {
  @walks(start).first_where(walk => walk.size > 1 and end_of(walk) == start)
}

fn Model.chains(self, start: Int) -> List<List<Int>> {
  if @is_malformed(@all[start]) { return [] }
  @walks(start).filter(walk => @all[end_of(walk)].is_firsthand)
}

fn Model.arrows(self, walk: [Int]) -> Text { walk.map(at => copy @all[at].name).join(" -> ") }

// This is the rule from before there were groups, which a notebook that has none must still follow.
fn Model.explanation_without_groups(self, start: Int) -> Text {
  chains = @chains(start)
  if chains.first_where(chain => not chain.any(at => @is_flagged(@all[at]))) is some(chain) {
    return "  It reaches firsthand evidence: {@arrows(chain)}\n"
  }

  if chains.first() is some(chain) {
    return "  It reaches firsthand evidence: {@arrows(chain)}\n"
      + "  Warning: every way to its evidence goes through a flagged quotation.\n"
  }

  for walk in @walks(start) {
    round = @loop_at(end_of(walk)) else continue
    way_in = if walk.size > 1 { "  Way in: {@arrows(walk)}\n" } else { "" }
    return "  Its support is circular, and reaches no firsthand evidence.\n"
      + "{way_in}  Loop: {@arrows(round)}\n"
  }

  "  It reaches no firsthand evidence.\n"
}

// Each alternative, as the positions of its references.
fn alternatives(sketch: Sketch) -> List<List<Int>> {
  var found = List<List<Int>>()
  for at, join in sketch.joins {
    if join is :apart { found.push([at]) } else { found[found.size - 1].push(at) }
  }

  found
}

// The longest chain of the best argument that passes none of the entries in `barred`.
fn Model.height(self, at: Int, barred: [Int]) -> Int? {
  if barred.has(at) or @is_malformed(@all[at]) { return none }
  if @all[at].is_firsthand { return 0 }
  alternatives(@all[at]).filter_map(members => @height_by(at, members, barred)).min()
}

fn Model.height_by(self, at: Int, members: [Int], barred: [Int]) -> Int? {
  var longest = 0
  for member in members {
    target = try @target(@all[at], @all[at].references[member])
    longest = max(longest, try @height(target, barred + [at]))
  }

  longest + 1
}

fn Model.has_evidence(self, at: Int) -> Bool { @height(at, []) is not none }

fn Model.lacking(self, from: Sketch, members: [Int]) -> List<Int> {
  members.filter(at => not (@target(from, from.references[at]) is some(to) and @has_evidence(to)))
}

fn Model.spellings(self, from: Sketch, members: [Int]) -> List<Text> {
  members.map(at => {
    name = from.references[at]
    if @target(from, name) is some(to) { copy @all[to].name } else { copy name }
  })
}

// The rest of the chain that has come to `at`, and then the lines of the group that it stops at.
fn Model.argument_after(self, at: Int, barred: [Int], edit led_on: Set<Int>) -> Text {
  from = @all[at]
  if from.is_firsthand or not led_on.add(at) { return "\n" }
  members = alternatives(from)
      .first_where(each => @height_by(at, each, barred) == @height(at, barred))
    else panic("it has evidence")
  targets = members.filter_map(member => @target(from, from.references[member]))
  var text = " -> {@spellings(from, members).join(" + ")}"
  if targets.size == 1 {
    return text + @argument_after(targets[0], barred, edit led_on)
  }

  text.add("\n")
  for to in targets {
    if @all[to].is_firsthand or led_on.has(to) { continue }
    text.add("    {@all[to].name}{@argument_after(to, barred, edit led_on)}")
  }

  text
}

fn Model.argument(self, start: Int) -> Text {
  flagged = List.filled_by(@all.size, at => Int(at)).filter(at => @is_flagged(@all[at]))
  is_warned = @height(start, flagged) is none
  var led_on = Set<Int>()
  rest = @argument_after(start, if is_warned { [] } else { flagged }, edit led_on)
  warning = "  Warning: every way to its evidence goes through a flagged quotation.\n"
  "  It reaches firsthand evidence: {@all[start].name}{rest}{if is_warned { warning } else { "" }}"
}

fn Model.lacking_walks(self, start: Int) -> List<List<Int>> {
  @walks(start).filter(walk => not walk.any(at => @has_evidence(at)))
}

fn Model.missing_premise(self, start: Int) -> Text? {
  for walk in @lacking_walks(start) {
    from = @all[end_of(walk)]
    members = alternatives(from).filter(each => each.size > 1).flat_map(each => copy each)
    if @spellings(from, @lacking(from, members)).first() is some(name) {
      return "  It needs a premise that lacks evidence: {@arrows(walk)} -> {name}\n"
    }
  }

  none
}

fn Model.lacking_loop(self, start: Int) -> Text? {
  for walk in @lacking_walks(start) {
    end = end_of(walk)
    round =
      @lacking_walks(end).first_where(each => each.size > 1 and end_of(each) == end) else continue
    way_in = if walk.size > 1 { "  Way in: {@arrows(walk)}\n" } else { "" }
    return "{way_in}  Loop: {@arrows(round)}\n"
  }

  none
}

fn Model.explanation(self, start: Int) -> Text {
  if @is_malformed(@all[start]) { return "  It's malformed. See the problems below.\n" }
  if @all.all(sketch => sketch.joins.all(join => join is :apart)) {
    return @explanation_without_groups(start)
  }

  if @has_evidence(start) { return @argument(start) }
  circle = @lacking_loop(start)
  if @missing_premise(start) is some(reason) { return reason + (circle else "") }
  lines = circle else return "  It reaches no firsthand evidence.\n"
  "  Its support is circular, and reaches no firsthand evidence.\n{lines}"
}

fn heading(sketch: Sketch, labels: Str) -> Text {
  "{sketch.sort.word} {sketch.name} (line {sketch.line}){labels}: {sketch.wording.text}\n"
}

fn Model.quote_label(self, sketch: Sketch) -> Text {
  if sketch.sort is not :quote or @is_malformed(sketch) { return "" }
  if @is_flagged(sketch) { return " [flagged]" }
  if @checked_wording(sketch) is none { " [unchecked]" } else { " [faithful]" }
}

fn Model.reason_to_stop(self, at: Int, path: [Int], traced: Set<Int>) -> Text? {
  if @is_malformed(@all[at]) { return " [malformed]" }
  if @all[at].is_firsthand { return " [firsthand]" }
  if @all[at].references.is_empty() { return " [dead end]" }
  if path.has(at) { return " [loops back]" }
  if @all[at].sort is :conclusion { return " [has its own trace]" }
  if traced.has(at) { " [traced above]" } else { none }
}

fn Model.trace_below(self, path: [Int], level: Size, edit traced: Set<Int>) -> Text {
  from = @all[end_of(path)]
  traced.add(end_of(path))
  var text = ""
  for members in alternatives(from) {
    if members.size == 1 {
      link = if from.sort is :quote { "is from" } else { from.sort.label }
      text.add(@trace_reference(path, level, link, members[0], edit traced))
      continue
    }

    lacking = @spellings(from, @lacking(from, members))
    note = if lacking.is_empty() { "" } else { " [lacks {lacking.join(", ")}]" }
    text.add("{margin(level)}rests on {@spellings(from, members).join(" + ")}{note}\n")
    for at in members {
      text.add(@trace_reference(path, level + 1, "needs", at, edit traced))
    }
  }

  text
}

fn margin(level: Size) -> Text {
  if level <= 17 { "  ".repeat(level + 1) } else { "{"  ".repeat(18)}(level {level}) " }
}

fn Model.trace_reference(
  self,
  path: [Int],
  level: Size,
  link: Str,
  at: Int,
  edit traced: Set<Int>,
) -> Text {
  from = @all[end_of(path)]
  name = from.references[at]
  to = @target(from, name)
    else return "{margin(level)}{link} {name} [bad reference at line {from.line_of_reference(at)}]\n"

  reason = @reason_to_stop(to, path, traced)
  line = "{margin(level)}{link} {heading(@all[to], "{@quote_label(@all[to])}{reason else ""}")}"
  if reason is none { line + @trace_below(path + [to], level + 1, edit traced) } else { line }
}

fn Model.verdicts(self) -> Text {
  var text = "", traced = Set<Int>()
  for at, sketch in @all {
    if sketch.sort is not :conclusion { continue }
    text.add(if @has_evidence(at) { "STANDS: " } else { "REJECTED: " })
    text.add(heading(sketch, "") + @explanation(at))
    if not @is_malformed(sketch) and sketch.references.size > 0 {
      text.add("  Trace:\n{@trace_below([at], 1, edit traced)}")
    }

    text.add("\n")
  }

  text
}

fn flag(quote: Sketch) -> Text {
  source = quote.references[0]
  opening = if quote.wording is :clipped {
    "{heading(quote, "")}  It drops a qualifier from the passage of {source}."
  } else {
    heading(quote, " [ambiguous]")
      + "  It fits the passage of {source} in several ways, and some of them drop a qualifier.\n"
      + "  Quote more words to show which is meant. This is one that does:"
  }

  """
    FLAGGED: {opening}
        Statement: "In rats it was not safe"
          Dropped qualifier: "not"
          Missing words: "{if quote.wording is :clipped { "In" } else { "In rats" }}", "not"


    """
}

fn Model.problems_of(self, sketch: Sketch) -> List<Text> {
  var found = List<(Int, Text)>()
  if @named(sketch.name).first_where(at => @all[at].line != sketch.line) is some(other) {
    found.push((sketch.line, "is malformed: its name is also used at line {@all[other].line}"))
  }

  for at, name in sketch.references {
    line = sketch.line_of_reference(at)
    if @named(name).is_empty() {
      found.push((line, "has an unknown reference: no entry is named {name}"))
      continue
    }

    other = @all[@named(name)[0]]
    if @target(sketch, name) is none {
      found.push((line, "has a wrong reference: {name} is a {other.sort.word}, not a source"))
    } else if @checked_wording(sketch) == :invented {
      reason = "the passage of source {other.name} doesn't have these words in this order"
      found.push((sketch.line, "is malformed: {reason}"))
    }
  }

  if sketch.has_bad_field {
    labels = if sketch.sort is :source {
      `firsthand" or "cites" or "passage`
    } else {
      sketch.sort.label
    }

    reason = "expected \"{labels}\", or \"|\" to continue the line above"
    found.push((sketch.line_of_bad_field(), "is malformed: {reason}"))
  }

  if sketch.has_leftover {
    reason = "this line continues a field that's commented out"
    found.push((sketch.line_of_leftover(), "is malformed: {reason}"))
  }

  found.map(((line, what)) => "PROBLEM: line {line}: {sketch.sort.word} {sketch.name} {what}\n")
}

pub fn Model.report(self) -> Text {
  verdicts = @verdicts()
  flags = @all.filter(sketch => @is_flagged(sketch)).map(quote => flag(quote))
  problems = @all.flat_map(sketch => @problems_of(sketch))
  faithful = @all.count(sketch => @quote_label(sketch) == " [faithful]")
  unchecked = @all.count(sketch => @quote_label(sketch) == " [unchecked]")
  "{verdicts}{flags.join("")}{problems.join("")}{if problems.is_empty() { "" } else { "\n" }}"
    + "Conclusions: {verdicts.count("STANDS")} standing, {verdicts.count("REJECTED")} rejected\n"
    + "Quotations: {faithful} faithful, {flags.size} flagged, {unchecked} unchecked\n"
    + "Problems: {problems.size}\n"
}

pub fn Model.exit_code(self) -> u8 {
  text = @report()
  if ["REJECTED:", "FLAGGED:", "PROBLEM:"].any(word => text.contains(word)) { 1 } else { 0 }
}
