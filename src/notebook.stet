// Reads a whole notebook, and resolves the names by which its entries refer to each other.
part names

import ./entry { Entry }
import ./outline { Block, Problem, has_problem_at }
import ./quotation { Finding, is_true_finding }

// The problems are in the order of their lines.
pub data Notebook { entries: List<Entry>, problems: List<Problem> }

spec fn has_problem_in(problems: [Problem], block: Block) -> Bool {
  any problem in problems { block.has_line(problem.line) }
}

// Each entry comes from a block, which has a problem if the entry is malformed, and at each of its
// leftovers. A block that gives no entry has a problem too.
spec fn account_for(entries: [Entry], problems: [Problem], blocks: [Block]) -> Bool {
  (every each in entries {
    any block in blocks {
      each.is_from(block)
        and (not each.is_malformed or has_problem_in(problems, block))
        and every line in block.leftovers { each.is_malformed and has_problem_at(problems, line) }
    }
  })
    and every block in blocks {
      block.is_empty()
        or has_problem_in(problems, block)
        or any each in entries { each.is_from(block) }
    }
}

// Whether a well-formed quote has been compared with the passage of its own source, if that's
// well-formed and has one. Any other finding comes from that passage too.
spec fn is_checked(quote: Entry, entries: [Entry]) -> Bool {
  if quote.kind is not :quote { return quote.finding is :unchecked }
  at = quote.references.first()?.target else return quote.finding is :unchecked
  source = entries.get(at) else return quote.finding is :unchecked
  passage = source.passage else return quote.finding is :unchecked
  if quote.finding is :unchecked { return quote.is_malformed or source.is_malformed }
  is_true_finding(quote.finding, quote.text, passage)
    and quote.is_malformed == (quote.finding is :absent)
}

pub fn parse(input: [u8]) -> Notebook {
  claim account_for(result.entries, result.problems, outline.blocks(input))
  claim are_all_settled(result.entries, result.problems)
  claim are_namesakes_malformed(result.entries)
  claim every each in result.entries { is_checked(each, result.entries) }
  claim every at in 1..result.problems.size {
    result.problems[at - 1].line <= result.problems[at].line
  }

  var problems = List<Problem>()
  var entries = read_entries(outline.blocks(input), edit problems)
  spec blocks = outline.blocks(input)
  positions = index_names(edit entries, edit problems)
  prove account_for(entries, problems, blocks)
  resolve_references(edit entries, positions, edit problems)
  prove account_for(entries, problems, blocks)
  check_quotations(edit entries, edit problems)
  prove account_for(entries, problems, blocks)
  problems.sort_by(problem => problem.line)
  Notebook { entries, problems }
}

fn read_entries(blocks: [Block], edit problems: List<Problem>) -> List<Entry> {
  claim account_for(result, problems, blocks)
  claim every each in result { each.is_unresolved() }

  blocks.filter_map(block => entry.parse(block, edit problems))
}

// Whether `now` is `was`, apart from its finding, and from being found malformed with a problem at
// its heading.
spec fn is_only_judged(was: Entry, now: Entry, problems: [Problem]) -> Bool {
  identical(now, Entry { ..was, finding: now.finding, is_malformed: now.is_malformed })
    and (now.is_malformed == was.is_malformed
      or (now.is_malformed and has_problem_at(problems, now.line)))
}

spec fn are_only_judged(was: [Entry], now: [Entry], problems: [Problem]) -> Bool {
  now.size == was.size and every at in 0..now.size { is_only_judged(was[at], now[at], problems) }
}

// A quote whose words aren't in its source's passage is malformed, so that it supports nothing.
fn check_quotations(edit entries: List<Entry>, edit problems: List<Problem>) {
  proved require every each in entries { each.finding is :unchecked }
  claim every each in entries { is_checked(each, entries) }
  claim are_only_judged(old entries, entries, problems) and (old problems).is_prefix_of(problems)

  for at in 0..entries.size {
    if entries[at].kind is not :quote or entries[at].is_malformed { continue }
    source = entries[at].references[0].target else continue
    entries[at].finding = finding_for(entries[at], entries[source])
    if entries[at].finding is :absent {
      message = "the passage of {entries[source].title()} doesn't have these words in this order"
      problem = Problem { line: entries[at].line, message }
      entries[at].mark_malformed(problem, edit problems)
    }
  }
}

fn finding_for(quote: Entry, source: Entry) -> Finding {
  if source.passage is some(passage) and not source.is_malformed {
    quotation.check(quote.text, passage)
  } else {
    :unchecked
  }
}
