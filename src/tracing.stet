// Walks from a conclusion through everything that it rests on. Each entry's references are followed
// once in a whole report, so that shared support and loops can't multiply its length.
import ./entry { Entry, Reference }

// Whether the trace goes on below an entry, and why if it doesn't.
pub type Outcome =
  | followed
  | firsthand
  | malformed
  | dead_end
  | loops_back
  | traced_above
  | own_trace

// A group has a row of its own, and its members follow one level below.
pub type Subject = single(read Reference) | group([Reference]) | member(read Reference)

// Something that the entry `referrer` refers to, `depth` levels below the conclusion. A group has
// no outcome, and nor has a reference that wasn't resolved.
pub data TraceRow { depth: Size, referrer: Size, subject: Subject, outcome: Outcome? = none }

type Progress = waiting | on_path | finished

pub type Tracer { progress: List<Progress> }

pub fn Tracer.new(entries: [Entry]) -> Tracer {
  Tracer { progress: List.filled(entries.size, Progress.waiting) }
}

type Task = visit(TraceRow) | finish(Size)

// The rows are in depth-first order. What's left to do is a list, since a notebook sets its depth.
pub fn Tracer.trace(edit self, entries: [Entry], conclusion: Size) -> List<TraceRow> {
  var rows = List<TraceRow>(), tasks = List<Task>()
  @follow(entries, conclusion, 0, edit tasks)
  while tasks.pop() is some(task) {
    match task {
      :finish(entry) => @progress[entry] = :finished
      :visit(row) => {
        target = target_of(row.subject)
        outcome = target.map(at => outcome_of(entries[at], @progress[at]))
        rows.push(TraceRow { ..row, outcome })
        if target is some(at) and outcome == :followed {
          @follow(entries, at, row.depth + 1, edit tasks)
        }
      }
    }
  }

  rows
}

// The tasks are added backward, since the last is done first.
fn Tracer.follow(edit self, entries: [Entry], referrer: Size, depth: Size, edit tasks: List<Task>) {
  from entries

  @progress[referrer] = :on_path
  tasks.push(:finish(referrer))
  for alternative in reverse entries[referrer].alternatives() {
    if alternative.size == 1 {
      tasks.push(:visit(TraceRow { depth, referrer, subject: :single(alternative[0]) }))
      continue
    }

    for member in reverse alternative {
      tasks.push(:visit(TraceRow { depth: depth + 1, referrer, subject: :member(member) }))
    }

    tasks.push(:visit(TraceRow { depth, referrer, subject: :group(alternative) }))
  }
}

fn target_of(subject: Subject) -> Size? {
  match subject {
    :single(reference) | :member(reference) => reference.target
    :group(_) => none
  }
}

fn outcome_of(entry: Entry, progress: Progress) -> Outcome {
  if entry.is_malformed { return :malformed }
  if entry.is_firsthand { return :firsthand }
  if entry.references.is_empty() { return :dead_end }
  match progress {
    :on_path => :loops_back
    _ if entry.kind is :conclusion => :own_trace
    :finished => :traced_above
    :waiting => :followed
  }
}
