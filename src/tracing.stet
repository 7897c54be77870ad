// Walks from a conclusion through everything that it rests on. Each entry's references are followed
// once in a whole report, so that shared support and loops can't multiply its length.
import ./entry { Entry }

// Whether the trace goes on below an entry, and why if it doesn't.
pub type Outcome =
  | followed
  | firsthand
  | malformed
  | dead_end
  | loops_back
  | traced_above
  | own_trace

// The reference at position `reference` in the entry `referrer`, which is `depth` links below the
// conclusion. It has no outcome if it wasn't resolved.
pub data Step { depth: Size, referrer: Size, reference: Size, outcome: Outcome? }

type Progress = waiting | on_path | finished

pub type Tracer { progress: List<Progress> }

pub fn Tracer.new(entries: [Entry]) -> Tracer {
  Tracer { progress: List.filled(entries.size, Progress.waiting) }
}

data Visit { entry: Size, next_reference: Size = 0 }

// The steps are in depth-first order. The path is a list, since a notebook sets its depth.
pub fn Tracer.trace(edit self, entries: [Entry], conclusion: Size) -> List<Step> {
  var steps = List<Step>(), path: List<Visit> = [Visit { entry: conclusion }]
  @progress[conclusion] = :on_path
  while path.pop() is some(visit) {
    reference = entries[visit.entry].references.get(visit.next_reference) else {
      @progress[visit.entry] = :finished
      continue
    }

    outcome = reference.target.map(target => outcome_of(entries[target], @progress[target]))
    steps.push(Step {
      depth: path.size,
      referrer: visit.entry,
      reference: visit.next_reference,
      outcome,
    })

    path.push(Visit { ..visit, next_reference: visit.next_reference + 1 })
    if reference.target is some(target) and outcome == :followed {
      @progress[target] = :on_path
      path.push(Visit { entry: target })
    }
  }

  steps
}

fn outcome_of(entry: Entry, progress: Progress) -> Outcome {
  if entry.is_malformed { return :malformed }
  if entry.is_firsthand { return :firsthand }
  if entry.references.is_empty() { return :dead_end }
  match progress {
    :on_path => :loops_back
    _ if entry.kind is :conclusion => :own_trace
    :finished => :traced_above
    :waiting => :followed
  }
}
