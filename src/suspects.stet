// Narrows the loops that miss down to the links that could be to blame.
//
// Each loop through a link limits what that link's error can be, if it's the only bad one. A link
// explains a group of missed loops if it's on all of them, and one error fits every loop that it's
// on, including those that close. Just being on a loop that closes doesn't clear a link, since a
// long loop allows an error that a short one doesn't.
import graph
import ./loops { Loop }
import ./network { Step }

// By how much a link's rise may be too great, in instrument units. It may be empty.
pub data ErrorRange { low: Int, high: Int }

const any_error = ErrorRange { low: Int.min_value(), high: Int.max_value() }

pub fn ErrorRange.has(self, error: Int) -> Bool { @low <= error <= @high }
fn ErrorRange.is_empty(self) -> Bool { @low > @high }

fn ErrorRange.overlap(self, other: ErrorRange) -> ErrorRange {
  ErrorRange { low: max(@low, other.low), high: min(@high, other.high) }
}

// The errors in this step's link whose correction would leave the loop closed.
fn errors_that_fit(circuit: Loop, step: Step) -> ErrorRange {
  error = if step.is_reversed { -circuit.miss } else { circuit.miss }
  ErrorRange { low: error - circuit.allowed, high: error + circuit.allowed }
}

pub type Verdict =
  | on_no_loop
  | cleared
  | explains_misses(ErrorRange)
  | among_several  // No one link explains its group of missed loops.

// What the loops through one link say about it.
type Evidence {
  closed_count: Int = 0,
  missed_count: Int = 0,
  fits_closed: ErrorRange = any_error,
  fits_all: ErrorRange = any_error,
}

// Returns a verdict for each link.
pub fn judge(link_count: Size, circuits: [Loop]) -> List<Verdict> {
  evidence = gather_evidence(link_count, circuits)
  var verdicts = evidence.map(each => if each.closed_count + each.missed_count == 0 {
    Verdict.on_no_loop
  } else {
    Verdict.cleared
  })

  for group in group_missed(circuits) {
    explanations = group[0].steps.filter(step => {
      evidence[step.link].missed_count == group.size and not evidence[step.link].fits_all.is_empty()
    })

    for step in explanations {
      verdicts[step.link] = :explains_misses(evidence[step.link].fits_all)
    }

    if explanations.is_empty() {
      for step in group.flat_map(circuit => uncleared_steps(circuit, evidence)) {
        verdicts[step.link] = :among_several
      }
    }
  }

  verdicts
}

fn gather_evidence(link_count: Size, circuits: [Loop]) -> List<Evidence> {
  var evidence = List.filled(link_count, Evidence {})
  for circuit in circuits {
    for step in circuit.steps {
      fits = errors_that_fit(circuit, step)
      edit link = evidence[step.link]
      link.fits_all = link.fits_all.overlap(fits)
      if circuit.closes() {
        link.closed_count += 1
        link.fits_closed = link.fits_closed.overlap(fits)
      } else {
        link.missed_count += 1
      }
    }
  }

  evidence
}

// Missed loops that share a link are in one group, since they may share a cause.
fn group_missed(circuits: [Loop]) -> List<List<Loop>> {
  missed = circuits.filter(circuit => not circuit.closes())
  var related = graph.UnionFind.new(), first_loop_on = Map<Size, Size>()
  for index, circuit in missed {
    for step in circuit.steps {
      _ = related.union(index, first_loop_on.get_or_insert(step.link, index))
    }
  }

  var groups = Map<Size, List<Loop>>()
  for index, circuit in missed { groups.get_or_insert(related.find(index), []).push(circuit) }
  groups.values()
}

// The steps of a missed loop that the closed loops don't vouch for. If they vouch for all of them,
// errors must have canceled out somewhere, so none is cleared.
fn uncleared_steps(missed: Loop, evidence: [Evidence]) -> List<Step> {
  steps = missed.steps.filter(step => {
    not errors_that_fit(missed, step).overlap(evidence[step.link].fits_closed).is_empty()
  })

  if steps.is_empty() { missed.steps } else { steps }
}
