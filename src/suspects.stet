// Narrows the loops that miss down to the links that could be to blame.
//
// Each loop through a link limits what that link's error can be, if it's the only bad one. A link
// explains a group of missed loops if it's on all of them, and one error fits every loop that it's
// on, including those that close. Just being on a loop that closes doesn't clear a link, since a
// long loop allows an error that a short one doesn't.
import graph
import ./loops { Loop, are_distinct }
import ./network { Step }

// By how much a link's rise may be too great, in instrument units. It may be empty.
pub data ErrorRange { low: Int, high: Int }

const any_error = ErrorRange { low: Int.min_value(), high: Int.max_value() }

pub fn ErrorRange.has(self, error: Int) -> Bool { @low <= error <= @high }
fn ErrorRange.is_empty(self) -> Bool { @low > @high }

fn ErrorRange.overlap(self, other: ErrorRange) -> ErrorRange {
  ErrorRange { low: max(@low, other.low), high: min(@high, other.high) }
}

// The errors in this step's link whose correction would leave the loop closed.
fn errors_that_fit(circuit: Loop, step: Step) -> ErrorRange {
  error = if step.is_reversed { -circuit.miss } else { circuit.miss }
  ErrorRange { low: error - circuit.allowed, high: error + circuit.allowed }
}

pub type Verdict =
  | on_no_loop
  | cleared
  | explains_misses(ErrorRange)
  | among_several  // No one link explains its group of missed loops.

pub table Verdict.is_blamed(self) -> Bool {
  :on_no_loop or :cleared               => false
  :explains_misses(_) or :among_several => true
}

// What the loops through one link say about it.
type Evidence {
  closed_count: Int = 0,
  missed_count: Int = 0,
  fits_closed: ErrorRange = any_error,
  fits_all: ErrorRange = any_error,
}

// Returns a verdict for each link.
pub fn judge(link_count: Size, circuits: [Loop]) -> List<Verdict> {
  proved require every circuit in circuits { are_distinct(circuit.steps) }
  claim result.size == link_count

  // One bad link is always named, with a range that has its error.
  claim every bad in 0..link_count {
    every error: Int {
      if is_only_cause(circuits, bad, error) {
        result[bad] is :explains_misses(range) and range.has(error)
      }
    }
  }

  evidence = gather_evidence(link_count, circuits)
  var verdicts = evidence.map(each => if each.closed_count + each.missed_count == 0 {
    Verdict.on_no_loop
  } else {
    Verdict.cleared
  })

  groups = group_missed(circuits)
  for index, group in groups {
    invariant verdicts.size == link_count
    invariant every bad in 0..link_count {
      every error: Int {
        if index > 0 and is_only_cause(circuits, bad, error) {
          verdicts[bad] == :explains_misses(evidence[bad].fits_all)
        }
      }
    }

    explanations = group[0].steps.filter(step => {
      evidence[step.link].missed_count == group.size and not evidence[step.link].fits_all.is_empty()
    })

    prove every bad in 0..link_count {
      every error: Int {
        if is_only_cause(circuits, bad, error) {
          any step in explanations { step.link == bad }
        }
      }
    } by {
      prove group == missed_in(circuits)
      prove evidence[bad].missed_count == group.size
      prove evidence[bad].fits_all.has(error)
      prove is_on(group[0], bad)
    }

    for i, step in explanations {
      invariant verdicts.size == link_count
      invariant every done in explanations[..i] {
        verdicts[done.link] == :explains_misses(evidence[done.link].fits_all)
      }

      verdicts[step.link] = :explains_misses(evidence[step.link].fits_all)
    }

    if explanations.is_empty() {
      for step in group.flat_map(circuit => uncleared_steps(circuit, evidence)) {
        verdicts[step.link] = :among_several
      }
    }
  }

  verdicts
}

fn gather_evidence(link_count: Size, circuits: [Loop]) -> List<Evidence> {
  proved require every circuit in circuits { are_distinct(circuit.steps) }
  claim result.size == link_count
  claim every link, its in result {
    its.missed_count == missed_in(circuits).count(circuit => is_on(circuit, link))
  }

  claim every link, its in result {
    every error: Int {
      if every circuit in circuits { fits_error(circuit, link, error) } { its.fits_all.has(error) }
    }
  }

  var evidence = List.filled(link_count, Evidence {})
  for circuit in circuits {
    invariant every link, its in evidence {
      every error: Int {
        if every each in circuits { fits_error(each, link, error) } { its.fits_all.has(error) }
      }
    }

    spec earlier = evidence
    for i, step in circuit.steps {
      invariant every link, its in evidence {
        its.missed_count
          == earlier[link].missed_count
            + Int(misses(circuit) and any done in circuit.steps[..i] { done.link == link })
      }

      fits = errors_that_fit(circuit, step)
      edit link = evidence[step.link]
      link.fits_all = link.fits_all.overlap(fits)
      if circuit.closes() {
        link.closed_count += 1
        link.fits_closed = link.fits_closed.overlap(fits)
      } else {
        link.missed_count += 1
      }
    }
  }

  evidence
}

// Missed loops that share a link are in one group, since they may share a cause.
fn group_missed(circuits: [Loop]) -> List<List<Loop>> {
  claim every link: Size {
    if missed_in(circuits).size > 0
        and every circuit in missed_in(circuits) { is_on(circuit, link) } {
      result.size == 1 and result[0] == missed_in(circuits)
    }
  }

  missed = circuits.filter(circuit => not circuit.closes())
  prove missed == missed_in(circuits)
  var related = graph.UnionFind.new(), first_loop_on = Map<Size, Size>()
  for index, circuit in missed {
    invariant every j in 0..index {
      every step in missed[j].steps {
        first_loop_on.get(step.link) is some(first)
          and related.smallest_in_set(j) == related.smallest_in_set(first)
      }
    }

    for i, step in circuit.steps {
      invariant every j in 0..index {
        every done in missed[j].steps {
          first_loop_on.get(done.link) is some(first)
            and related.smallest_in_set(j) == related.smallest_in_set(first)
        }
      }

      invariant every done in circuit.steps[..i] {
        first_loop_on.get(done.link) is some(first)
          and related.smallest_in_set(index) == related.smallest_in_set(first)
      }

      _ = related.union(index, first_loop_on.get_or_insert(step.link, index))
    }
  }

  spec is_one_group = every j in 0..missed.size {
    related.smallest_in_set(j) == related.smallest_in_set(0)
  }

  prove every link: Size {
    if every circuit in missed { is_on(circuit, link) } { is_one_group }
  }

  spec root = related.smallest_in_set(0)
  var groups = Map<Size, List<Loop>>()
  for index, circuit in missed {
    invariant if is_one_group {
      every j in 0..missed.size { related.smallest_in_set(j) == root }
    }

    invariant if is_one_group {
      groups.size == min(index, 1)
        and every key, group in groups { key == root and group == missed[..index] }
    }

    groups.get_or_insert(related.find(index), []).push(circuit)
  }

  groups.values()
}

// The steps of a missed loop that the closed loops don't vouch for. If they vouch for all of them,
// errors must have canceled out somewhere, so none is cleared.
fn uncleared_steps(missed: Loop, evidence: [Evidence]) -> List<Step> {
  steps = missed.steps.filter(step => {
    not errors_that_fit(missed, step).overlap(evidence[step.link].fits_closed).is_empty()
  })

  if steps.is_empty() { missed.steps } else { steps }
}

// The rest of this file defines the claims' terms.

// Some loops miss, but all would close if this link's rise were less by `error`. The other links
// needn't be perfect.
pub spec fn is_only_cause(circuits: [Loop], link: Int, error: Int) -> Bool {
  (any circuit in circuits { misses(circuit) }) and every circuit in circuits {
    fits_error(circuit, link, error) and (is_on(circuit, link) or not misses(circuit))
  }
}

spec fn fits_error(circuit: Loop, link: Int, error: Int) -> Bool {
  every step in circuit.steps {
    step.link != link
      or -circuit.allowed
        <= circuit.miss - (if step.is_reversed { -error } else { error })
        <= circuit.allowed
  }
}

spec fn is_on(circuit: Loop, link: Int) -> Bool {
  any step in circuit.steps { step.link == link }
}

spec fn misses(circuit: Loop) -> Bool {
  circuit.miss < -circuit.allowed or circuit.miss > circuit.allowed
}

spec fn missed_in(circuits: [Loop]) -> [Loop] { circuits.filter(circuit => misses(circuit)) }
