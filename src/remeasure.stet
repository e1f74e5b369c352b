// Makes the Remeasure list. Both what's printed and the exit code go by it alone.
import ./doubt { Finding }
import ./lines { Line }
import ./stretches { FlawedSetup, Run }

pub type Entry =
  | link(Size)  // It's in doubt, or no loop checks it.
  | loose_run(Run)
  | flawed_setup(FlawedSetup)
  | missed_line(Frozen<Line>)    // It's behind a pointer, so that every entry is small.
  | group_without_heights(Size)  // It's known by its first link.

// The entries, in the order that they're printed.
pub fn list(
  findings: [Finding],
  take loose: List<Run>,
  flawed: [FlawedSetup],
  take missed_lines: List<Line>,
  groups_without_heights: [Size],
) -> List<Entry> {
  claim every link, finding in findings {
    result.has(:link(link)) == (finding.trust() is not :checked)
  }

  claim loose_runs_in(result) == old loose and flawed_setups_in(result) == flawed
  claim every entry in result {
    if entry is :missed_line(line) { (old missed_lines).has(line) }
  }

  claim every link in groups_without_heights { result.has(:group_without_heights(link)) }
  claim if result.is_empty() { groups_without_heights.is_empty() }

  var entries = due_links(findings).map(link => Entry.link(link))
  for run in take loose { entries.push(:loose_run(run)) }
  for setup in flawed { entries.push(:flawed_setup(setup)) }
  for line in take missed_lines { entries.push(:missed_line(Frozen.of(line))) }
  for link in groups_without_heights { entries.push(:group_without_heights(link)) }
  entries
}

fn due_links(findings: [Finding]) -> List<Size> {
  claim every link, finding in findings { result.has(link) == (finding.trust() is not :checked) }

  var due = List
    .filled_by(findings.size, link => Size(link))
    .filter(link => findings[link].trust() is not :checked)
  due.sort_by_int(link => Int(urgency(findings[link])))
  due
}

// Why a link is listed. The strongest evidence of a bad reading comes first.
type Urgency =
  | culprit_named
  | explains_misses
  | among_several
  | fails_retest
  | repeats_differ
  | on_no_loop

fn urgency(finding: Finding) -> Urgency {
  if finding.disputes.any(dispute => dispute.culprit is not none) { return :culprit_named }
  if finding.fails_retest { return :fails_retest }
  match finding.verdict {
    :explains_misses(_) => :explains_misses
    :among_several => :among_several
    :cleared | :on_no_loop => if finding.disputes.is_empty() {
      :on_no_loop
    } else {
      :repeats_differ
    }
  }
}

// The rest of this file defines the claims' terms.

pub spec fn loose_runs_in(entries: [Entry]) -> [Run] {
  entries.filter_map(entry => if entry is :loose_run(run) { run } else { none })
}

pub spec fn flawed_setups_in(entries: [Entry]) -> [FlawedSetup] {
  entries.filter_map(entry => if entry is :flawed_setup(setup) { setup } else { none })
}
