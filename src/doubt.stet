// What's been found about each link, and whether that puts it in doubt.
import ./disputes { Dispute, disputes_in }
import ./loops { Tolerance }
import ./network { Link }
import ./suspects { Verdict }

// From best to worst.
pub type Trust = checked | unchecked | doubtful

// What the loops and the repeated sightings say about one link.
pub data Finding {
  verdict: Verdict,  // By the loops of the whole book.
  disputes: List<Dispute>,
  fails_retest: Bool = false,  // It's blamed only once the other suspects are left out.
}

pub fn Finding.of(link: Link, verdict: Verdict, allowed_spread: Tolerance) -> Finding {
  claim verdict is :on_no_loop or result.verdict == verdict

  match link.source {
    :stretch(stretch) => Finding {
      verdict,
      disputes: disputes_in(stretch, verdict, allowed_spread),
    }
    // A known height is believed until a loop contradicts it.
    :known(_) => Finding {
      verdict: if verdict is :on_no_loop { :cleared } else { verdict },
      disputes: [],
    }
  }
}

pub fn Finding.is_in_doubt(self) -> Bool {
  @verdict.is_blamed() or @fails_retest or not @disputes.is_empty()
}

pub fn Finding.trust(self) -> Trust {
  if @is_in_doubt() { :doubtful } else if @verdict is :on_no_loop { :unchecked } else { :checked }
}

// They're in order, and include those that no loop checks.
pub fn links_not_in_doubt(findings: [Finding]) -> List<Size> {
  claim every link in result {
    link < findings.size and findings[link].trust() is not :doubtful
  }

  claim every link, finding in findings { finding.trust() is :doubtful or result.has(link) }

  List.filled_by(findings.size, link => Size(link)).filter(link => not findings[link].is_in_doubt())
}
