import ./doubt { Finding }
import ./survey { out_and_back }

test "repeats may differ by the tolerance, and no more" {
  expect not out_and_back("back 3 A 2.0005 30").needs_remeasuring()
  disputed = out_and_back("back 3 A 2.00051 30")
  expect disputed.needs_remeasuring()
  expect disputed.findings[0]
    is Finding { verdict: :cleared, disputes: [Dispute { culprit: none, .. }], fails_retest: false }
}

test "a loop picks out the bad one of two repeats" {
  survey =
    out_and_back(each("back 3 A 2.1 30", "back 3 A 1.9 30", "fore 3 B 1.1 30", "fore 3 B 0.9 30"))
  expect survey.findings[0].disputes is [Dispute { setup_number: 1, culprit: some(3), .. }]
}
