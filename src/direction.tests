// Walking a stretch the other way only changes its sign.
import ./adjustment { Weighting }
import ./fieldwork {
  CarefulSurvey, Known, Pair, Walk, book_of, simple_walk, walks_between, walks_with,
}
import ./fixtures { usual }
import ./printout { printed_adjustment, report_of, rows_of, section_of }
import ./survey { Survey, Tolerances }
import ./valleys { Valley }

test "a book that's walked from its end has the same stretches, with the other sign" (
  walks: List<Walk>,
) {
  out = Survey.of(book_of(walks, [none; 5]), usual).network
  home = Survey.of(book_of(walks.reversed().map(walk => walk.reversed()), [none; 5]), usual).network
  expect out.links.size == walks.size
  expect home.links.reversed()
      .map(link => (home.names[link.to], home.names[link.from], -link.rise, link.length))
    == out.links.map(link => (out.names[link.from], out.names[link.to], link.rise, link.length))
}

// All that a survey shows which has no direction.
fn without_signs(survey: Survey) -> List<Text> {
  names = survey.network.names
  heights = survey.heights.map((node, height) => {
    "{names[node]} {height.units} {height.trust.name} by {height.link} from {names[height.base]}"
  })

  circuits = (survey.whole_book_loops + survey.retest_misses).map(circuit => {
    "{circuit.steps.map(step => step.link).sorted()} {circuit.miss.abs()} of {circuit.allowed}"
  })

  heights.sorted()
    + circuits
    + survey.findings.map(finding => "{finding.trust().name} {finding.disputes.size}")
}

fn expect_only_signs_change(walks: [(Walk, Bool)], known: Known, tolerances: Tolerances) {
  before = Survey.of(book_of(walks.map(((walk, _)) => walk), known), tolerances)
  turned = walks.map(((walk, is_turned)) => if is_turned { walk.reversed() } else { walk })
  after = Survey.of(book_of(turned, known), tolerances)
  for i, (_, is_turned) in walks {
    expect after.network.links[i].rise
      == before.network.links[i].rise * if is_turned { -1 } else { 1 }
  }

  expect without_signs(after) == without_signs(before)
}

test "reversing any of the stretches changes only their signs" (
  walks: List<(Walk, Bool)>,
  known: Known,
) {
  expect_only_signs_change(walks, known, usual)
}

test "reversing stretches changes only their signs, even when the rest has to be tested" (
  pairs: List<Pair>,
  is_turned: [Bool; 16],
  known: Known,
) {
  walks = walks_between(pairs)
  expect_only_signs_change(
    List.filled_by(walks.size, i => (walks[i], is_turned[i % 16])),
    known,
    usual,
  )
}

// Each stretch is tried both ways.
fn either_way(walks: [Walk]) -> List<(Walk, Bool)> { walks.map(walk => (walk, each(false, true))) }

test "a stretch's direction doesn't choose between two loops of as many setups" {
  walks = [
    simple_walk(:a, :b, 1),
    simple_walk(:d, :e, 2),
    simple_walk(:b, :e, 4, 2),
    simple_walk(:a, :d, 8, 2),
    simple_walk(:d, :b, 16),
  ]
  expect_only_signs_change(either_way(walks), [none; 5], usual)
}

test "a stretch's direction doesn't choose between two routes to a height" {
  walks = [
    simple_walk(:b, :c, 1),
    simple_walk(:a, :b, 2),
    simple_walk(:a, :c, 4),
    simple_walk(:b, :d, 8),
    simple_walk(:c, :d, 16),
  ]
  expect_only_signs_change(either_way(walks), [0, none, none, none, none], usual)
}

// The Remeasure list, less each stretch's ends and whether its rise is too high or too low.
fn without_directions(report: Str) -> List<Text> {
  section_of(report, "Remeasure").lines().map(line => {
    if line.contains(" on 2026") { copy line.cut(',').0 } else { line.replace("higher", "lower") }
  })
}

test "reversing stretches changes neither what's in doubt nor which lines are listed" (
  valley: Valley,
  is_turned: [Bool; 8],
) {
  before = report_of(valley.text())
  after = report_of(valley.text(is_turned))
  expect without_directions(after) == without_directions(before)
}

test "walking any of a book's stretches the other way changes no printed height, nor the fit" (
  work: CarefulSurvey,
  blunder: (u8, i16)?,
  is_turned: [Bool; 16],
  weighting: Weighting,
) {
  walks = walks_with(work, blunder)
  turned =
    List.filled_by(walks.size, i => if is_turned[i % 16] { walks[i].reversed() } else { walks[i] })
  before = printed_adjustment(walks, work.known(), weighting)
  after = printed_adjustment(turned, work.known(), weighting)
  expect rows_of(after, "Adjusted heights").sorted() == rows_of(before, "Adjusted heights").sorted()
  expect section_of(after, "Fit") == section_of(before, "Fit")
}
