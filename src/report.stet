// Lays out a survey for people to read.
import unicode
import ./adjustment { Adjustment, Fit }
import ./disputes { Dispute }
import ./doubt { Finding }
import ./lines { Line }
import ./loops { Loop }
import ./network { Network, Source, datum }
import ./saved_heights
import ./stretches { FlawedSetup, Run }
import ./survey { Survey }
import ./suspects { ErrorRange }
import ./units { DistanceMeters, HeightMeters, Millimeters }

pub fn render(survey: Survey) -> Text {
  sections = [
    section("Heights", heights_table(survey)),
    section("Stretches", stretches_table(survey.network)),
    section("Loops", loops_table(survey)),
    section("Remeasure", remeasure_list(survey)),
  ]

  sections.join("\n")
}

pub fn render_adjusted(survey: Survey, adjustment: Adjustment) -> Text {
  sections = [
    section("Adjusted heights", adjusted_heights_table(survey.network, adjustment)),
    section("Corrections", corrections_table(survey.network, adjustment)),
    section("Fit", adjustment.fit.map(fit_text) else ""),
    section("Remeasure", remeasure_list(survey)),
  ]

  sections.join("\n")
}

fn section(title: Str, body: Str) -> Text {
  if body.is_empty() { return "{title}\n  none\n" }
  "{title}\n" + body.lines().map(line => "  {line}\n").join("")
}

// The first row has the headings, which aren't shown alone.
fn table_text(rows: [List<Text>], alignments: [unicode.Align]) -> Text {
  if rows.size == 1 { "" } else { unicode.format_table(rows, alignments) }
}

fn heights_table(survey: Survey) -> Text {
  names = survey.network.names
  var rows: List<List<Text>> = [["marker", "height m", "status", "source"]]
  for node in survey.network.markers() {
    name = names[node]
    height = survey.heights.get(node) else {
      rows.push([name, "-", "unknown", "no route to a known height"])
      continue
    }

    meters = "{HeightMeters.units(height.units)}"
    if height.base == datum {
      rows.push([
        name,
        meters,
        if height.trust is :doubtful { "doubtful" } else { "given" },
        "known height",
      ])
    } else {
      rows.push([
        name,
        meters,
        height.trust.name,
        "stretch {height.link + 1} from {names[height.base]}",
      ])
    }
  }

  table_text(rows, [:left, :right])
}

fn stretches_table(network: Network) -> Text {
  var rows: List<List<Text>> = [["stretch", "day", "from", "to", "setups", "length m", "rise m"]]
  for index, link in network.links {
    :stretch(stretch) = link.source else continue
    rows.push([
      "{index + 1}",
      "{stretch.day()}",
      "{stretch.start()}",
      "{stretch.end()}",
      setup_numbers(stretch),
      "{DistanceMeters.units(link.length)}",
      signed(HeightMeters.units(link.rise)),
    ])
  }

  table_text(rows, [:left, :left, :left, :left, :left, :right, :right])
}

fn loops_table(survey: Survey) -> Text {
  var rows: List<List<Text>> = [
    ["loop", "length m", "miss mm", "allowed mm", "result", "route [stretch]"],
  ]
  for circuit in survey.whole_book_loops { rows.push(loop_row(rows.size, survey.network, circuit)) }
  for circuit in survey.retest_misses { rows.push(loop_row(rows.size, survey.network, circuit)) }
  table_text(rows, [:left, :right, :right, :right])
}

fn loop_row(number: Int, network: Network, circuit: Loop) -> List<Text> {
  [
    "{number}",
    "{DistanceMeters.units(circuit.length)}",
    signed(Millimeters.units(circuit.miss)),
    "{Millimeters.units(circuit.allowed)}",
    if circuit.closes() { "closes" } else { "MISSES" },
    route_text(network, circuit),
  ]
}

fn route_text(network: Network, circuit: Loop) -> Text {
  var text = copy network.names[network.end_of(circuit.steps[0].reversed())]
  for step in circuit.steps {
    way = if network.links[step.link].source is :known(_) { "known" } else { "{step.link + 1}" }
    text += " [{way}] {network.names[network.end_of(step)]}"
  }

  text
}

fn adjusted_heights_table(network: Network, adjustment: Adjustment) -> Text {
  var rows: List<List<Text>> = [["marker", "height m", "status"]]
  rows.append(saved_heights.rows(network, adjustment, no_height: "-"))
  table_text(rows, [:left, :right])
}

fn corrections_table(network: Network, adjustment: Adjustment) -> Text {
  var rows: List<List<Text>> = [["stretch", "from", "to", "rise m", "correction mm", "use"]]
  for index, link in network.links {
    correction = adjustment.corrections[index] else continue
    rows.push([
      "{index + 1}",
      network.names[link.from],
      network.names[link.to],
      signed(HeightMeters.units(link.rise)),
      correction.units().map(units => signed(Millimeters.units(units))) else "-",
      if correction is :used(_) { "used" } else { "left out" },
    ])
  }

  table_text(rows, [:left, :left, :left, :right, :right])
}

fn fit_text(fit: Fit) -> Text {
  "{Millimeters.units(fit.error)} mm in 1 {fit.weighting.unit}, with {fit.spare_count} spare"
}

fn remeasure_list(survey: Survey) -> Text {
  var text = ""
  for due in survey.remeasure {
    text += match due {
      :link(link) => link_entry(survey.network, link, survey.findings[link])
      :loose_run(run) => loose_entry(run)
      :flawed_setup(setup) => flawed_entry(setup)
      :missed_line(line) => line_entry(line)
      :group_without_heights(link) => group_entry(link)
    }
  }

  text
}

fn entry(heading: Str, reasons: [Text]) -> Text {
  var text = "{heading}\n"
  for reason in reasons { text.add("  {reason}\n") }
  text
}

fn link_entry(network: Network, link: Size, finding: Finding) -> Text {
  source = network.links[link].source
  heading = match source {
    :stretch(stretch) => "stretch {link + 1}, {run_text(stretch)}"
    :known(known) => "the known height of {known.name}"
  }

  var reasons = List<Text>()
  if loops_reason(finding, source) is some(reason) { reasons.push(reason) }
  entry(heading, reasons + finding.disputes.map(dispute_text))
}

fn loops_reason(finding: Finding, source: Source) -> Text? {
  if finding.fails_retest {
    return "it's on a loop that misses without the other suspects"
  }

  match finding.verdict {
    :cleared => none
    :on_no_loop => "no loop checks it"
    :explains_misses(errors) => "its loops would close if {correction_text(errors, source)}"
    :among_several => "it's on a loop that misses, and no single error explains the misses there"
  }
}

fn correction_text(errors: ErrorRange, source: Source) -> Text {
  // A range that explains a miss doesn't include zero, so both ends have one sign.
  is_too_great = errors.low > 0
  (least, most) = if is_too_great { (errors.low, errors.high) } else { (-errors.high, -errors.low) }
  amount = "{Millimeters.units(least)} to {Millimeters.units(most)} mm"
  match source {
    :stretch(_) => "its rise were {amount} " + if is_too_great { "lower" } else { "higher" }
    // This link runs down to the datum, so its rise is minus the height.
    :known(_) => "it were {amount} " + if is_too_great { "higher" } else { "lower" }
  }
}

fn dispute_text(dispute: Dispute) -> Text {
  Dispute { setup_number, lowest, highest, culprit } = dispute
  numbers = "{min(lowest.number, highest.number)} and {max(lowest.number, highest.number)}"
  spread = Millimeters.units(Int(highest.reading) - lowest.reading)
  text = "setup {setup_number}: {lowest.side.name}sights {numbers} differ by {spread} mm"
  if culprit is some(number) {
    "{text}, and sighting {number} would explain the miss"
  } else {
    text
  }
}

fn loose_entry(run: Run) -> Text {
  var reasons = List<Text>()
  if run.start().is_temporary {
    reasons.push(
      "{run.start()} is temporary, and no usable setup just before it that day leads there"
    )
  }

  if run.end().is_temporary {
    reasons.push(
      "{run.end()} is temporary, and no usable setup just after it that day goes on from there"
    )
  }

  noun = if run.legs.size == 1 { "setup" } else { "setups" }
  entry("{noun} {setup_numbers(run)}, {run_text(run)} (not used)", reasons)
}

fn flawed_entry(setup: FlawedSetup) -> Text {
  reason = match setup.flaw {
    :missing(side) => "it has no {side.name}sight"
    :mixed_markers(side) => "its {side.name}sights name different markers"
  }

  entry("setup {setup.number} on {setup.day} (not used)", [reason])
}

fn line_entry(line: Line) -> Text {
  miss = Millimeters.units(line.circuit.miss.abs())
  allowed = Millimeters.units(line.circuit.allowed)
  entry("stretch {line.first_link + 1} and the rest of its line", [
    "out and back it misses by {miss} mm, where {allowed} mm is allowed",
  ])
}

fn group_entry(link: Size) -> Text {
  entry("stretch {link + 1} and those joined to it", ["no route to a known height"])
}

fn run_text(run: Run) -> Text { "{run.start()} to {run.end()} on {run.day()}" }

fn setup_numbers(run: Run) -> Text {
  first = run.legs[0].setup_number
  last = run.legs[run.legs.size - 1].setup_number
  if first == last { "{first}" } else { "{first}-{last}" }
}

fn signed<D: Decimal>(amount: D) -> Text {
  if amount.units > 0 { "+{amount.text()}" } else { amount.text() }
}
