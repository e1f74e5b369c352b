// Each stretch and known height is tested on its shortest loop, which allows the least error.
import ./fieldwork { Known, Walk, book_of, simple_walk }
import ./fixtures { Place, usual }
import ./printout { corrects, printed, reasons_for, report_of }
import ./survey { Survey }

test "a short route between known heights that misses is found, in whatever order the heights are given" {
  // A to B is 40 m long and 2 mm wrong. A to C is over 1 km, which allows that much.
  known = each("known A 0; known B 0; known C 0", "known A 0; known C 0; known B 0")
  text = report_of(
    "{known}; setup; back 1 A 0.002 10; fore 2 ~T 0 10; setup; back 3 ~T 0 10; fore 4 B 0 10; setup; back 5 B 0 500; fore 6 C 0 500"
  )
  expect text.contains("0.80  MISSES")
  expect corrects(reasons_for(text, "stretch 1,"), 200)
}

test "a loop that misses is found, though a longer one around it was leveled first" {
  // Four cells in a row. The last is 6 mm wrong, where it allows 4.47 mm and the rim 6.63 mm.
  var text = ""
  for i, word in "AB BC CD DE EF FG GH HI IJ JK KA BJ CI DH".words().list() {
    text += "setup; back {2 * i} {word[..1]} {if word == "EF" { "0.006" } else { "0" }} 125;"
    text += "fore {2 * i + 1} {word[1..]} 0 125;"
  }

  expect corrects(reasons_for(report_of(text), "stretch 5,"), 600)
}

// The markers at the ends of a stretch or a known height, and its length in centimeters.
data Span { from: Text, to: Text, length: Int }

// They're in the order of the survey's links.
fn spans_of(walks: [Walk], known: Known) -> List<Span> {
  walks.map(walk => Span {
    from: walk.from.name,
    to: walk.to.name,
    length: walk.stations.sum(station => 2 * Int(station.distance)),
  })
    + Place.all
      .filter(place => known[Int(place)] is not none)
      .map(place => Span { from: place.name, to: "(datum)", length: 0 })
}

// The length of the shortest of all the loops that could be drawn through one span.
fn shortest_loop_through(spans: [Span], chosen: Int) -> Int? {
  var least = Map<Text, Int>()
  least[spans[chosen].from] = spans[chosen].length
  for _ in Place.all {
    for index, span in spans {
      if index == chosen { continue }
      for (here, there) in [(span.from, span.to), (span.to, span.from)] {
        length = (least.get(here) else continue) + span.length
        if length < (least.get(there) else Int.max_value()) { least[there] = length }
      }
    }
  }

  least.get(spans[chosen].to)
}

test "each stretch and known height is listed on the shortest loop that it could be on" (
  walks: List<Walk>,
  known: Known,
) {
  found = Survey.of(book_of(walks, known), usual)
  spans = spans_of(walks, known)
  for link in 0..spans.size {
    through = found.whole_book_loops.filter(circuit => circuit.steps.any(step => step.link == link))
    expect through.map(circuit => circuit.length).min() == shortest_loop_through(spans, link)
  }

  // None is listed twice.
  expect Set.of(
    found.whole_book_loops.map(circuit => circuit.steps.map(step => step.link).sorted())
  ).size == found.whole_book_loops.size
}

test "the least error that any loop at all could show is printed under Remeasure" (
  plan: List<(Place, Place, u16)>,
  is_known: [Bool; 5],
) {
  var known: Known = [none; 5]
  for i, is_given in is_known {
    known[i] = if is_given { i32(0) } else { none }
  }

  level = plan.map(((from, to, distance)) => simple_walk(from, to, 0, distance: distance))
  for bad in 0..level.size {
    centimeters = shortest_loop_through(spans_of(level, known), bad) else continue
    error = (400 * 400 * centimeters / 100_000).isqrt() + 1
    var walks = copy level
    walks[bad].stations[0].back[0] = i32(error)
    expect corrects(reasons_for(printed(walks, known), "stretch {bad + 1},"), error)
  }
}
