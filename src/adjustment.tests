import ./exact { Equation, best_fit }
import ./fieldwork { Known, Walk, book_of, simple_walk }
import ./fixtures { Place, places_reached }
import ./stretches

// A stretch, with the trust that a survey gave it.
data Trip { from: Place, to: Place, rise: i32, setups: Setups, distance: u16, trust: Trust }
type Setups = Int where 1 <= it <= 3

// Each place's known height, if it has one, with the trust that a survey gave that.
type Benchmarks = [(i32, Trust)?; 5]

fn Trip.walk(self) -> Walk { simple_walk(@from, @to, @rise, @setups, @distance) }

fn Trip.ends(self) -> (Place, Place) { (@from, @to) }

// In setups or centimeters.
fn Trip.divisor(self, weighting: Weighting) -> Int {
  if weighting is :by_setups { @setups } else { max(2 * @setups * @distance, 100) }
}

fn Trip.correction(self, heights: [AdjustedHeight?]) -> Int? {
  (try heights[Int(@to)]).units - (try heights[Int(@from)]).units - @rise
}

fn network_for(walks: [Walk], benchmarks: Benchmarks) -> Network {
  var known: Known = [none; 5]
  for i, benchmark in benchmarks { known[i] = benchmark.map(((height, _)) => height) }
  book = book_of(walks, known)
  Network.of(stretches.link(book.setups).stretches, book.known)
}

// Its heights are in the order of the places.
fn adjust(walks: [(Walk, Trust)], benchmarks: Benchmarks, weighting: Weighting) -> Adjustment {
  network = network_for(walks.map(walk => walk.0), benchmarks)
  trusts =
    walks.map(walk => walk.1) + benchmarks.filter_map(each => each.map(((_, trust)) => trust))
  found = Adjustment.of(network, trusts, weighting)
  heights =
    Place.all.map(place => found.heights[try network.names.find_where(name => name == place.name)])
  Adjustment { ..found, heights }
}

fn heights_from(
  walks: [(Walk, Trust)],
  benchmarks: Benchmarks,
  weighting: Weighting,
) -> List<AdjustedHeight?> {
  adjust(walks, benchmarks, weighting).heights
}

fn walks_of(trips: [Trip]) -> List<(Walk, Trust)> { trips.map(trip => (trip.walk(), trip.trust)) }

// A plain version of README.md's rules for `adjust`.
fn expect_as_specified(trips: [Trip], benchmarks: Benchmarks, weighting: Weighting) {
  var held = Map<Place, Int>()
  for place in Place.all {
    if benchmarks[Int(place)] is some((height, :checked | :unchecked)) { held[place] = height }
  }

  good = trips.filter(trip => trip.trust is not :doubtful)
  with_height = places_reached(held.keys(), good.map(trip => trip.ends()))
  used = good.filter(trip => with_height.has(trip.from))
  free = with_height.keys().filter(place => not held.has(place))
  exact = best_fit(free.size, used.map(trip => Equation {
    from: free.find(trip.from),
    to: free.find(trip.to),
    rise: Int(trip.rise) + (held.get(trip.from) else 0) - (held.get(trip.to) else 0),
    variance: trip.divisor(weighting),
  }))

  Adjustment { heights, corrections, fit } = adjust(walks_of(trips), benchmarks, weighting)
  for place in Place.all {
    found = heights[Int(place)]
    if free.find(place) is some(i) {
      could_be_lost = List
        .filled_by(used.size, lost => used[..lost] + used[lost + 1..])
        .any(rest => not places_reached(held.keys(), rest.map(trip => trip.ends())).has(place))
      expect found is some(height) and exact[i].rounds_to(height.units)
      expect found?.status == if could_be_lost { Status.unchecked } else { Status.adjusted }
    } else {
      expect found == held.get(place).map(units => AdjustedHeight { units, status: :held })
    }
  }

  for i, trip in trips {
    if used.has(trip) {
      expect corrections[i] is some(:used(units)) and trip.correction(heights) == units
    } else {
      expect corrections[i] == Correction.left_out(trip.correction(heights))
    }
  }

  expect fit?.spare_count == if used.size == free.size { none } else { used.size - free.size }
  if fit is some(Fit { error, spare_count, .. }) {
    total = used.sum(trip => {
      millimeters = F64(trip.correction(heights) else panic("it's used")) / 100.0
      divisor = F64(trip.divisor(weighting)) / if weighting is :by_setups { 1.0 } else { 1e5 }
      millimeters * millimeters / divisor
    })

    expect (F64(error) / 100.0 - (total / F64(spare_count)).sqrt()).abs() <= 0.00501
  }
}

test "heights, statuses, corrections and the fit are those of a plain version" (
  trips: List<Trip>,
  benchmarks: Benchmarks,
  weighting: Weighting,
) {
  expect_as_specified(trips, benchmarks, weighting)
}

const only_a: Benchmarks = [(100_000, :checked), none, none, none, none]

test "an adjustment matches a plain version with one known height and few stretches" (
  trips: [Trip; 6],
  weighting: Weighting,
) {
  expect_as_specified(trips, only_a, weighting)
}

fn trip(from: Place, to: Place, rise: i32, distance: u16 = 2000) -> Trip {
  Trip { from, to, rise, setups: 1, distance, trust: :checked }
}

test "a loop that hangs on one stretch is unchecked, but not one that hangs on a marker" {
  trips = [trip(:a, :b, 1), trip(:b, :c, 1), trip(:c, :d, 1), trip(:d, :b, -2)]
  expect heights_from(walks_of(trips), only_a, :by_length).map(height => height?.status)
    == [:held, :unchecked, :unchecked, :unchecked, none]
  expect heights_from(walks_of(trips + [trip(:b, :a, -1)]), only_a, :by_length)
      .map(height => height?.status)
    == [:held, :adjusted, :adjusted, :adjusted, none]
}

test "a length under 1 m counts as 1 m" {
  trips = [trip(:a, :b, 0, each(0, 1, 49, 50)), trip(:a, :b, 10_100, 51)]
  expect heights_from(walks_of(trips), only_a, :by_length)[1]?.units == 105_000
}

test "a stretch between held markers, or back to its start, counts toward the fit" {
  both: Benchmarks = [(0, :checked), (100, :checked), none, none, none]
  found = adjust(walks_of([trip(:a, :b, 130), trip(:b, :b, -40)]), both, :by_setups)
  expect found.corrections == [:used(-30), :used(40), none, none]
  expect found.fit == Fit { error: 35, weighting: :by_setups, spare_count: 2 }
}

test "whatever a doubtful stretch or known height says, the heights are the same" (
  trips: List<(Trip, i32)>,
  benchmarks: Benchmarks,
  other_height: i32,
  weighting: Weighting,
) {
  var other_benchmarks = benchmarks
  for edit benchmark in other_benchmarks {
    if benchmark is some((_, :doubtful)) { benchmark = (other_height, :doubtful) }
  }

  others =
    trips.map(((trip, rise)) => if trip.trust is :doubtful { Trip { ..trip, rise } } else { trip })
  expect heights_from(walks_of(others), other_benchmarks, weighting)
    == heights_from(walks_of(trips.map(pair => pair.0)), benchmarks, weighting)
}

test "walking any of the stretches the other way changes no height, though many are halfway" (
  plan: List<(Place, Place, i8, Bool)>,
  weighting: Weighting,
) {
  walks = plan.map(((from, to, rise, _)) => (trip(from, to, rise).walk(), Trust.checked))
  turned = List.filled_by(plan.size, i => {
    if plan[i].3 { (walks[i].0.reversed(), Trust.checked) } else { walks[i] }
  })

  expect heights_from(turned, only_a, weighting) == heights_from(walks, only_a, weighting)
}
