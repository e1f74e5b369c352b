// Finds closed loops, and how far each misses its start.
import ./network { Network, Step }
import ./routes { Routes }

// The miss that's allowed in a loop of 1 km, in instrument units. A meter is far beyond any
// standard.
pub type Tolerance = Int where 0 <= it <= 100_000

// `miss` is how much higher the loop ends than it began. No link is in `steps` twice.
pub data Loop { steps: List<Step>, length: Int, miss: Int, allowed: Int }

pub fn Loop.closes(self) -> Bool { @miss.abs() <= @allowed }

const centimeters_per_km = 100_000

// The tolerance times the square root of the length in km, rounded down.
fn allowed_miss(length: Int, tolerance: Tolerance) -> Int {
  require length >= 0
  claim result >= 0 and result * result * 100_000 <= tolerance * tolerance * length
  claim (result + 1) * (result + 1) * 100_000 > tolerance * tolerance * length

  Int(i128(tolerance * tolerance) * length / centimeters_per_km).isqrt()
}

// Every loop in the network is a sum of these, and each link is on the shortest one that it can be.
pub fn find(network: Network, tolerance: Tolerance) -> List<Loop> {
  claim every circuit in result { circuit.is_in(network) and circuit.is_held_to(tolerance) }

  independent = independent_loops(network, tolerance)
  shorter = shorter_loops(network, independent, tolerance)
  independent + shorter
}

// A link whose ends are already connected makes a loop with the earlier route of fewest setups.
fn independent_loops(network: Network, tolerance: Tolerance) -> List<Loop> {
  claim every circuit in result { circuit.is_in(network) and circuit.is_held_to(tolerance) }

  var earlier = Routes.new(network), found = List<Loop>()
  for index, link in network.links {
    if earlier.around(network, index) is some(route) {
      found.push(measure(network, route + [Step { link: index }], tolerance))
    }

    earlier.add(network, index, u32(link.setup_count()))
  }

  found
}

// The independent loops may have a link only on long ones, which allow an error that a short one
// would show. These are the shortest loops through such links.
fn shorter_loops(network: Network, independent: [Loop], tolerance: Tolerance) -> List<Loop> {
  claim every circuit in result { circuit.is_in(network) and circuit.is_held_to(tolerance) }

  var all = Routes.new(network)
  for index, link in network.links {
    // The search can't tell apart stretches of over 42,949 km, but the loop's own length is exact.
    all.add(network, index, u32.of(link.length) else u32.max_value())
  }

  var shortest = List.filled(network.links.size, Int.max_value()), found = List<Loop>()
  for circuit in independent { note_length(edit shortest, circuit) }
  for index in one_link_per_series(network.links.size, independent) {
    route = all.around(network, index) else panic("the link is on a loop")
    circuit = measure(network, route + [Step { link: index }], tolerance)
    if circuit.length < shortest[index] {
      note_length(edit shortest, circuit)
      found.push(circuit)
    }
  }

  found
}

// `shortest` has the length of each link's shortest loop so far.
fn note_length(edit shortest: [Int], circuit: Loop) {
  for step in circuit.steps {
    shortest[step.link] = min(shortest[step.link], circuit.length)
  }
}

// Links are in series if they're on the same independent loops. Then any loop has all of them or
// none, so one search does for them all. Series 0 has the links that are on no loop.
fn one_link_per_series(link_count: Size, independent: [Loop]) -> List<Size> {
  var series_of = List.filled(link_count, 0), series_count = 1
  for circuit in independent {
    // The part of each series that's on this loop becomes a new one.
    var parts = Map<Int, Int>()
    for step in circuit.steps {
      series_of[step.link] = parts.get_or_insert(series_of[step.link], series_count + parts.size)
    }

    series_count += parts.size
  }

  var first_links = Map<Int, Size>()
  for link, series in series_of {
    if series != 0 and not first_links.has(series) { first_links[series] = link }
  }

  first_links.values()
}

pub fn measure(network: Network, take steps: List<Step>, tolerance: Tolerance) -> Loop {
  // The search that proposes a loop isn't proved, so each one is checked.
  require returns_to_its_start(network, steps), repeats_no_link(steps)
  claim result.is_in(network) and result.is_held_to(tolerance)

  length = steps.sum(step => network.links[step.link].length)
  miss = steps.sum(step => network.rise(step))
  Loop { steps, length, miss, allowed: allowed_miss(length, tolerance) }
}

fn returns_to_its_start(network: Network, steps: [Step]) -> Bool {
  claim if result { network.is_circuit(steps) }

  last = steps.last() else return false
  var at = network.end_of(last)
  for i, step in steps {
    invariant network.is_route(steps[..i], network.end_of(last), at)

    if network.end_of(step.reversed()) != at { return false }
    at = network.end_of(step)
  }

  true
}

fn repeats_no_link(steps: [Step]) -> Bool {
  claim if result { are_distinct(steps) }

  var seen = Set<Size>()
  for step in steps {
    if seen.has(step.link) { return false }
    seen.add(step.link)
  }

  true
}

pub spec fn Loop.is_in(self, network: Network) -> Bool {
  network.is_circuit(@steps) and are_distinct(@steps) and @miss == network.rise_along(@steps)
}

// It's allowed the tolerance times the square root of its length in km, rounded down.
pub spec fn Loop.is_held_to(self, tolerance: Int) -> Bool {
  @allowed >= 0
    and @allowed * @allowed * 100_000 <= tolerance * tolerance * @length
    and (@allowed + 1) * (@allowed + 1) * 100_000 > tolerance * tolerance * @length
}

pub spec fn are_distinct(steps: [Step]) -> Bool {
  every i, step in steps {
    every j in 0..i { steps[j].link != step.link }
  }
}
