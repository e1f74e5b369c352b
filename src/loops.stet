// Finds closed loops, and how far each misses its start.
import ./network { Network, Step }
import ./routes { Routes }

// The miss that's allowed in a loop of 1 km, in instrument units. A meter is far beyond any
// standard.
pub type Tolerance = Int where 0 <= it <= 100_000

// `miss` is how much higher the loop ends than it began. No link is in `steps` twice.
pub data Loop { steps: List<Step>, length: Int, miss: Int, allowed: Int }

pub fn Loop.closes(self) -> Bool { @miss.abs() <= @allowed }

const centimeters_per_km = 100_000

// The tolerance times the square root of the length in km, rounded down.
fn allowed_miss(length: Int, tolerance: Tolerance) -> Int {
  require length >= 0
  claim result >= 0 and result * result * 100_000 <= tolerance * tolerance * length
  claim (result + 1) * (result + 1) * 100_000 > tolerance * tolerance * length

  Int(i128(tolerance * tolerance) * length / centimeters_per_km).isqrt()
}

// A link whose ends are already connected makes a loop with the shortest route over earlier links.
// Every other loop in the network is a sum of these, and short loops place an error most closely.
pub fn find(network: Network, tolerance: Tolerance) -> List<Loop> {
  claim every circuit in result { circuit.is_in(network) }

  var earlier = Routes.new(network), found = List<Loop>()
  for index, link in network.links {
    if earlier.cheapest(network, link.to, link.from) is some(route) {
      found.push(measure(network, route + [Step { link: index }], tolerance))
    }

    earlier.add(network, index, u32(link.setup_count()))
  }

  found
}

fn measure(network: Network, take steps: List<Step>, tolerance: Tolerance) -> Loop {
  // The search that proposes a loop isn't proved, so each one is checked.
  require returns_to_its_start(network, steps), repeats_no_link(steps)
  claim result.is_in(network)

  length = steps.sum(step => network.links[step.link].length)
  miss = steps.sum(step => network.rise(step))
  Loop { steps, length, miss, allowed: allowed_miss(length, tolerance) }
}

fn returns_to_its_start(network: Network, steps: [Step]) -> Bool {
  claim if result { network.is_circuit(steps) }

  last = steps.last() else return false
  var at = network.end_of(last)
  for i, step in steps {
    invariant network.is_route(steps[..i], network.end_of(last), at)

    if network.end_of(step.reversed()) != at { return false }
    at = network.end_of(step)
  }

  true
}

fn repeats_no_link(steps: [Step]) -> Bool {
  claim if result { are_distinct(steps) }

  var seen = Set<Size>()
  for step in steps {
    if seen.has(step.link) { return false }
    seen.add(step.link)
  }

  true
}

pub spec fn Loop.is_in(self, network: Network) -> Bool {
  network.is_circuit(@steps) and are_distinct(@steps) and @miss == network.rise_along(@steps)
}

pub spec fn are_distinct(steps: [Step]) -> Bool {
  every i, step in steps {
    every j in 0..i { steps[j].link != step.link }
  }
}
