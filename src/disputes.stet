// Finds the repeated sightings that disagree.
import ./loops { Tolerance }
import ./records { Sighting }
import ./stretches { Stretch }
import ./suspects { Verdict }

// Repeated sightings that are too far apart. The culprit is the one that would explain the misses.
pub data Dispute { setup_number: Int, lowest: Sighting, highest: Sighting, culprit: u32? }

// `verdict` is what the loops say about the stretch.
pub fn disputes_in(stretch: Stretch, verdict: Verdict, allowed_spread: Tolerance) -> List<Dispute> {
  var disputes = List<Dispute>()
  for leg in stretch.legs {
    for sight in [leg.back, leg.fore] {
      if sight.spread() <= allowed_spread { continue }
      lowest = sight.lowest()
      highest = sight.highest()
      var culprit: u32? = none
      for repeat in [lowest, highest] {
        if verdict is :explains_misses(errors) and errors.has(sight.effect_of(repeat)) {
          culprit = repeat.number
        }
      }

      disputes.push(Dispute { setup_number: leg.setup_number, lowest, highest, culprit })
    }
  }

  disputes
}
