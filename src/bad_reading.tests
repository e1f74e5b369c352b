// One bad reading or known height, followed as far as the printed Remeasure list.
import ./fieldwork { CarefulStation, CarefulSurvey, CarefulWalk, Known, Walk, plain_rise }
import ./fixtures { Place }
import ./loops
import ./printout { corrects, is_in_doubt, printed, reasons_for, rows_of, section_of, units_of }
import ./records { Side }

// The least tolerance that lets every loop close, so that the small errors use up all of one's.
fn tightest_tolerance(walks: [Walk], known: Known) -> loops.Tolerance {
  var tolerance = 0
  for row in rows_of(printed(walks, known), "Loops") {
    (centimeters, miss) = (units_of(row[1]), units_of(row[2]))
    while tolerance * tolerance * centimeters < miss * miss * 100_000 { tolerance += 1 }
  }

  expect not printed(walks, known, tolerance).contains("MISSES")
  tolerance
}

// Its indexes are taken modulo the sizes of their lists.
data Misreading { walk: u8, station: u8, side: Side, repeat: u8, error: i16 }

fn expect_it_listed(work: CarefulSurvey, bad: Misreading, slack: u8) {
  var walks = work.walks()
  if walks.is_empty() { return }
  tolerance = tightest_tolerance(walks, work.known()) + slack
  loop_count = rows_of(printed(walks, work.known(), tolerance), "Loops").size

  index = bad.walk % walks.size
  good = copy walks[index]
  at = bad.station % good.stations.size
  repeats = good.stations[at].back.size
  repeat = bad.repeat % repeats
  match bad.side {
    :back => walks[index].stations[at].back[repeat] += bad.error
    :fore => walks[index].stations[at].fore[repeat] += bad.error
  }

  report = printed(walks, work.known(), tolerance)
  reasons = reasons_for(report, "stretch {index + 1},")
  if report.contains("MISSES") { expect is_in_doubt(reasons) }

  // Any further loops were drawn without the suspects, and the small errors may make those miss.
  misses = rows_of(report, "Loops")[..loop_count].any(row => row[4] == "MISSES")
  if misses {
    expect corrects(reasons, plain_rise(walks[index]) - plain_rise(good))
  }

  if repeats == 3 { expect not misses }

  is_disputed = repeats > 1 and Int(bad.error).abs() > 50
  expect report.count("differ by") == Int(is_disputed)
  expect reasons.any(reason => reason.contains("differ by")) == is_disputed
  if misses and is_disputed {
    earlier = walks[..index].flat_map(walk => walk.stations) + good.stations[..at]
    number = earlier.sum(station => 2 * station.back.size) + Int(bad.side) * repeats + repeat + 1
    expect reasons[1].ends_with("sighting {number} would explain the miss")
    expect section_of(report, "Remeasure").lines()[1].starts_with("  stretch {index + 1},")
  }
}

test "one bad reading among small errors is printed under Remeasure" (
  work: CarefulSurvey,
  bad: Misreading,
  slack: u8,
) {
  expect_it_listed(work, bad, slack)
}

test "each bad reading in a network of long and short loops is printed under Remeasure" {
  ends: List<(Place, Place)> = [
    (:a, :b),
    (:b, :c),
    (:d, :c),
    (:d, :e),
    (:e, :a),
    (:b, :a),
    (:c, :e),
    (:b, :d),
  ]
  plan = List.filled_by(ends.size, i => {
    station = CarefulStation {
      fore: -900,
      climb: 7000,
      noise: i8(i % 3 * 20 - 15),
      repeats: 1 + i % 2,
      meters: if i % 4 == 0 { 400 } else { 5 + i },
    }

    CarefulWalk { from: ends[i].0, to: ends[i].1, stations: List.filled(1 + i % 3, station) }
  })

  work = CarefulSurvey {
    ground: [0, 900, -40, 30_000, 5],
    known_noise: [9, none, -30, 0, none],
    plan,
  }

  bad = Misreading {
    walk: u8(each(0..ends.size)),
    station: 1,
    side: each(Side.all),
    repeat: each(0, 1),
    error: each(-3000, -300, -30, 30, 300, 3000),
  }

  expect_it_listed(work, bad, 0)
}

test "one bad known height among small errors is printed under Remeasure" (
  work: CarefulSurvey,
  bad: Place,
  error: i16,
) {
  var known = work.known()
  height = known[Int(bad)] else return
  tolerance = tightest_tolerance(work.walks(), known)
  known[Int(bad)] = height + error

  report = printed(work.walks(), known, tolerance)
  if report.contains("MISSES") {
    expect corrects(reasons_for(report, "the known height of {bad.name}"), error)
    expect rows_of(report, "Heights").all(row => row[0] != bad.name or row[2] != "given")
  }
}
