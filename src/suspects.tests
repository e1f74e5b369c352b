import ./fixtures { Measured, Place, measure_exactly, network_of }

fn verdicts_of(measured: [Measured], known: Str = "") -> List<Verdict> {
  survey = network_of(measured, known)
  judge(survey.links.size, loops.find(survey, 400))
}

table Verdict.letter(self) -> Str {
  :on_no_loop         => "-"
  :cleared            => "."
  :explains_misses(_) => "X"
  :among_several      => "?"
}

fn letters(measured: [Measured], known: Str = "") -> Text {
  verdicts_of(measured, known).map(verdict => verdict.letter()).join("")
}

// Two triangles that share the third stretch. Each rise is just its error.
fn two_triangles(errors: [Int; 5]) -> List<Measured> {
  [
    (:a, :b, errors[0]),
    (:b, :c, errors[1]),
    (:c, :a, errors[2]),
    (:c, :d, errors[3]),
    (:d, :a, errors[4]),
  ]
}

test "one loop can't say which of its stretches is bad" {
  expect letters([(:a, :b, 5000), (:b, :a, 0), (:b, :c, 0)]) == "XX-"
}

test "two missed loops point to the stretch that they share" {
  measured = two_triangles([0, 0, 5000, 0, 0])
  expect letters(measured) == "..X.."
  expect verdicts_of(measured)[2] == :explains_misses(ErrorRange { low: 4511, high: 5489 })
}

test "a closed loop clears its stretches" {
  expect letters(two_triangles([5000, 0, 0, 0, 0])) == "XX..."
}

test "a long loop doesn't clear an error that it's too loose to notice" {
  expect letters([(:a, :b, 450), (:b, :a, 0), (:b, :c, 0), (:c, :a, 0)]) == "XX.."
}

test "a shared stretch isn't blamed alone for misses of different sizes" {
  expect letters(two_triangles([5000, 0, 0, 9000, 0])) == "?????"
  expect letters(two_triangles([5000, 0, 0, 9000, 0]) + [(:c, :b, 0)]) == "?.???."
}

test "errors in separate loops are placed separately" {
  expect letters([(:a, :b, 5000), (:b, :a, 0), (:a, :b, 0), (:b, :b, 900)]) == "X..X"
}

test "a wrong known height is found" {
  measured: List<Measured> = [(:a, :b, 0), (:b, :c, 0), (:c, :a, 0)]
  expect letters(measured, "known a 10; known b 11; known c 10") == "....X."
}

test "one bad stretch is always named, with a range that has its error" (
  ground: [i16; 5],
  walks: List<(Place, Place)>,
  choice: u8,
  error: i16,
) {
  var measured = measure_exactly(ground, walks)
  if measured.is_empty() { return }
  bad = Int(choice) % measured.size
  measured[bad].2 += error

  survey = network_of(measured)
  circuits = loops.find(survey, 400)
  if circuits.all(circuit => circuit.closes()) { return }
  expect judge(survey.links.size, circuits)[bad] is :explains_misses(range) and range.has(error)
}

test "however many errors there are, every missed loop has a suspect" (
  walks: List<(Place, Place, i16)>,
) {
  survey = network_of(walks.map(((from, to, rise)) => (from, to, Int(rise))))
  circuits = loops.find(survey, 400)
  verdicts = judge(survey.links.size, circuits)
  for circuit in circuits {
    expect circuit.closes()
      or circuit.steps.any(step => verdicts[step.link] is :explains_misses(_) | :among_several)
  }
}
