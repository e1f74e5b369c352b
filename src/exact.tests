// Least squares in exact fractions, by Cramer's rule, for tests to compare with.
import big { Integer }

// The unknown height `to`, less the unknown height `from`, should be `rise`. Either may be missing.
pub data Equation { from: Size?, to: Size?, rise: Int, variance: Int }

// The denominator is positive.
pub data Fraction { numerator: Integer, denominator: Integer }

// Whether it's the nearest whole number, where a half goes up, as may one less than 0.1 short of
// it.
pub fn Fraction.rounds_to(self, whole: Int) -> Bool {
  tenths = @numerator.sub(@denominator.mul_int(whole)).mul_int(10)
  tenths.compare(@denominator.mul_int(-6)) > 0 and tenths.compare(@denominator.mul_int(5)) < 0
}

// The equations have to settle every unknown.
pub fn best_fit(unknown_count: Size, equations: [Equation]) -> List<Fraction> {
  var scale = Integer.from_int(1)
  for variance in Set.of(equations.map(each => each.variance)) { scale = scale.mul_int(variance) }

  zeros = List.filled(unknown_count, Integer.from_int(0))
  var matrix = List.filled(unknown_count, zeros), totals = copy zeros
  for each in equations {
    division = scale.div_rem_floor(Integer.from_int(each.variance)) else panic("it isn't zero")
    signs = List.filled_by(unknown_count, i => Int(each.to == i) - Int(each.from == i))
    for row in 0..unknown_count {
      weight = division.quotient.mul_int(signs[row])
      totals[row] = totals[row].add(weight.mul_int(each.rise))
      for column in 0..unknown_count {
        matrix[row][column] = matrix[row][column].add(weight.mul_int(signs[column]))
      }
    }
  }

  // The matrix is symmetric, so replacing a row is as good as replacing a column.
  denominator = determinant(matrix)
  expect denominator.sign() == 1
  List.filled_by(unknown_count, i => {
    var replaced = copy matrix
    replaced[i] = totals
    Fraction { numerator: determinant(replaced), denominator }
  })
}

fn determinant(matrix: [List<Integer>]) -> Integer {
  top = matrix.first() else return Integer.from_int(1)
  var total = Integer.from_int(0)
  for column, entry in top {
    if entry.is_zero() { continue }
    term = entry.mul(determinant(matrix[1..].map(row => row[..column] + row[column + 1..])))
    total = if column % 2 == 0 { total.add(term) } else { total.sub(term) }
  }

  total
}
