import ./fixtures { read_book }

fn leg(sightings: Str) -> Leg {
  Leg.of(read_book("day 2026-10-12; setup; {sightings}").setups[0])
}

test "the rise is the backsight less the foresight, in either order" {
  expect leg("back 1 A 2.00001 9; fore 2 B 0.5 9").rise() == 150_001
  expect leg("fore 1 B 2.00001 9; back 2 A 0.5 9").rise() == -150_001
  expect leg("back 1 A 21474.83647 9; fore 2 B -21474.83648 9").rise() == 4_294_967_295
}

test "repeats are compared, and count once" {
  twice = leg("back 1 A 2.0002 10; fore 2 B 1 9; fore 3 B 1 9; back 4 A 2 12")
  expect twice.rise() == 100_010 and twice.back.distance == 1100
  expect twice.back.spread() == 20 and twice.fore.spread() == 0
}

test "two good readings outvote a bad one" (good: i32, bad: i32) {
  var readings = [good; 3]
  readings[each(0..3)] = bad
  expect median(readings) == good
}

expect median([1, 2]) == 1 and median([-1, -2]) == -1 and median([9, 1, 4, 2]) == 3

test "a setup needs one marker on each side" {
  expect leg("back 1 A 1 9") fails Flaw.missing(:fore)
  expect leg("back 1 A 1 9; fore 2 B 1 9; cancel 1") fails Flaw.missing(:back)
  expect leg("back 1 A 1 9; fore 2 B 1 9; fore 3 ~B 1 9") fails Flaw.mixed_markers(:fore)
  expect leg("back 1 A 1 9; fore 2 B 1 9; fore 3 C 1 9; cancel 2").fore.marker.name == "C"
}
