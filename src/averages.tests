import ./reading { Measurements, Millimetres }

// With this cutter, each gram is a tenth of a millimetre of water.
fn point(depth: Millimetres, water: u16) -> Reading {
  Reading(Measurements { depth, core: depth, weight: Int(water), tare: 0, cutter_area: 10_000 })
}

test "means round halves up" {
  expect of([point(1_000, 3_000), point(1_001, 3_001)])
    == Averages { depth: 10_005, water: 3_001, density: 300 }
  expect of([point(10, 0), point(10, 0), point(11, 1)])
    == Averages { depth: 103, water: 0, density: 3 }
  expect of([point(200, 1)])?.density == 1  // 0.5
}

test "density is the total water over the total depth" {
  // The points' own densities are 100 and 400.
  expect of([point(100, 100), point(1_900, 7_600)])?.density == 385
}

test "bare ground counts as zero" {
  expect of([point(1_000, 3_000), point(0, 0)])
    == Averages { depth: 5_000, water: 1_500, density: 300 }
  expect of([point(0, 0)]) == Averages { depth: 0, water: 0, density: none }
}

expect of([]) is none
