fn core_of(depth: Millimetres, core: Millimetres) -> Measurements {
  Measurements { depth, core, weight: 2_250, tare: 2_250, cutter_area: 1_117 }
}

fn water_of(grams: u16, cutter_area: SquareMillimetres) -> Tenths {
  Reading(Measurements {
    depth: 5_000,
    core: 5_000,
    weight: 900 + Int(grams),
    tare: 900,
    cutter_area,
  }).water()
}

test "a core is short below 90% of the depth, and not at it" {
  expect core_of(1_000, 899).is_short()
  expect not core_of(1_000, 900).is_short()
  expect core_of(1_001, 900).is_short()
  expect core_of(1_001, 900).shortest_valid_core() == 901
  expect core_of(1, 0).is_short()
  expect not core_of(0, 0).is_short()
}

test "an ounce in a Federal sampler is an inch of water" {
  expect water_of(2_835, 1_117) == 25_380  // 100 ounces, and 99.9 inches
}

test "water equivalent rounds halves up" {
  expect water_of(1, 4_000) == 3  // 2.5
  expect water_of(3, 4_000) == 8  // 7.5
  expect water_of(1, 4_001) == 2  // 2.4994
  expect water_of(1, 3_000) == 3  // 3.33
  expect water_of(2, 3_000) == 7  // 6.67
  expect water_of(0, 3_000) == 0
}

test "a point's density goes by its rounded water, and rounds halves up" {
  dusting = Measurements { depth: 40, core: 40, weight: 1, tare: 0, cutter_area: 2_000 }
  expect Reading(dusting).density() == 13                                         // 12.5
  expect Reading(Measurements { ..dusting, cutter_area: 2_200 }).density() == 13  // 11.4 unrounded
  expect Reading(core_of(0, 0)).density() is none
}

test "measurements that can't be true are refused" {
  possible = Measurements {
    depth: 1_000,
    core: 1_000,
    weight: 3_000,
    tare: 2_000,
    cutter_area: 1_000,
  }

  expect Reading(possible).water() == 10_000
  expect Reading(Measurements { ..possible, core: 1_001 }) fails :overlong
  expect Reading(Measurements { ..possible, weight: 1_999 }) fails :underweight
  expect Reading(Measurements { ..possible, weight: 3_001 }) fails :overweight
}

test "the largest measurements stay in range" {
  largest = Measurements {
    depth: 100_000,
    core: 100_000,
    weight: 1_000_000,
    tare: 0,
    cutter_area: 10_000,
  }

  expect Reading(largest).water() == 1_000_000
}
