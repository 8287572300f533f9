// A course's averages, from the readings at its valid points.
must not panic

import ./reading { Density, divide_half_up, Reading, rounds_half_up, Tenths }

// A course with no snow has no density.
pub data Averages { depth: Tenths, water: Tenths, density: Density? }

// Returns none if there's nothing to average.
pub fn of(readings: [Reading]) -> Averages? {
  proved require readings.size <= 1_000_000

  claim (result is none) == readings.is_empty()
  claim if result is some(averages) { are_right(averages, readings) }

  // A course never reports more water than its wettest point has, or less than its driest.
  claim if result is some(averages) {
    (any point in readings { point.water() <= averages.water })
      and (any point in readings { point.water() >= averages.water })
  }

  // Nor does it report more water than snow.
  claim if result is some(averages) { averages.water <= averages.depth }

  if readings.is_empty() { return none }
  total_depth = readings.sum(point => 10 * point.measured.depth)
  total_water = readings.sum(point => point.water())
  Averages {
    depth: divide_half_up(total_depth, readings.size),
    water: divide_half_up(total_water, readings.size),
    density: if total_depth == 0 { none } else { divide_half_up(1_000 * total_water, total_depth) },
  }
}

// **Means.** The depth and the water are the points' means, and the density is their ratio.
pub spec fn are_right(averages: Averages, readings: [Reading]) -> Bool {
  depth = readings.sum(point => 10 * point.measured.depth)
  water = readings.sum(point => point.water())
  rounds_half_up(depth, readings.size, averages.depth)
    and rounds_half_up(water, readings.size, averages.water)
    and match averages.density {
      none => depth == 0
      some(density) => rounds_half_up(1_000 * water, depth, density)
    }
}
