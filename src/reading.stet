// What a crew measures with the tube at one point, and the arithmetic on it. It's all in integers.
must not panic

import server/store
import ./rejection { Rejection }

// These are far beyond any snowpack or tube, and are only here to keep the arithmetic in range.
pub type Millimetres = Int where 0 <= it <= 100_000
pub type Grams = Int where 0 <= it <= 1_000_000

// An area has two limits, and either gives ERR area. This wide one is checked as a line is read,
// so it binds every request, even a short core or a repeat. Saved data may hold any area within it.
pub type SquareMillimetres = Int where 1 <= it <= 100_000

// No tube's cutter is larger than this. It's checked last, by `check_as_new_sample`, so it binds
// only a sample that's about to become a point's next version.
const max_new_sample_area = 10_000

// A depth of snow or of water, in tenths of a millimetre.
pub type Tenths = Int where 0 <= it <= 1_000_000

// In kilograms per cubic metre, so water's is 1,000.
pub type Density = Int where 0 <= it <= 1_000

// A gram of water is 1,000 cubic millimetres, so it stands this many tenths deep on one square
// millimetre.
const tenths_per_gram = 10_000

// No snow is lighter than this, in kg/m3. It's only asked of snow from this depth on, since a
// dusting may be too light for the scale.
const min_density = 20
const min_depth_for_density = 300

// The numbers as the crew sent them. `weight` is the tube with its core, and `tare` is the tube.
pub data Measurements {
  depth: Millimetres,
  core: Millimetres,
  weight: Grams,
  tare: Grams,
  cutter_area: SquareMillimetres,
}

// The shortest core that can be used in snow of this depth.
pub fn Measurements.shortest_valid_core(self) -> Millimetres {
  claim 100 * (result - 1) < 90 * @depth <= 100 * result

  (9 * @depth).ceil_div(10)
}

pub fn Measurements.is_short(self) -> Bool {
  claim result == (100 * @core < 90 * @depth)

  @core < @shortest_valid_core()
}

pub spec fn Measurements.are_possible(self) -> Bool {
  @core <= @depth and 0 <= (@weight - @tare) * 1_000 <= @depth * @cutter_area
}

// At 20 kg/m3, a gram of snow fills 50,000 cubic millimetres.
pub spec fn Measurements.are_dense_enough(self) -> Bool {
  @depth < 300 or (@weight - @tare) * 50_000 >= @depth * @cutter_area
}

// Measurements that are physically possible, and so have a water equivalent.
pub type Reading { pub readonly measured: Measurements }
  where measured.core <= measured.depth
    and measured.tare <= measured.weight
    and (measured.weight - measured.tare) * 1_000 <= measured.depth * measured.cutter_area

pub Reading is store.Row, Equal

pub fn Reading.new(measured: Measurements) -> Reading fails Rejection {
  claim if succeeds { result.measured == measured }
  claim succeeds == measured.are_possible()

  if measured.core > measured.depth { fail Rejection.overlong }
  if measured.weight < measured.tare { fail Rejection.underweight }

  water_volume = (measured.weight - measured.tare) * 1_000
  if water_volume > measured.depth * measured.cutter_area { fail Rejection.overweight }
  Reading { measured }
}

// Refuses a reading that's possible, but is surely a typo. Saved data may hold one, which is why
// `Reading.new` lets it through.
pub fn Reading.check_as_new_sample(self) fails Rejection {
  if @is_wide() { fail Rejection.area }
  if @is_light() { fail Rejection.light }
}

// Whether its area is too large for a cutter, as when a digit is added.
fn Reading.is_wide(self) -> Bool { @measured.cutter_area > max_new_sample_area }

// Whether it weighs too little for its depth, as when the tare is typed twice.
fn Reading.is_light(self) -> Bool {
  claim result == not @measured.are_dense_enough()

  // A gram in each cubic millimetre is 1,000,000 kg/m3.
  Measurements { depth, weight, tare, cutter_area, .. } = @measured
  depth >= min_depth_for_density and (weight - tare) * 1_000_000 < min_density * depth * cutter_area
}

// The depth of water that the core would melt to.
pub fn Reading.water(self) -> Tenths {
  claim rounds_half_up(
    (@measured.weight - @measured.tare) * 1_000 * 10,
    @measured.cutter_area,
    result,
  )

  // No point has more water than snow.
  claim result <= 10 * @measured.depth

  divide_half_up((@measured.weight - @measured.tare) * tenths_per_gram, @measured.cutter_area)
}

// It goes by the rounded water, which is what the crew was told. Bare ground has no density.
pub fn Reading.density(self) -> Density? {
  claim match result {
    none => @measured.depth == 0
    some(density) => rounds_half_up(1_000 * @water(), 10 * @measured.depth, density)
  }

  if @measured.depth == 0 { return none }
  divide_half_up(100 * @water(), @measured.depth)
}

// Whether numerator / denominator is at most a half below `rounded`, and less than a half above it.
pub spec fn rounds_half_up(numerator: Int, denominator: Int, rounded: Int) -> Bool {
  (2 * rounded - 1) * denominator <= 2 * numerator < (2 * rounded + 1) * denominator
}

pub fn divide_half_up(numerator: Size, denominator: Size) -> Size {
  proved require denominator > 0
  claim rounds_half_up(numerator, denominator, result)

  (2 * numerator + denominator) / (2 * denominator)
}
