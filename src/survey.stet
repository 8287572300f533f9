// A survey is one day's sampling of one course. Other modules can't write its points, so the rules
// here cover every command.
must not panic

import time
import server/store
import ./averages { Averages }
import ./reading { Measurements, Millimetres, Reading }
import ./rejection { Rejection }

pub const max_points = 1_000

pub type PointCount = Int where 1 <= it <= max_points
pub type PointNumber = Int where 1 <= it <= max_points

// Only lower case is allowed, so that two crews can't split a course by how they spell it.
pub type CourseName = Text where is_course_name(it)

fn is_course_name(text: Str) -> Bool {
  1 <= text.size <= 64 and text.bytes.all(c => c is 'a'..='z' | '0'..='9' | '-')
}

pub data SurveyId { course: CourseName, date: time.Date }
pub SurveyId is Ordered

pub type Point = unsampled | needs_resample | valid(Reading) | lost

// A settled point needs nothing more from the crew, and only a correction changes it.
pub fn Point.is_settled(self) -> Bool { self is :valid(_) | :lost }

// A point is at version 0 until it first settles, and each later change replaces one version.
pub fn Point.version(self, replaced_count: Size) -> Int {
  if replaced_count == 0 and not @is_settled() { 0 } else { replaced_count + 1 }
}

// What a crew says that a point should hold, in a first report or in a correction.
pub type Observation = sample(Measurements) | lost

// A short core's numbers aren't kept, so one is as good as another.
fn Point.holds(self, observation: Observation) -> Bool {
  claim result == @records(observation)

  match observation {
    :sample(measured) if measured.is_short() => self is :needs_resample
    :sample(measured) => self is :valid(kept) and kept.measured == measured
    :lost => self is :lost
  }
}

pub type Survey {
  pub readonly points: List<Point>,

  // The points that recounts have dropped, numbered on from the others. They count for nothing, and
  // are kept so that no report is lost. Only an earlier build could drop one that's valid or
  // waiting for a resample.
  pub readonly dropped: List<Point> = [],
} where 1 <= points.size and points.size + dropped.size <= max_points
  // **Short cores.** No survey holds a core that's under 90% of its depth, so none can be averaged.
  claim every point in @points {
    if point is :valid(kept) { 100 * kept.measured.core >= 90 * kept.measured.depth }
  }

  claim every point in @dropped {
    if point is :valid(kept) { 100 * kept.measured.core >= 90 * kept.measured.depth }
  }

pub Survey is store.Row, Equal

pub fn Survey.new(count: PointCount) -> Survey {
  claim result.points.size == count and result.points.all(point => point is :unsampled)
  claim result.dropped.is_empty()

  Survey { points: List.filled(count, Point.unsampled) }
}

pub fn Survey.point(self, number: PointNumber) -> Point fails Rejection {
  @points.get(number - 1) else fail Rejection.point
}

// What a point holds, even if it has been dropped. One that the survey has never had is unsampled.
pub fn Survey.kept_point(self, number: PointNumber) -> Point {
  claim result == ((@points + @dropped).get(number - 1) else :unsampled)

  @points.get(number - 1) else @dropped.get(number - 1 - @points.size) else :unsampled
}

// A dropped point comes back as it was, since only a correction may replace what a crew reported.
pub fn Survey.recount(edit self, count: PointCount) fails Rejection {
  claim succeeds == (old self).allows_recount(count)
  claim if succeeds { @is_recount_of(old self, count) }
  claim if fails { self == old self }

  for index in count..@points.size {
    if @points[index] is :valid(_) | :needs_resample { fail Rejection.sampled }
  }

  var points = @points + @dropped
  points.grow_to(count, :unsampled)
  dropped = points.split_off(count)
  self = Survey { points, dropped }
}

pub spec fn Survey.allows_recount(self, count: Int) -> Bool {
  every index, point in @points { index < count or point is :unsampled | :lost }
}

pub spec fn Survey.is_recount_of(self, before: Survey, count: Int) -> Bool {
  @points.size == count
    and every number: PointNumber { @kept_point(number) == before.kept_point(number) }
}

pub type Verdict = valid(Reading) | resample(shortest_core: Millimetres) | lost

// A short core's weight is never used, so it's sent back without looking at that.
fn judge(measured: Measurements) -> Verdict fails Rejection {
  if measured.is_short() {
    :resample(measured.shortest_valid_core())
  } else {
    :valid(Reading(measured))
  }
}

fn Verdict.point(self) -> Point {
  match self {
    :valid(kept) => :valid(kept)
    :resample(_) => :needs_resample
    :lost => :lost
  }
}

// Here and below, `replaced` is the point's earlier versions.
pub fn Survey.sample(
  edit self,
  number: PointNumber,
  measured: Measurements,
  replaced: [Point],
) -> Verdict fails Rejection {
  claim if succeeds { result.answers(:sample(measured)) }
  claim succeeds == (old self).allows_sample(number, measured, replaced)
  claim if succeeds { @records(old self, number, :sample(measured)) }
  claim if fails { self == old self }

  // No new sample passes deep snow off as dry ground. At 20 kg/m3, snow melts to a fiftieth of its
  // depth, and water is in tenths of a millimetre, so that's 10 * depth / 50.
  claim if succeeds and result is :valid(used) and self != old self and measured.depth >= 300 {
    used.water() >= measured.depth / 5
  }

  // Nor does one make light of its core: each gram counts for at least a tenth of a millimetre.
  claim if succeeds and result is :valid(used) and self != old self {
    used.water() >= measured.weight - measured.tare
  }

  verdict = judge(measured)
  @fill_unless_settled(number, verdict.point(), replaced)
  verdict
}

pub fn Survey.mark_lost(edit self, number: PointNumber, replaced: [Point]) fails Rejection {
  claim succeeds == (old self).allows_lost(number, replaced)
  claim if succeeds { @is_changed_only_at(old self, number, :lost) }
  claim if fails { self == old self }

  @fill_unless_settled(number, :lost, replaced)
}

// `version` is the one that the crew means to replace. Repeating a correction succeeds, whatever
// has happened since, so long as the point holds what it says.
pub fn Survey.correct(
  edit self,
  number: PointNumber,
  version: Int?,
  observation: Observation,
  replaced_count: Size,
) -> Verdict fails Rejection {
  claim if succeeds { result.answers(observation) }
  claim succeeds == (old self).allows_correction(number, version, observation, replaced_count)
  claim if succeeds { @records(old self, number, observation) }
  claim if fails { self == old self }

  current = @point(number)
  latest = current.version(replaced_count)
  if not (version is some(named) and 1 <= named <= latest) { fail Rejection.version }
  is_repeat = current.holds(observation)
  if not is_repeat and version != latest { fail Rejection.stale }

  verdict: Verdict = if observation is :sample(measured) { judge(measured) } else { :lost }
  if not is_repeat { @overwrite(number, verdict.point()) }
  verdict
}

// Sending what a point already holds succeeds, so that a report can be sent twice. That goes for a
// light or wide sample too, which saved data may hold.
fn Survey.fill_unless_settled(edit self, number: PointNumber, point: Point, replaced: [Point])
    fails Rejection {
  proved require if point is :valid(kept) { not kept.measured.is_short() }

  current = @point(number)
  if current == point { return }

  // It may be a late repeat.
  if point.is_settled() and replaced.has(point) { fail Rejection.stale }
  if current.is_settled() { fail Rejection.settled }
  @overwrite(number, point)
}

// This is the only code that changes a point. It doesn't spare a settled one, so its callers decide
// whether the crew may replace that.
fn Survey.overwrite(edit self, number: PointNumber, point: Point) fails Rejection {
  proved require number <= @points.size
  proved require if point is :valid(kept) { not kept.measured.is_short() }

  if point is :valid(kept) { kept.check_as_new_sample() }
  @points[number - 1] = point
}

pub spec fn Survey.allows_lost(self, number: Int, replaced: [Point]) -> Bool {
  match @points.get(number - 1) {
    some(:unsampled | :needs_resample) => not replaced.has(:lost)
    some(:lost) => true
    some(:valid(_)) | none => false
  }
}

// A new sample may be any short core, or any other that's possible, from a real cutter, and dense
// enough.
spec fn is_usable(measured: Measurements) -> Bool {
  measured.is_short()
    or (measured.are_possible() and measured.cutter_area <= 10_000 and measured.are_dense_enough())
}

pub spec fn Survey.allows_sample(
  self,
  number: Int,
  measured: Measurements,
  replaced: [Point],
) -> Bool {
  match @points.get(number - 1) {
    some(:unsampled | :needs_resample) => is_usable(measured)
      and (measured.is_short() or every point in replaced { not point.records(:sample(measured)) })
    some(:valid(kept)) => kept.measured == measured
    some(:lost) | none => false
  }
}

// What the point already holds may name any of its versions. Anything else has to name the current
// one, and be fit for a first sample.
pub spec fn Survey.allows_correction(
  self,
  number: Int,
  version: Int?,
  observation: Observation,
  replaced_count: Int,
) -> Bool {
  current = @points.get(number - 1) else return false
  named = version else return false
  if replaced_count == 0 and current is :unsampled | :needs_resample { return false }
  if current.records(observation) { return 1 <= named <= replaced_count + 1 }
  named == replaced_count + 1 and if observation is :sample(measured) { is_usable(measured) }
}

pub spec fn Point.records(self, sent: Observation) -> Bool {
  :sample(measured) = sent else return self is :lost
  if 100 * measured.core < 90 * measured.depth {
    self is :needs_resample
  } else {
    self is :valid(kept) and kept.measured == measured
  }
}

pub spec fn Survey.records(self, before: Survey, number: Int, sent: Observation) -> Bool {
  point = @points.get(number - 1) else return false
  @is_changed_only_at(before, number, point) and point.records(sent)
}

spec fn Verdict.answers(self, sent: Observation) -> Bool {
  :sample(measured) = sent else return self is :lost
  if measured.is_short() {
    self is :resample(shortest_core) and shortest_core == measured.shortest_valid_core()
  } else {
    self is :valid(used) and used.measured == measured
  }
}

pub spec fn Survey.is_changed_only_at(self, before: Survey, number: Int, point: Point) -> Bool {
  @points.size == before.points.size
    and @dropped == before.dropped
    and every index, now in @points {
      now == if index == number - 1 { point } else { before.points[index] }
    }
}

// A survey's results, or else what it still needs. Points are numbered from 1.
pub type Progress = open(unsampled: List<Int>, to_resample: List<Int>) | complete(Summary)

pub data Summary { valid: Size, lost: Size, averages: Averages? }

pub fn Survey.is_complete(self) -> Bool {
  // **Completion.** No point is left unsampled, and no resample is still owed.
  claim result == not @points.any(point => point is :unsampled | :needs_resample)

  @points.all(point => point.is_settled())
}

pub fn Survey.progress(self) -> Progress {
  claim (result is :complete(_)) == @is_complete()
  claim if result is :complete(summary) { summary == @summary() }
  claim if result is :complete(summary) { summary.valid + summary.lost == @points.size }

  // **Points to visit.** Each list has just the points in that state, once each and in order.
  claim if result is :open(unsampled, to_resample) {
    @are_numbers_of(:unsampled, unsampled) and @are_numbers_of(:needs_resample, to_resample)
  }

  // A crew is never sent back to a settled point, or left waiting with nowhere to go.
  claim if result is :open(unsampled, to_resample) {
    unsampled.size + to_resample.size > 0 and every number in unsampled + to_resample {
      @points.get(number - 1) is some(:unsampled | :needs_resample)
    }
  }

  if @is_complete() { return :complete(@summary()) }
  :open(@numbers_of(:unsampled), @numbers_of(:needs_resample))
}

// Returns none while the survey is open.
pub fn Survey.results(self) -> Summary? {
  claim result == if @progress() is :complete(summary) { some(summary) } else { none }

  if @is_complete() { @summary() } else { none }
}

fn Survey.summary(self) -> Summary {
  claim result.valid == @points.count(point => point is :valid(_))
  claim result.lost == @points.count(point => point is :lost)
  claim result.averages == averages.of(@valid_readings())

  readings = @valid_readings()
  lost = @points.count(point => point is :lost)
  Summary { valid: readings.size, lost, averages: averages.of(readings) }
}

fn Survey.valid_readings(self) -> List<Reading> {
  claim result.size == @points.count(point => point is :valid(_))
  claim every kept in result { @points.has(:valid(kept)) and not kept.measured.is_short() }

  // Each valid point counts once.
  claim result.sum(kept => kept.water())
    == @points.sum(point => if point is :valid(kept) { kept.water() } else { 0 })
  claim result.sum(kept => kept.measured.depth)
    == @points.sum(point => if point is :valid(kept) { kept.measured.depth } else { 0 })

  @points.filter_map(point => if point is :valid(kept) { kept } else { none })
}

fn Survey.numbers_of(self, wanted: Point) -> List<Int> {
  claim @are_numbers_of(wanted, result)

  var numbers = List<Int>()
  for index, point in @points {
    if point == wanted { numbers.push(index + 1) }
  }

  numbers
}

spec fn Survey.are_numbers_of(self, wanted: Point, numbers: [Int]) -> Bool {
  (every number in numbers { @points.get(number - 1) == some(wanted) })
    and (every index, point in @points {
      if point == wanted { numbers.has(index + 1) }
    })
    and (every i in 1..numbers.size { numbers[i - 1] < numbers[i] })
}
