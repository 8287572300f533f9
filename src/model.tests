// A slow, plain model of the server, written from SPEC.md and README.md. It calls none of the
// server's code. It keeps just the reports that it accepted, and works every reply out from those.
import sim

pub data Visit { course: Text, date: Text }
pub data Core { depth: Int, length: Int, grams: Int, tare: Int, area: Int }

pub type Step =
  | open(visit: Visit, count: Int)
  | sample(visit: Visit, point: Int, core: Core)
  | lost(visit: Visit, point: Int)
  | correct(visit: Visit, point: Int, version: Int, core: Core?)
  | recount(visit: Visit, from: Int, to: Int)
  | status(visit: Visit)
  | points(visit: Visit)
  | history(visit: Visit, point: Int)
  | finished(after: Int)

fn Visit.words(self) -> Text { "{@course} {@date}" }

fn Core.words(self) -> Text { "{@depth} {@length} {@tare + @grams} {@tare} {@area}" }

pub fn Step.line(self) -> Text {
  match self {
    :open(visit, count) => "OPEN {visit.words()} {count}"
    :sample(visit, point, core) => "SAMPLE {visit.words()} {point} {core.words()}"
    :lost(visit, point) => "LOST {visit.words()} {point}"
    :correct(visit, point, version, none) => "CORRECT {visit.words()} {point} {version} LOST"
    :correct(visit, point, version, some(core)) =>
      "CORRECT {visit.words()} {point} {version} {core.words()}"
    :recount(visit, from, to) => "RECOUNT {visit.words()} {from} {to}"
    :status(visit) => "STATUS {visit.words()}"
    :points(visit) => "POINTS {visit.words()}"
    :history(visit, point) => "HISTORY {visit.words()} {point}"
    :finished(after) => "FINISHED {after}"
  }
}

type Version = valid(Core) | lost | resample

pub type Model {
  counts: Map<Visit, Int> = Map(),
  versions: Map<(Visit, Int), List<Version>> = Map(),
  short: Set<(Visit, Int)> = Set(),
  recounts: Map<Visit, List<(Int, Int)>> = Map(),
  rows: List<Text> = [],
  last_rows: Map<Visit, Int> = Map(),
}

pub Model is Equal

pub fn Model.new() -> Model { Model {} }

// Returns the reply. An error is just "ERR" and its name.
pub fn Model.handle(edit self, step: Step) -> Text {
  match step {
    :open(visit, count) => {
      if @counts.get_or_insert(visit, count) != count { return "ERR conflict" }
      @status(visit)
    }
    :sample(visit, point, core) => @sample(visit, point, core)
    :lost(visit, point) => {
      count = @counts.get(visit) else return "ERR missing"
      if point > count { return "ERR point" }
      @report(visit, point, :lost) else @status(visit)
    }
    :correct(visit, point, version, core) => @correct(visit, point, version, core)
    :recount(visit, from, to) => @recount(visit, from, to)
    :status(visit) => if @counts.has(visit) { @status(visit) } else { "ERR missing" }
    :points(visit) => {
      count = @counts.get(visit) else return "ERR missing"
      counted(List.filled_by(count, i => @current_row(visit, i + 1)))
    }
    :history(visit, point) => {
      count = @counts.get(visit) else return "ERR missing"
      all = @versions_of(visit, point)
      if point > count and all.is_empty() { return "ERR point" }
      counted(List.filled_by(all.size, i => "point={point} version={i + 1} {describe(all[i])}"))
    }
    :finished(after) => {
      if after > @rows.size { return "ERR cursor" }
      counted(@rows[after..].first_items(100))
    }
  }
}

fn Model.sample(edit self, visit: Visit, point: Int, core: Core) -> Text {
  count = @counts.get(visit) else return "ERR missing"
  if impossibility(core) is some(error) { return error }
  if point > count { return "ERR point" }

  if is_short(core) {
    if @is_settled(visit, point) { return "ERR settled" }
    if @current(visit, point) is none { @short.add((visit, point)) }
  } else if @report(visit, point, :valid(core)) is some(error) {
    return error
  }

  @acknowledge(visit, point, core)
}

// Takes a valid sample or a mark of lost that isn't a correction, or else returns the error.
fn Model.report(edit self, visit: Visit, point: Int, sent: Version) -> Text? {
  if @current(visit, point) == sent { return none }
  if @versions_of(visit, point).has(sent) { return "ERR stale" }
  if @is_settled(visit, point) { return "ERR settled" }
  if sent is :valid(core) and implausibility(core) is some(error) { return error }
  @add_version(visit, point, sent)
  none
}

fn Model.correct(edit self, visit: Visit, point: Int, version: Int, core: Core?) -> Text {
  count = @counts.get(visit) else return "ERR missing"
  if point > count { return "ERR point" }
  latest = @versions_of(visit, point).size
  if version < 1 or version > latest { return "ERR version" }

  sent: Version = match core {
    none => :lost
    some(numbers) => if is_short(numbers) { :resample } else { :valid(numbers) }
  }

  if @current(visit, point) != sent {
    if version != latest { return "ERR stale" }
    if sent is :valid(numbers) {
      if impossibility(numbers) is some(error) { return error }
      if implausibility(numbers) is some(error) { return error }
    }

    @add_version(visit, point, sent)
  }

  if core is some(numbers) { @acknowledge(visit, point, numbers) } else { @status(visit) }
}

fn Model.recount(edit self, visit: Visit, from: Int, to: Int) -> Text {
  count = @counts.get(visit) else return "ERR missing"
  earlier = @recounts.get(visit) else []
  if from != count {
    return if earlier.last() == (from, to) { @status(visit) } else { "ERR conflict" }
  }

  if to == from { return @status(visit) }
  if earlier.has((from, to)) { return "ERR conflict" }  // NOTES.md, rule 5
  for point in to + 1..=from {
    was_reported = @current(visit, point) is not none or @short.has((visit, point))
    if was_reported and @current(visit, point) != :lost { return "ERR sampled" }
  }

  was_open = not @unsettled(visit).is_empty()
  @counts[visit] = to
  @recounts.get_or_insert(visit, []).push((from, to))
  @tell_office(visit, was_open)
  @status(visit)
}

fn Model.add_version(edit self, visit: Visit, point: Int, version: Version) {
  was_open = not @unsettled(visit).is_empty()
  @versions.get_or_insert((visit, point), []).push(version)
  @tell_office(visit, was_open)
}

fn Model.tell_office(edit self, visit: Visit, was_open: Bool) {
  is_open = not @unsettled(visit).is_empty()
  if was_open and is_open { return }

  news: Text = if is_open { "state=withdrawn" } else { @results(visit) }
  ending: Text = if @last_rows.get(visit) is some(number) { " replaces={number}" } else { "" }
  @rows.push("number={@rows.size + 1} course={visit.course} date={visit.date} {news}{ending}")
  @last_rows[visit] = @rows.size
}

fn Model.acknowledge(self, visit: Visit, point: Int, core: Core) -> Text {
  if not is_short(core) {
    return "{@status(visit)} point_water_mm={decimal(water_of(core))}"
  }

  var needed = 0
  while needed * 100 < core.depth * 90 { needed += 1 }
  "RESAMPLE point={point} min_core_mm={needed}"
}

fn is_short(core: Core) -> Bool { core.length * 100 < core.depth * 90 }

fn impossibility(core: Core) -> Text? {
  if core.length > core.depth { return "ERR overlong" }
  if is_short(core) { return none }
  if core.grams < 0 { return "ERR underweight" }
  if core.grams * 1_000 > core.depth * core.area { return "ERR overweight" }
  none
}

// These are only asked of a sample that would be a point's next version.
fn implausibility(core: Core) -> Text? {
  if core.area > 10_000 { return "ERR area" }
  if is_light(core) { return "ERR light" }
  none
}

// A kilogram is 1,000 grams, and a cubic metre is 1,000,000,000 cubic millimetres.
fn is_light(core: Core) -> Bool {
  core.depth >= 300 and core.grams * 1_000_000_000 < 20 * 1_000 * core.depth * core.area
}

fn Model.versions_of(self, visit: Visit, point: Int) -> List<Version> {
  @versions.get((visit, point)) else []
}

fn Model.current(self, visit: Visit, point: Int) -> Version? { @versions_of(visit, point).last() }

fn Model.is_settled(self, visit: Visit, point: Int) -> Bool {
  @current(visit, point) is some(:valid(_) | :lost)
}

fn Model.current_row(self, visit: Visit, point: Int) -> Text {
  start = "point={point} version={@versions_of(visit, point).size}"
  if @current(visit, point) is some(version) { return "{start} {describe(version)}" }
  if @short.has((visit, point)) { "{start} state=resample" } else { "{start} state=unsampled" }
}

fn Model.unsettled(self, visit: Visit) -> List<Int> {
  List
    .filled_by(@counts.get(visit) else 0, i => i + 1)
    .filter(point => not @is_settled(visit, point))
}

fn Model.status(self, visit: Visit) -> Text {
  left = @unsettled(visit)
  if left.is_empty() { return "COMPLETE {@results(visit)}" }
  short = left.filter(point => @short.has((visit, point)) or @current(visit, point) == :resample)
  unsampled = left.filter(point => not short.has(point))
  "OK unsampled={with_commas(unsampled)} resample={with_commas(short)}"
}

fn Model.results(self, visit: Visit) -> Text {
  var count = 0, lost = 0, depth = 0, water = 0
  for (sampled, point), all in @versions {
    if sampled != visit or point > @counts[visit] { continue }
    if all.last() is some(:lost) { lost += 1 }
    some(:valid(core)) = all.last() else continue
    count += 1
    depth += core.depth * 10
    water += water_of(core)
  }

  mean_depth: Text = if count == 0 { "-" } else { decimal(nearest(depth, count)) }
  mean_water: Text = if count == 0 { "-" } else { decimal(nearest(water, count)) }
  density: Text = if depth == 0 { "-" } else { "{nearest(water * 1_000, depth)}" }
  "depth_mm={mean_depth} water_mm={mean_water} density_kg_m3={density} valid={count} lost={lost}"
}

fn describe(version: Version) -> Text {
  :valid(core) = version else return if version is :lost { "state=lost" } else { "state=resample" }
  Core { depth, length, grams, tare, area } = core
  density: Text = if depth == 0 { "-" } else { "{nearest(water_of(core) * 1_000, depth * 10)}" }
  "state=valid depth_mm={depth} core_mm={length} weight_g={tare + grams} tare_g={tare} "
    + "area_mm2={area} water_mm={decimal(water_of(core))} density_kg_m3={density}"
}

fn counted(rows: [Text]) -> Text { "OK count={rows.size}" + rows.map(row => "\n{row}").join("") }

// A gram of water is a cubic centimetre, and the answer is in tenths of a millimetre.
fn water_of(core: Core) -> Int { nearest(core.grams * 10 * 10 * 10 * 10, core.area) }

fn nearest(top: Int, bottom: Int) -> Int {
  top / bottom + if top % bottom >= bottom - top % bottom { 1 } else { 0 }
}

fn decimal(tenths: Int) -> Text { (F64(tenths) / 10.0).to_fixed(1) }

fn with_commas(points: [Int]) -> Text {
  if points.is_empty() { "-" } else { points.map(point => "{point}").join(",") }
}

// ## Random steps

// The last two each differ from the first in one way.
pub const visits: List<Visit> = [
  Visit { course: "rose", date: "2027-01-07" },
  Visit { course: "alta", date: "2027-01-07" },
  Visit { course: "rose", date: "2026-12-07" },
]

// There are few surveys and points, so that crews often want the same one.
pub fn random_step() -> Step {
  visit = visits[if Sim.below(3) == 0 { 1 + Sim.below(2) } else { 0 }]
  point = 1 + Sim.below(3)
  match Sim.below(18) {
    0 | 1 => :open(visit, point)
    2 => :lost(visit, point)
    3 => :status(visit)
    4 => :finished(Sim.below(3))
    5 => :points(visit)
    6 => :history(visit, point)
    7 => :correct(visit, point, Sim.below(4), none)
    8..=10 => :correct(visit, point, Sim.below(4), random_core())
    11 | 12 => :recount(visit, point, 1 + Sim.below(3))
    else => :sample(visit, point, random_core())
  }
}

// Most of these change a point, and many send numbers that it has held before. It's for surveys of
// two points, so that they often finish and reopen.
pub fn Model.random_change(self) -> Step {
  visit = visits[if Sim.below(4) == 0 { 1 + Sim.below(2) } else { 0 }]
  point = 1 + Sim.below(2)
  version = @versions_of(visit, point).size + [0, 0, 0, 0, -1, 1][Sim.below(6)]
  core = Core {
    depth: 1_000,
    length: [899, 900, 900][Sim.below(3)],
    grams: [0, 300, 300, 301, 400][Sim.below(5)],
    tare: 2_250,
    area: if Sim.below(8) == 0 { 11_170 } else { 1_117 },
  }

  match Sim.below(8) {
    0 => :lost(visit, point)
    1..=3 => :sample(visit, point, core)
    4 => :correct(visit, point, version, none)
    else => :correct(visit, point, version, core)
  }
}

// Half of these are recounts, which often drop a point that's been reported, or bring one back.
pub fn Model.random_change_or_recount(self) -> Step {
  if Sim.below(2) == 0 { return @random_change() }
  visit = visits[if Sim.below(4) == 0 { 1 } else { 0 }]
  from = if Sim.below(4) == 0 { 1 + Sim.below(4) } else { @counts.get(visit) else 1 }
  :recount(visit, from, [1, 1, 2, 2, 3, 4][Sim.below(6)])
}

// Most are near 90%, some are near 20 kg/m3 or the largest area, and a few are impossible. With an
// area of 4,000, an odd weight gives a half.
fn random_core() -> Core {
  depth = [0, 10, 299, 300, 999, 1_000, 1_001, 2_345][Sim.below(8)]
  area = [1_117, 1_117, 3_000, 4_000, 4_000, 10_000, 10_001, 100_000][Sim.below(8)]
  Core {
    depth,
    length: max(depth * 9 / 10 - 1 + Sim.below(4), 0),
    grams: match Sim.below(5) {
      0 => 0
      1 => depth * area / 50_000 - 1 + Sim.below(3)
      else => Sim.below(600) - 10
    },
    tare: [10, 1_500, 2_250][Sim.below(3)],
    area,
  }
}
