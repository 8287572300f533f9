// A slow, plain model of the server, written from SPEC.md and README.md. It calls none of the
// server's code. It keeps just the reports that it accepted, and works every reply out from those.
import sim

pub data Visit { course: Text, date: Text }
pub data Core { depth: Int, length: Int, grams: Int, tare: Int, area: Int }

pub type Step =
  | open(visit: Visit, count: Int)
  | sample(visit: Visit, point: Int, core: Core)
  | lost(visit: Visit, point: Int)
  | status(visit: Visit)
  | points(visit: Visit)
  | history(visit: Visit, point: Int)
  | finished(after: Int)

fn Visit.words(self) -> Text { "{@course} {@date}" }

pub fn Step.line(self) -> Text {
  match self {
    :open(visit, count) => "OPEN {visit.words()} {count}"
    :sample(visit, point, Core { depth, length, grams, tare, area }) =>
      "SAMPLE {visit.words()} {point} {depth} {length} {tare + grams} {tare} {area}"
    :lost(visit, point) => "LOST {visit.words()} {point}"
    :status(visit) => "STATUS {visit.words()}"
    :points(visit) => "POINTS {visit.words()}"
    :history(visit, point) => "HISTORY {visit.words()} {point}"
    :finished(after) => "FINISHED {after}"
  }
}

pub type Model {
  counts: Map<Visit, Int> = Map(),
  valid: Map<(Visit, Int), Core> = Map(),
  short: Set<(Visit, Int)> = Set(),
  lost: Set<(Visit, Int)> = Set(),
  finished: List<Visit> = [],
}

pub Model is Equal

pub fn Model.new() -> Model { Model {} }

// Returns the reply. An error is just "ERR" and its name.
pub fn Model.handle(edit self, step: Step) -> Text {
  reply = @reply_to(step)
  for visit, _ in @counts {
    if @unsettled(visit).is_empty() { _ = @finished.push_unique(visit) }
  }

  reply
}

fn Model.reply_to(edit self, step: Step) -> Text {
  match step {
    :open(visit, count) => {
      if @counts.get_or_insert(visit, count) != count { return "ERR conflict" }
      @status(visit)
    }
    :sample(visit, point, core) => @sample(visit, point, core)
    :lost(visit, point) => {
      count = @counts.get(visit) else return "ERR missing"
      if point > count { return "ERR point" }
      if @valid.has((visit, point)) { return "ERR settled" }
      @lost.add((visit, point))
      @status(visit)
    }
    :status(visit) => if @counts.has(visit) { @status(visit) } else { "ERR missing" }
    :points(visit) => {
      count = @counts.get(visit) else return "ERR missing"
      counted(List.filled_by(count, i => @current_row(visit, i + 1)))
    }
    :history(visit, point) => {
      count = @counts.get(visit) else return "ERR missing"
      if point > count { return "ERR point" }
      counted(if @unsettled(visit).has(point) { [] } else { [@current_row(visit, point)] })
    }
    :finished(after) => {
      if after > @finished.size { return "ERR cursor" }
      var reply = "OK count={@finished.size - after}"
      for index in after..@finished.size {
        visit = @finished[index]
        reply.add("\nnumber={index + 1} course={visit.course} date={visit.date} {@results(visit)}")
      }

      reply
    }
  }
}

fn Model.sample(edit self, visit: Visit, point: Int, core: Core) -> Text {
  count = @counts.get(visit) else return "ERR missing"
  if core.length > core.depth { return "ERR overlong" }
  if core.length * 100 >= core.depth * 90 {
    if core.grams < 0 { return "ERR underweight" }
    if core.grams * 1_000 > core.depth * core.area { return "ERR overweight" }
  }

  if point > count { return "ERR point" }
  if @lost.has((visit, point)) { return "ERR settled" }
  if @valid.get((visit, point)) is some(first) and first != core { return "ERR settled" }

  var needed = 0
  while needed * 100 < core.depth * 90 { needed += 1 }
  if core.length < needed {
    @short.add((visit, point))
    return "RESAMPLE point={point} min_core_mm={needed}"
  }

  // A kilogram is 1,000 grams, and a cubic metre is 1,000,000,000 cubic millimetres.
  is_light = core.grams * 1_000_000_000 < 20 * 1_000 * core.depth * core.area
  if core.depth >= 300 and is_light and not @valid.has((visit, point)) { return "ERR light" }

  @valid[(visit, point)] = core
  "{@status(visit)} point_water_mm={decimal(water_of(core))}"
}

fn Model.current_row(self, visit: Visit, point: Int) -> Text {
  if @valid.get((visit, point)) is some(core) { return "point={point} version=1 {valid_row(core)}" }
  if @lost.has((visit, point)) { return "point={point} version=1 state=lost" }
  "point={point} version=0 state={if @short.has((visit, point)) { "resample" } else { "unsampled" }}"
}

fn Model.unsettled(self, visit: Visit) -> List<Int> {
  List
    .filled_by(@counts.get(visit) else 0, i => i + 1)
    .filter(point => not @valid.has((visit, point)) and not @lost.has((visit, point)))
}

fn Model.status(self, visit: Visit) -> Text {
  left = @unsettled(visit)
  if left.is_empty() { return "COMPLETE {@results(visit)}" }
  unsampled = left.filter(point => not @short.has((visit, point)))
  short = left.filter(point => @short.has((visit, point)))
  "OK unsampled={with_commas(unsampled)} resample={with_commas(short)}"
}

fn Model.results(self, visit: Visit) -> Text {
  var count = 0, depth = 0, water = 0
  for (sampled, _), core in @valid {
    if sampled != visit { continue }
    count += 1
    depth += core.depth * 10
    water += water_of(core)
  }

  mean_depth: Text = if count == 0 { "-" } else { decimal(nearest(depth, count)) }
  mean_water: Text = if count == 0 { "-" } else { decimal(nearest(water, count)) }
  density: Text = if depth == 0 { "-" } else { "{nearest(water * 1_000, depth)}" }
  lost = @lost.count(key => key.0 == visit)
  "depth_mm={mean_depth} water_mm={mean_water} density_kg_m3={density} valid={count} lost={lost}"
}

fn valid_row(core: Core) -> Text {
  Core { depth, length, grams, tare, area } = core
  density: Text = if depth == 0 { "-" } else { "{nearest(water_of(core) * 1_000, depth * 10)}" }
  "state=valid depth_mm={depth} core_mm={length} weight_g={tare + grams} tare_g={tare} "
    + "area_mm2={area} water_mm={decimal(water_of(core))} density_kg_m3={density}"
}

fn counted(rows: [Text]) -> Text { "OK count={rows.size}" + rows.map(row => "\n{row}").join("") }

// A gram of water is a cubic centimetre, and the answer is in tenths of a millimetre.
fn water_of(core: Core) -> Int { nearest(core.grams * 10 * 10 * 10 * 10, core.area) }

fn nearest(top: Int, bottom: Int) -> Int {
  top / bottom + if top % bottom >= bottom - top % bottom { 1 } else { 0 }
}

fn decimal(tenths: Int) -> Text { (F64(tenths) / 10.0).to_fixed(1) }

fn with_commas(points: [Int]) -> Text {
  if points.is_empty() { "-" } else { points.map(point => "{point}").join(",") }
}

// ## Random steps

// The last two each differ from the first in one way.
pub const visits: List<Visit> = [
  Visit { course: "rose", date: "2027-01-07" },
  Visit { course: "alta", date: "2027-01-07" },
  Visit { course: "rose", date: "2026-12-07" },
]

// There are few surveys and points, so that crews often want the same one.
pub fn random_step() -> Step {
  visit = visits[if Sim.below(3) == 0 { 1 + Sim.below(2) } else { 0 }]
  point = 1 + Sim.below(3)
  match Sim.below(12) {
    0 | 1 => :open(visit, point)
    2 => :lost(visit, point)
    3 => :status(visit)
    4 => :finished(Sim.below(3))
    5 => :points(visit)
    6 => :history(visit, point)
    else => :sample(visit, point, random_core())
  }
}

// Most are near 90%, some are near 20 kg/m3, and a few are impossible. With an area of 4,000, an
// odd weight gives a half.
fn random_core() -> Core {
  depth = [0, 10, 299, 300, 999, 1_000, 1_001, 2_345][Sim.below(8)]
  area = [1_117, 3_000, 4_000][Sim.below(3)]
  Core {
    depth,
    length: max(depth * 9 / 10 - 1 + Sim.below(4), 0),
    grams: match Sim.below(5) {
      0 => 0
      1 => depth * area / 50_000 - 1 + Sim.below(3)
      else => Sim.below(600) - 10
    },
    tare: [10, 1_500, 2_250][Sim.below(3)],
    area,
  }
}
