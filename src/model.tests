// A slow, plain model of the server, written from SPEC.md and README.md. It calls none of the
// server's code. It keeps just the reports that it accepted, and works every reply out from those.
import sim

pub data Core { depth: Int, length: Int, grams: Int, area: Int }

pub type Step =
  | open(course: Text, count: Int)
  | sample(course: Text, point: Int, core: Core)
  | lost(course: Text, point: Int)
  | status(course: Text)
  | finished(after: Int)

const date = "2027-01-07"
const tare = 2_250

pub fn Step.line(self) -> Text {
  match self {
    :open(course, count) => "OPEN {course} {date} {count}"
    :sample(course, point, Core { depth, length, grams, area }) =>
      "SAMPLE {course} {date} {point} {depth} {length} {tare + grams} {tare} {area}"
    :lost(course, point) => "LOST {course} {date} {point}"
    :status(course) => "STATUS {course} {date}"
    :finished(after) => "FINISHED {after}"
  }
}

pub type Model {
  counts: Map<Text, Int> = Map(),
  valid: Map<(Text, Int), Core> = Map(),
  short: Set<(Text, Int)> = Set(),
  lost: Set<(Text, Int)> = Set(),
  finished: List<Text> = [],
}

pub Model is Equal

pub fn Model.new() -> Model { Model {} }

// Returns the reply. An error is just "ERR" and its name.
pub fn Model.handle(edit self, step: Step) -> Text {
  reply = @reply_to(step)
  for course, _ in @counts {
    if @unsettled(course).is_empty() { _ = @finished.push_unique(course) }
  }

  reply
}

fn Model.reply_to(edit self, step: Step) -> Text {
  match step {
    :open(course, count) => {
      if @counts.get_or_insert(course, count) != count { return "ERR conflict" }
      @status(course)
    }
    :sample(course, point, core) => @sample(course, point, core)
    :lost(course, point) => {
      count = @counts.get(course) else return "ERR missing"
      if point > count { return "ERR point" }
      if @valid.has((course, point)) { return "ERR settled" }
      @lost.add((course, point))
      @status(course)
    }
    :status(course) => if @counts.has(course) { @status(course) } else { "ERR missing" }
    :finished(after) => {
      if after > @finished.size { return "ERR cursor" }
      var reply = "OK count={@finished.size - after}"
      for index in after..@finished.size {
        course = @finished[index]
        reply.add("\nnumber={index + 1} course={course} date={date} {@results(course)}")
      }

      reply
    }
  }
}

fn Model.sample(edit self, course: Text, point: Int, core: Core) -> Text {
  if core.length > core.depth { return "ERR overlong" }
  if core.grams < 0 { return "ERR underweight" }
  if core.grams * 1_000 > core.depth * core.area { return "ERR overweight" }
  count = @counts.get(course) else return "ERR missing"
  if point > count { return "ERR point" }
  if @lost.has((course, point)) { return "ERR settled" }
  if @valid.get((course, point)) is some(first) and first != core { return "ERR settled" }

  var needed = 0
  while needed * 100 < core.depth * 90 { needed += 1 }
  if core.length < needed {
    @short.add((course, point))
    return "RESAMPLE point={point} min_core_mm={needed}"
  }

  @valid[(course, point)] = core
  "{@status(course)} point_water_mm={decimal(water_of(core))}"
}

fn Model.unsettled(self, course: Text) -> List<Int> {
  List
    .filled_by(@counts.get(course) else 0, i => i + 1)
    .filter(point => not @valid.has((course, point)) and not @lost.has((course, point)))
}

fn Model.status(self, course: Text) -> Text {
  left = @unsettled(course)
  if left.is_empty() { return "COMPLETE {@results(course)}" }
  unsampled = left.filter(point => not @short.has((course, point)))
  short = left.filter(point => @short.has((course, point)))
  "OK unsampled={with_commas(unsampled)} resample={with_commas(short)}"
}

fn Model.results(self, course: Text) -> Text {
  var count = 0, depth = 0, water = 0
  for (name, _), core in @valid {
    if name != course { continue }
    count += 1
    depth += core.depth * 10
    water += water_of(core)
  }

  mean_depth: Text = if count == 0 { "-" } else { decimal(nearest(depth, count)) }
  mean_water: Text = if count == 0 { "-" } else { decimal(nearest(water, count)) }
  density: Text = if depth == 0 { "-" } else { "{nearest(water * 1_000, depth)}" }
  lost = @lost.count(key => key.0 == course)
  "depth_mm={mean_depth} water_mm={mean_water} density_kg_m3={density} valid={count} lost={lost}"
}

// A gram of water is a cubic centimetre, and the answer is in tenths of a millimetre.
fn water_of(core: Core) -> Int { nearest(core.grams * 10 * 10 * 10 * 10, core.area) }

fn nearest(top: Int, bottom: Int) -> Int {
  top / bottom + if top % bottom >= bottom - top % bottom { 1 } else { 0 }
}

fn decimal(tenths: Int) -> Text { (F64(tenths) / 10.0).to_fixed(1) }

fn with_commas(points: [Int]) -> Text {
  if points.is_empty() { "-" } else { points.map(point => "{point}").join(",") }
}

// ## Random steps

// There are few courses and points, so that crews often want the same one.
pub fn random_step() -> Step {
  course: Text = if Sim.below(3) == 0 { "alta" } else { "rose" }
  point = 1 + Sim.below(3)
  match Sim.below(10) {
    0 | 1 => :open(course, point)
    2 => :lost(course, point)
    3 => :status(course)
    4 => :finished(Sim.below(3))
    else => :sample(course, point, random_core())
  }
}

// Most are near 90%, and a few are impossible. With an area of 4,000, an odd weight gives a half.
fn random_core() -> Core {
  depth = [0, 10, 999, 1_000, 1_001, 2_345][Sim.below(6)]
  Core {
    depth,
    length: max(depth * 9 / 10 - 1 + Sim.below(4), 0),
    grams: if Sim.below(4) == 0 { 0 } else { Sim.below(600) - 10 },
    area: [1_117, 3_000, 4_000][Sim.below(3)],
  }
}
