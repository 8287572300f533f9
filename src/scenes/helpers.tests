// What the scenes in this folder share. A scene runs the real main on a simulated network, disk and
// clock, by main.tests' `with_server`.
import net
import server/scenarios { kill, power_loss, send_sigterm, start, write_bytes }
import ../model { Model, Step, visits }

// ## Talking to the server

// Sends a request on the named connection, which stays open. Returns the reply, which is empty if
// there wasn't one.
pub fn send(connection: Str, request: Str) -> Text {
  write_bytes(connection, "{request}\n", 10s).bytes().utf8_lossy().trim_end()
}

pub fn without_advice(reply: Str) -> Text {
  if reply.words().list()[..] is ["ERR", name, ..] { "ERR {name}" } else { reply }
}

// Sends each line that begins with "> ", and expects the lines below it as the reply. R and A stand
// for two surveys, and an error's advice is left out.
pub fn expect_session(session: Str) {
  for exchange in "\n{session}".split_text("\n> ").list()[1..] {
    (short_line, expected) = exchange.cut('\n')
    line = "{short_line} ".replace(" R ", " rose 2027-01-07 ").replace(" A ", " alta 2027-01-07 ")
    expect (line, without_advice(send("ann", line))) == (line, copy (expected else ""))
  }
}

// Sends a file on a new connection, closes its sending side, and reads until the server closes.
// Returns the replies, without any advice.
pub fn send_file(contents: [u8]) -> List<Text> {
  :ok(socket) = Net.connect("127.0.0.1", scenarios.port) else panic("the server is listening")
  expect Net.write(socket, contents) is :sent
  Net.shutdown(socket)

  var replies = List<u8>()
  while Net.read(socket, edit replies, 4_096) is :ok(_) {}
  replies.utf8_lossy().lines().map(reply => without_advice(reply))
}

// ## Restarts

pub type Restart = stop | crash | power_cut

pub fn restart(how: Restart) {
  match how {
    :stop => send_sigterm()
    :crash => kill()
    :power_cut => power_loss()
  }

  start([])
}

// ## Comparing the server with the model

// Sends a step, and leaves the advice out of an error, as the model does.
pub fn send_step(crew: Str, step: Step) -> Text { without_advice(send(crew, step.line())) }

// Takes each step in both, and expects the same reply.
pub fn expect_model_replies(edit expected: Model, crew: Str, steps: [Step]) {
  for step in steps { expect send_step(crew, step) == expected.handle(step) }
}

// Opens each survey with two points and changes them at random. Returns the steps that were
// acknowledged.
pub fn make_changes(edit expected: Model, count: Size, next_step: fn(Model) -> Step) -> List<Step> {
  var acknowledged = List<Step>()
  for index in 0..visits.size + count {
    step = if visits.get(index) is some(visit) { Step.open(visit, 2) } else { next_step(expected) }

    reply = send_step("ann", step)
    expect reply == expected.handle(step)
    if not reply.starts_with("ERR ") { acknowledged.push(step) }
  }

  acknowledged
}

pub fn every_query() -> List<Step> {
  visits.flat_map(visit => [
    Step.status(visit),
    :points(visit),
    :history(visit, 1),
    :history(visit, 2),
  ]) + [:finished(0)]
}

// ## Rose's usual samples, and what comes of them

pub const point_1_sample = "SAMPLE rose 2027-01-07 1 1500 1420 2780 2250 1117"

// The tare is typed twice, in place of a weight of 2830.
pub const light_point_2_sample = "SAMPLE rose 2027-01-07 2 1600 1510 2250 2250 1117"

// If point 1 is the survey's only one: its results, the reply to its sample, and the office's list.
pub const one_point_results = "depth_mm=1500.0 water_mm=474.5 density_kg_m3=316 valid=1 lost=0"
pub const one_point_completed = "COMPLETE {one_point_results} point_water_mm=474.5"
pub const one_point_listed = "OK count=1\nnumber=1 course=rose date=2027-01-07 {one_point_results}"

// The results if it also has point 2, with the right weight.
pub const two_point_results = "depth_mm=1550.0 water_mm=496.9 density_kg_m3=321 valid=2 lost=0"
