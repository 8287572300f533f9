// Several crews act at once, and the server's tasks run in many orders.
import concurrency_check
import sim
import tasks
import server/scenarios { set_disk_fault }
import ../main { with_server }
import ../model { Model, random_step, Step, visits }
import ./helpers { expect_model_replies, send, send_step, without_advice }

with scenarios

// ## Two crews that want the same thing

test "when two crews sample the same point at once, one sample stands and the other crew is told" {
  with_server(() => simulate(only: [], () => {
    _ = send("lead", "OPEN rose 2027-01-07 1")
    replies = tasks
      .map([2_780, 2_900], weight => {
        send("crew {weight}", "SAMPLE rose 2027-01-07 1 1500 1420 {weight} 2250 1117")
      })
      .sorted()
    expect replies[0].starts_with("COMPLETE ") and replies[1].starts_with("ERR settled ")
    expect replies[0].starts_with("{send("office", "STATUS rose 2027-01-07")} point_water_mm=")
  }))
}

test "when two crews correct the same version at once, one stands and the other crew is told" {
  with_server(() => simulate(only: [], () => {
    _ = send("lead", "OPEN rose 2027-01-07 1")
    _ = send("lead", "LOST rose 2027-01-07 1")
    replies = tasks
      .map([2_780, 2_900], weight => {
        send("crew {weight}", "CORRECT rose 2027-01-07 1 1 1500 1420 {weight} 2250 1117")
      })
      .sorted()
    expect replies[0].starts_with("COMPLETE ") and replies[1].starts_with("ERR stale ")

    standing = replies[0].trim_prefix("COMPLETE ").cut_text(" point_water_mm=").0
    expect send("office", "FINISHED 1")
      == "OK count=1\nnumber=2 course=rose date=2027-01-07 {standing} replaces=1"
  }))
}

test "when two crews recount a survey at once, one number stands and the other crew is told" {
  with_server(() => simulate(only: [], () => {
    _ = send("lead", "OPEN rose 2027-01-07 12")
    replies = tasks.map([2, 3], to => send("crew {to}", "RECOUNT rose 2027-01-07 12 {to}")).sorted()
    expect replies[0].starts_with("ERR conflict ")
    expect replies[1] == send("office", "STATUS rose 2027-01-07")
  }))
}

test "when one crew samples a point as another drops it, just one of them is accepted" {
  with_server(() => simulate(only: [], () => {
    _ = send("lead", "OPEN rose 2027-01-07 2")
    (sampled, recounted) = tasks.all(
      () => without_advice(send("ann", "SAMPLE rose 2027-01-07 2 1500 1420 2780 2250 1117")),
      () => without_advice(send("bo", "RECOUNT rose 2027-01-07 2 1")),
    )

    left = "OK unsampled=1 resample=-"
    expect (sampled == "{left} point_water_mm=474.5" and recounted == "ERR sampled")
      or (sampled == "ERR point" and recounted == left)
  }))
}

// ## Random requests

fn expect_crews_fit(first: Model, crews: Size, steps_each: Size, next_step: fn() -> Step) {
  // With a slow disk, reports arrive while an earlier one is still being saved.
  set_disk_fault(:slow(300ms), optional: true)
  pace = concurrency_check.Timing { gaps: [0s, 0s, 50ms, 400ms] }
  calls = tasks.map_index(crews, crew => List.filled_by(steps_each, _ => {
    concurrency_check.call(next_step(), pace, step => send_step("crew {crew}", step))
  }))

  violation = concurrency_check.find_violation(
    first,
    concurrency_check.merge(calls),
    (expected, call) => call.result == expected.handle(call.request),
  )
  expect violation is none
}

fn expect_some_order_fits(crews: Size, steps_each: Size, points: Int) {
  var first = Model()
  expect_model_replies(edit first, "lead", [Step.open(visits[0], points)])
  expect_crews_fit(first, crews, steps_each, () => random_step())
}

test "concurrent crews' replies match some order of handling them one at a time" {
  with_server(
    () => simulate(only: [], () => expect_some_order_fits(crews: 4, steps_each: 5, points: 3))
  )
}

// Its runs are short, so more orders of the server's tasks are tried.
test "one request from each of three crews matches some order too" {
  with_server(
    () => simulate(only: [], () => expect_some_order_fits(crews: 3, steps_each: 1, points: 2))
  )
}

test "corrections and queries that overlap match some order too" {
  with_server(() => simulate(only: [], () => {
    var first = Model()
    finishing = [Step.open(visits[0], 2), :lost(visits[0], 1), :lost(visits[0], 2)]
    expect_model_replies(edit first, "lead", finishing)

    queries: [Step] = [:points(visits[0]), :history(visits[0], 1), :finished(0)]
    expect_crews_fit(first, 3, 3, () => {
      if Sim.below(3) == 0 { queries[Sim.below(3)] } else { first.random_change() }
    })
  }))
}

test "recounts, reports and queries that overlap match some order too" {
  with_server(() => simulate(only: [], () => {
    var first = Model()
    expect_model_replies(edit first, "lead", [Step.open(visits[0], 2), :lost(visits[0], 1)])

    queries: [Step] = [:status(visits[0]), :points(visits[0]), :finished(0)]
    expect_crews_fit(first, 3, 3, () => {
      if Sim.below(3) == 0 { queries[Sim.below(3)] } else { first.random_change_or_recount() }
    })
  }))
}
