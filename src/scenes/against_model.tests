// One crew sends random requests, and has to get the replies that the model gives.
import server/scenarios { close }
import ../main { with_server }
import ../model { Model, random_step, Step, visits }
import ./helpers { every_query, expect_model_replies, make_changes, restart, Restart, send_step }

with scenarios

test "one crew's replies are the model's" {
  with_server(() => simulate(only: [], () => {
    var expected = Model()
    for _ in 0..40 { expect_model_replies(edit expected, "ann", [random_step()]) }
  }))
}

fn expect_repeats_change_nothing(next_step: fn(Model) -> Step) {
  var expected = Model()
  acknowledged = make_changes(edit expected, 24, next_step)

  // The model isn't told of these, so no later reply may show them.
  for step in acknowledged { _ = send_step("ann", step) }
  expect_model_replies(edit expected, "ann", every_query())
}

test "corrections follow the model, and no acknowledged line changes anything when it's sent again" {
  with_server(() => simulate(only: [], () => {
    expect_repeats_change_nothing(now => now.random_change())
  }))
}

test "recounts follow the model, and no acknowledged line changes anything when it's sent again" {
  with_server(() => simulate(only: [], () => {
    expect_repeats_change_nothing(now => now.random_change_or_recount())
  }))
}

// The model knows nothing of restarts, so no reply may show that there was one.
test "one crew's replies are the model's across restarts" {
  with_server(() => simulate(only: [], () => {
    var expected = Model()
    var steps = visits.map(visit => Step.open(visit, 2))
    for how in Restart.all {
      steps += List.filled_by(6, _ => random_step())
      expect_model_replies(edit expected, "ann", steps)
      restart(how)
      close("ann")

      queries = visits.map(visit => Step.status(visit)) + [:finished(0)]
      expect_model_replies(edit expected, "ann", queries)

      // The crew can't be sure that its last line arrived, so it sends that again.
      steps = copy steps.last_items(1)
    }
  }))
}

test "histories and rows follow the model across restarts" {
  with_server(() => simulate(only: [], () => {
    var expected = Model()
    for how in Restart.all {
      _ = make_changes(edit expected, 8, now => now.random_change())
      restart(how)
      close("ann")
    }

    expect_model_replies(edit expected, "ann", every_query())
  }))
}
