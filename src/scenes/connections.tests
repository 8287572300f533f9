// How lines are read, and when a connection is closed.
import sim
import server/scenarios { close, wait, write_bytes }
import ../main { with_server }
import ../model { Model, random_step, Step, visits }
import ./helpers { every_query, expect_model_replies, send, send_file, two_point_results }

with scenarios

// ## Lines that are cut off or can't be run

test "a line that's cut off by a lost connection isn't recorded" {
  with_server(() => {
    _ = send("ann", "OPEN rose 2027-01-07 2")
    _ = write_bytes("ann", "SAMPLE rose 2027-01-07 1 1500 1420 2780 2250 1117", 1s)
    close("ann")
    expect send("bo", "OPEN rose 2027-01-07 2") == "OK unsampled=1,2 resample=-"
  })
}

const file_of_reports = """
  OPEN rose 2027-01-07 2
  SAMPLE rose 2027-01-07 1 1500 1420 2780 2250 1117
  SAMPLE rose 2027-01-07 2 1600 1510 2830 2250 1117
  """

test "a file's last line is run if it ends, and otherwise gets ERR incomplete" {
  with_server(() => {
    earlier: List<Text> = [
      "OK unsampled=1,2 resample=-",
      "OK unsampled=2 resample=- point_water_mm=474.5",
    ]
    if each(false, true) {
      expect send_file("{file_of_reports}\n")
        == earlier + ["COMPLETE {two_point_results} point_water_mm=519.2"]
    } else {
      expect send_file(file_of_reports) == earlier + ["ERR incomplete"]
      expect send("bo", "STATUS rose 2027-01-07") == "OK unsampled=2 resample=-"
    }
  })
}

test "any bytes after the last newline get ERR incomplete, unless they're enough for ERR long" {
  with_server(() => {
    opened: Text = "OK unsampled=1 resample=-"
    lost = "LOST rose 2027-01-07 1"
    for ending in [" ", lost.pad_end(1_024)] {
      expect send_file("OPEN rose 2027-01-07 1\n{ending}") == [opened, "ERR incomplete"]
    }

    expect send_file("OPEN rose 2027-01-07 1\n{lost.pad_end(1_100)}") == [opened, "ERR long"]
    expect send("ann", "STATUS rose 2027-01-07") == opened
  })
}

test "wherever a file is cut off, each line that it began gets one reply, and only whole ones run" {
  with_server(() => simulate(only: [], () => {
    ending = ["\n", "\r\n"][Sim.below(2)]
    var expected = Model(), file = "", replies = List<Text>()
    for step in [Step.open(visits[0], 3)] + List.filled_by(Sim.below(6), _ => random_step()) {
      file.add("{step.line()}{ending}")
      replies += expected.handle(step).lines().map(line => copy line)
    }

    // The cut is often at either end of the line.
    last = "{random_step().line()}{ending}"
    kept = [0, 1, last.size - 2, last.size - 1, Sim.below(last.size)][Sim.below(5)]
    if kept > 0 { replies.push("ERR incomplete") }
    expect send_file("{file}{last[..kept]}") == replies
    expect_model_replies(edit expected, "ann", every_query())
  }))
}

test "a line that isn't a command closes the connection, and the lines after it aren't run" {
  with_server(() => {
    reply = write_bytes("stranger", "HELLO\nOPEN rose 2027-01-07 3\n", 1s)
    expect reply.bytes() == "ERR unknown that isn't a command\n"
    expect reply.is_closed()
    expect send("ann", "OPEN rose 2027-01-07 1").starts_with("OK ")
  })
}

test "a line that's too long closes the connection" {
  with_server(() => {
    expect send("ann", "OPEN rose 2027-01-07 1".pad_end(1_024)).starts_with("OK ")
    reply = write_bytes("ann", "{"OPEN rose 2027-01-07 1".pad_end(1_025)}\n", 1s)
    expect reply.bytes() == "ERR long a line has at most 1024 bytes\n"
    expect reply.is_closed()
  })
}

// ## Time limits

fn is_closed(connection: Str) -> Bool { write_bytes(connection, "", 1s).is_closed() }

test "a crew may be silent for up to 30 minutes, counted from its last line" {
  with_server(() => {
    _ = send("ann", "OPEN rose 2027-01-07 2")
    wait(30m - 10s, jumps: 10)
    expect send("ann", "LOST rose 2027-01-07 1") == "OK unsampled=2 resample=-"

    wait(30m - 10s, jumps: 10)
    expect not is_closed("ann")
    goodbye = write_bytes("ann", "", 20s)
    expect goodbye.is_closed() and goodbye.bytes().is_empty()
    expect send("ann again", "STATUS rose 2027-01-07") == "OK unsampled=2 resample=-"
  })
}

// Sends each piece and then pauses, and expects no reply yet.
fn trickle(connection: Str, pieces: [Str], pause: Duration) {
  for piece in pieces {
    reply = write_bytes(connection, piece, pause)
    expect reply.bytes().is_empty() and not reply.is_closed()
  }
}

test "each line may take up to a minute to arrive, however long the crew was silent before it" {
  with_server(() => {
    _ = send("ann", "OPEN rose 2027-01-07 2")
    wait(5m, jumps: 10)
    for _ in 0..2 {
      trickle("ann", ["LOST ", "rose ", "2027-01-07 "], 19s)
      expect send("ann", "1") == "OK unsampled=2 resample=-"
    }
  })
}

test "a line that takes over a minute closes the connection, and isn't recorded" {
  with_server(() => {
    _ = send("ann", "OPEN rose 2027-01-07 2")
    trickle("ann", ["LOST ", "rose ", "2027-01-07 "], 19s)

    // All but the line's end has now arrived, so it would pass for a command.
    goodbye = write_bytes("ann", "1", 6s)
    expect goodbye.is_closed() and goodbye.bytes().is_empty()
    expect send("bo", "STATUS rose 2027-01-07") == "OK unsampled=1,2 resample=-"
  })
}
