// These tests run the real main on a simulated network, disk and clock.
import server/scenarios { checkpoint, send_sigterm, write_bytes }

with scenarios

fn with_server(scenario: fn()) {
  scenarios.run(main, settings: ["--listen", "127.0.0.1:8090"], scenario)
}

// Sends a request on the named connection, which stays open. Returns the reply, which is empty if
// there wasn't one.
fn send(connection: Str, request: Str) -> Text {
  write_bytes(connection, "{request}\n", 10s).bytes().utf8_lossy().trim_end()
}

test "a second crew joins a survey, if it agrees on the number of points" {
  with_server(() => {
    expect send("ann", "OPEN rose 2027-01-07 3") == "OK unsampled=1,2,3"
    expect send("bo", "OPEN rose 2027-01-07 3") == "OK unsampled=1,2,3"
    expect send("bo", "OPEN rose 2027-01-07 2").starts_with("ERR conflict ")
    expect send("bo", "OPEN rose 2027-02-07 2") == "OK unsampled=1,2"
  })
}

test "a line that isn't a command closes the connection, and the lines after it aren't run" {
  with_server(() => {
    reply = write_bytes("stranger", "HELLO\nOPEN rose 2027-01-07 3\n", 1s)
    expect reply.bytes() == "ERR unknown that isn't a command\n"
    expect reply.is_closed()
    expect send("ann", "OPEN rose 2027-01-07 1").starts_with("OK ")
  })
}

test "a line that's too long closes the connection" {
  with_server(() => {
    expect send("ann", "OPEN rose 2027-01-07 1".pad_end(1_024)).starts_with("OK ")
    reply = write_bytes("ann", "{"OPEN rose 2027-01-07 1".pad_end(1_025)}\n", 1s)
    expect reply.bytes() == "ERR long a line has at most 1024 bytes\n"
    expect reply.is_closed()
  })
}

test "a shutdown doesn't wait for an idle crew" {
  with_server(() => {
    expect send("ann", "OPEN rose 2027-01-07 1").starts_with("OK ")
    since = checkpoint()
    send_sigterm()
    expect since.exit_codes() == [0]
    elapsed_ms = checkpoint().at - since.at
    expect elapsed_ms < 1000
  })
}
