// Runs the real main on a simulated network, disk and clock. The tests that use it are in scenes/,
// by topic.
import server/scenarios { checkpoint, send_sigterm }
import ./scenes/helpers { expect_session, send }

with scenarios

// Starts the server, with `saved` as the files in its data folder, and runs a scene against it.
pub fn with_server(saved: [(Str, [u8])] = [], scene: fn()) {
  paths = saved.map(((name, _)) => "data/{name}")
  files = List.filled_by(saved.size, i => (paths[i][..], saved[i].1))
  scenarios.run(main, settings: ["--listen", "127.0.0.1:8090"], files: files, scene)
}

const readme: Str = embed "../README.md"

test "README.md's first survey runs as shown" {
  after_prompt = readme.cut_text("\n    > ").1 else panic("README.md has a session")
  indented = after_prompt.cut_text("\n\n").0
  with_server(() => expect_session("> {indented.replace("\n    ", "\n")}"))
}

test "a shutdown doesn't wait for an idle crew" {
  with_server(() => {
    expect send("ann", "OPEN rose 2027-01-07 1").starts_with("OK ")
    since = checkpoint()
    send_sigterm()
    expect since.exit_codes() == [0]
    elapsed_ms = checkpoint().at - since.at
    expect elapsed_ms < 1000
  })
}
