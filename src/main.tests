// These tests run the real main on a simulated network and clock.
import tasks
import server/scenarios { checkpoint, send_sigterm, wait, write_bytes }

fn with_server(scenario: fn()) {
  scenarios.run(main, settings: ["--listen", "127.0.0.1:8090"], scenario)
}

// Sends a line on the named connection, which stays open, and returns the lines that then arrive.
fn send(client: Str, line: Str) -> List<Text> { exchange(client, "{line}\n") }

fn receive(client: Str) -> List<Text> { exchange(client, "") }

fn exchange(client: Str, text: Str) -> List<Text> {
  write_bytes(client, text, 1s).bytes().utf8_lossy().lines().map(line => copy line)
}

test "events are numbered, and a refused one takes no number" with scenarios {
  with_server(() => {
    expect send("ann", `publish {"amount":600}`) == ["ok published event=1"]
    expect send("bob", "publish [600]") == ["error bad_record expected a JSON object"]
    expect send("bob", "\r\n  publish  \{}\r") == ["ok published event=2"]
  })
}

test "a line that isn't a command closes the connection" with scenarios {
  with_server(() => {
    reply = write_bytes("ann", "hello\npublish \{}\n", 1s)
    expect reply.bytes() == "error bad_command expected publish\n"
    expect reply.is_closed()
    expect send("bob", "publish \{}") == ["ok published event=1"]
  })
}

test "a line can have 64 KiB" with scenarios {
  with_server(() => {
    longest = "publish \{\"a\":\"{"x".repeat(65_520)}\"}"
    expect longest.size == 65_536
    expect send("ann", longest) == ["ok published event=1"]
    expect send("ann", " {longest}") == ["error too_long a line can have 65536 bytes"]
  })
}

test "a shutdown doesn't wait for an idle client" with scenarios {
  with_server(() => {
    _ = send("ann", "publish \{}")
    since = checkpoint()
    send_sigterm()
    expect since.exit_codes() == [0]
    expect checkpoint().at - since.at < 1000
    expect receive("ann") == ["error shutting_down the broker is stopping"]
  })
}
