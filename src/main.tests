// These tests run the real main on a simulated network, disk and clock.
import tasks
import server/scenarios { checkpoint, power_loss, send_sigterm, start, write_bytes }

with scenarios

fn with_server(scenario: fn()) {
  scenarios.run(main, settings: ["--listen", "127.0.0.1:8090"], scenario)
}

// Sends a request on the named connection, which stays open. Returns the reply, which is empty if
// there wasn't one.
fn send(connection: Str, request: Str) -> Text {
  write_bytes(connection, "{request}\n", 10s).bytes().utf8_lossy().trim_end()
}

test "an opening survives a power failure" {
  with_server(() => {
    expect send("before", "OPEN 2 4") == "OK tables 2 seats 6 positions 22 lap 88"
    power_loss()
    start([])
    expect send("after", "open 1").starts_with("ERR already_open")
  })
}

test "a bad argument or a blank line keeps the connection, and an unknown command closes it" {
  with_server(() => {
    reply = write_bytes("stranger", "OPEN 0\r\n\r\nHELLO\nOPEN 1\n", 1s)
    expect reply.bytes().utf8_lossy().lines().map(line => line.cut(':').0)
      == ["ERR usage", "ERR unknown"]
    expect reply.is_closed()
    expect send("chef", "OPEN 1").starts_with("OK")
  })
}

test "a line that's too long closes the connection" {
  with_server(() => {
    reply = write_bytes("chef", "OPEN{" 1".repeat(600)}\n", 1s)
    expect reply.bytes().starts_with("ERR too_long") and reply.is_closed()
  })
}

test "a shutdown doesn't wait for an idle terminal" {
  with_server(() => {
    expect send("chef", "OPEN 1").starts_with("OK")
    since = checkpoint()
    send_sigterm()
    expect since.exit_codes() == [0]
    expect checkpoint().at - since.at < 1000
  })
}

test "a batch that's refused partway puts nothing on the belt" {
  with_server(() => {
    expect send("chef", "OPEN 1").starts_with("OK")
    expect send("chef", "MAKE tuna 9 8 9").starts_with("ERR occupied")
    expect send("chef", "BELT") == "OK time 0 plates 0"
  })
}

test "when two chefs fill the same gap at once, only one succeeds" {
  with_server(() => {
    expect send("chef", "OPEN 1").starts_with("OK")
    replies = simulate(only: [], () => tasks.map_index(2, i => send("chef-{i}", "MAKE tuna {i} 9")))
    expect replies.map(reply => reply.cut(':').0).sorted() == ["ERR occupied", "OK plates 1 2"]
    expect send("chef", "BELT").ends_with("OK time 0 plates 2")
  })
}

// This runs many times, with a crash, a power loss or a failing disk at each write in turn.
test "whatever fails, a batch is saved whole or not at all, and a confirmed one is kept" {
  with_server(() => {
    expect send("writer", "OPEN 1").starts_with("OK")
    reply = simulate(() => send("writer", "MAKE tuna 9 8"))

    listing = send("reader", "BELT").lines().last() else panic("no reply")
    expect listing == "OK time 0 plates 2"
      or (listing == "OK time 0 plates 0" and not reply.starts_with("OK"))
  })
}

test "when a plate is reported taken and discarded at once, only one report counts" {
  with_server(() => {
    for request in ["OPEN 1", "SEAT 1 1", "MAKE tuna 9", "TIME 4"] {
      expect send("chef", request).starts_with("OK")
    }

    replies =
      simulate(only: [], () => tasks.map(["TAKE 1 1", "DISCARD 1"], line => send(line, line)))
    expect replies.count(reply => reply.starts_with("OK")) == 1
    expect replies.count(reply => reply.starts_with("ERR no_such_plate")) == 1
  })
}
