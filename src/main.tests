// These tests run the real main on a simulated network and clock.
import tasks
import server/scenarios { checkpoint, send_sigterm, udp_connect_to, write_bytes }

with scenarios

fn token_of(student: Str) -> Text { "token-of-{student}-0123456789" }

fn with_server(scenario: fn()) {
  roster = ["ann", "bob", "cy"].map(student => "{student} 0 {token_of(student)}\n").join("")
  scenarios.run(
    main,
    settings: ["--listen", "127.0.0.1:8090", "--roster", "roster"],
    files: [("roster", roster)],
    scenario,
  )
}

// Sends a datagram from the named socket, unless it's empty, and returns the next one to arrive.
fn send(socket: Str, text: Str, limit: Duration = 1s) -> Text {
  udp_connect_to(socket, 8090)
  write_bytes(socket, text, limit).bytes().utf8_lossy().trim_suffix("\n")
}

fn log_in_from(socket: Str, student: Str) -> Text {
  reply = send(socket, "LOGIN {token_of(student)}\n")
  reply.strip_prefix("WELCOME ") else panic("LOGIN got {reply}")
}

// ## Logging in

test "a repeated login gets the same key, and another address gets its own" {
  with_server(() => {
    key = log_in_from("desk", "ann")
    expect key.size == 32
    expect log_in_from("desk", "ann") == key
    expect log_in_from("laptop", "ann") != key
    expect log_in_from("desk", "bob") != key
  })
}

test "a token that isn't on the roster is refused, and guessing is slowed down" {
  with_server(() => {
    expect send("eve", "LOGIN {token_of("eve")}") == "ERR bad_token"
    replies = tasks.map_index(40, i => send("eve-{i}", "LOGIN guess-number-{i % 10}"))
    expect replies.count(reply => reply == "ERR bad_token") == 30
    expect replies.count(reply => reply == "ERR slow_down") == 10
    _ = log_in_from("ann", "ann")
  })
}

test "a stranger is never sent more bytes than they sent" {
  with_server(() => {
    expect send("eve", "LOGIN with two") == "ERR syntax"
    expect send("eve", "LOGIN") == ""
    expect send("eve", "LOGIN x") == ""
  })
}

test "a datagram that isn't a request gets no reply" {
  with_server(() => {
    expect send("eve", "ERR syntax and then some more words") == ""
    expect send("eve", "GET / HTTP/1.1\r\n\r\n") == ""
    expect send("eve", "LOGIN {"x".repeat(600)}") == ""
  })
}

test "the server stops promptly when it's told to" {
  with_server(() => {
    since = checkpoint()
    send_sigterm()
    expect since.exit_codes() == [0] and checkpoint().at - since.at < 1000
  })
}
