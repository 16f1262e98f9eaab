// Logging in, keys, the limit on pace, and what a stranger gets.
import tasks
import server/scenarios { checkpoint, wait }
import ../sessions
import ./helpers {
  field, log_in, log_in_from, log_in_many, send, token_of, with_plain_lab1, with_server,
}

with scenarios

test "a repeated login gets the same key, and another address gets its own" {
  with_server(() => {
    key = log_in_from("desk", "ann").key
    expect key.size == 32
    expect log_in_from("desk", "ann").key == key
    expect log_in_from("laptop", "ann").key != key
    expect log_in_from("desk", "bob").key != key
  })
}

test "a token that isn't on the roster is refused, and guessing is slowed down" {
  with_server(() => {
    expect send("eve", "LOGIN {token_of("eve")}") == "ERR bad_token"
    replies = tasks.map_index(40, i => send("eve-{i}", "LOGIN guess-number-{i % 10}"))
    expect replies.count(reply => reply == "ERR bad_token") == 30
    expect replies.count(reply => reply == "ERR slow_down") == 10
    _ = log_in("ann")
  })
}

test "a stranger is never sent more bytes than they sent" {
  with_server(() => {
    expect send("eve", "LOGIN with two") == "ERR syntax"
    expect send("eve", "LOGIN") == ""
    expect send("eve", "LOGIN x") == ""
  })
}

test "a datagram that isn't a request gets no reply" {
  with_server(() => {
    expect send("eve", "ERR syntax and then some more words") == ""
    expect send("eve", "GET / HTTP/1.1\r\n\r\n") == ""
    expect send("eve", "LOGIN {"x".repeat(600)}") == ""
  })
}

test "a key works only from its own address, and only on its own student's runs" {
  with_server(() => {
    ann = log_in("ann")
    bob = log_in("bob")
    _ = ann.ask("START")
    thief = ann.stolen_by("bob")
    expect thief.ask("DRIVE", "1 9 5000") == "ERR bad_key"
    expect thief.ask("STOP", "1") == "ERR bad_key"
    expect bob.ask("DRIVE", "1 9 5000") == "ERR no_run"
    expect bob.ask("STOP", "1") == "ERR no_run"
    expect field(ann.ask("DRIVE", "1 1 0"), "command") == "applied"
  })
}

test "a ninth address logs out the first, and a run carries on from a new address" {
  with_server(() => {
    ann = log_in("ann")
    _ = ann.ask("START")
    for i in 1..sessions.max_sessions_per_student { _ = log_in_from("other-{i}", "ann") }
    expect field(ann.ask("DRIVE", "1 1 0"), "command") == "applied"

    moved = log_in_from("laptop", "ann")
    expect ann.ask("DRIVE", "1 2 0") == "ERR bad_key"
    expect field(moved.ask("DRIVE", "1 1 0"), "command") == "stale"
    expect field(moved.ask("DRIVE", "1 2 0"), "command") == "applied"
  })
}

test "a student who floods the server is slowed down, and nobody else is" {
  with_server(() => {
    ann = log_in("ann")
    bob = log_in("bob")
    wait(1s)
    since = checkpoint()
    replies = tasks.map_index(250, _ => ann.ask("RUNS"))
    served = replies.count(reply => reply == "SAVED none")
    refilled = (checkpoint().at - since.at) / 5
    expect 200 <= served <= 200 + refilled < 250
    expect replies.count(reply => reply == "ERR slow_down") == 250 - served
    expect bob.ask("RUNS") == "SAVED none"

    wait(5ms)
    expect ann.ask("RUNS") == "SAVED none"
  })
}

test "a student's logins share one pace" {
  with_plain_lab1(() => {
    clients = log_in_many(2, "ann")
    bob = log_in("bob")
    wait(1s)
    since = checkpoint()

    // They go in two bursts, since the simulated socket drops whatever is beyond 256 in its queue.
    replies = tasks.map_index(300, i => {
      if i >= 150 { wait(10ms) }
      clients[i % 2].ask("RUNS")
    })

    elapsed = checkpoint().at - since.at
    served = replies.count(reply => reply == "SAVED none")
    expect elapsed <= 250 and 200 <= served <= 200 + elapsed / 5
    expect replies.count(reply => reply == "ERR slow_down") == 300 - served
    expect bob.ask("RUNS") == "SAVED none"
  })
}
