// What the scenes share. A scene is a test that runs the real main on a simulated network, disk and
// clock.
import server/scenarios {
  checkpoint, kill, power_loss, send_sigterm, start, udp_connect_to, wait, write_bytes,
}
import ../main

// The task that most scenes set, and what TERMS says of it.
pub const lab1 = "lab1 attempts=2 delay=40 knock=800"
pub const lab1_open = "TERMS task=lab1 state=open attempts=2 delay=40 loss=0 knock=800"
pub const lab1_closed = "TERMS task=lab1 state=closed attempts=2 delay=40 loss=0 knock=800"

// ## The server

pub fn token_of(name: Str) -> Text { "token-of-{name}-0123456789" }

// Starts a fresh server, whose roster has the instructor prof and the students ann, bob and cy.
pub fn with_server(scene: fn()) {
  with_roster([("cy", 0), ("prof", 1), ("ann", 0), ("bob", 0)], scene)
}

// Starts a fresh server for the instructors prof and ta and the students ann and bob. On it, lab1
// is already set, with two attempts and no other terms.
pub fn with_plain_lab1(scene: fn()) {
  with_roster([("prof", 1), ("ta", 1), ("ann", 0), ("bob", 0)], () => {
    expect log_in("prof").ask("ASSIGN", "lab1 attempts=2").starts_with("TERMS")
    scene()
  })
}

fn with_roster(roles: [(Text, Int)], scene: fn()) {
  roster = roles.map(((name, role)) => "{name} {role} {token_of(name)}\n").join("")
  scenarios.run(
    main.main,
    settings: ["--listen", "127.0.0.1:8090", "--roster", "roster"],
    files: [("roster", roster)],
    scene,
  )
}

pub type Outage = shutdown | crash | power_cut

// Stops the server in that way, and starts it again on the same disk. Every key is then out of
// date.
pub fn restart(outage: Outage) {
  match outage {
    :shutdown => send_sigterm()
    :crash => kill()
    :power_cut => power_loss()
  }

  start([])
}

// Starts the server again on this roster, and returns its exit code if it refused to run.
pub fn start_with_roster(text: Str) -> Int? {
  send_sigterm()
  scenarios.write_file("roster", text)
  since = checkpoint()
  start([])
  since.exit_codes().first()
}

// ## Clients

// Sends a datagram from the named socket, unless it's empty, and returns the next one to arrive.
pub fn send(socket: Str, text: Str, limit: Duration = 2s) -> Text {
  udp_connect_to(socket, 8090)
  write_bytes(socket, text, limit).bytes().utf8_lossy().trim_suffix("\n")
}

// Someone who has logged in from the named socket.
pub type Client { socket: Text, pub readonly key: Text }

// Logs in from a socket that has the person's own name.
pub fn log_in(name: Str) -> Client { log_in_from(name, name) }

pub fn log_in_from(socket: Str, name: Str) -> Client {
  reply = send(socket, "LOGIN {token_of(name)}\n")
  Client { socket, key: reply.strip_prefix("WELCOME ") else panic("LOGIN got {reply}") }
}

// Logs one person in from several sockets, so that their requests can race.
pub fn log_in_many(count: Size, name: Str) -> List<Client> {
  List.filled_by(count, i => log_in_from("{name}-{i}", name))
}

pub fn log_in_after(outage: Outage, name: Str) -> Client {
  restart(outage)
  log_in(name)
}

// The same key, sent from a socket that it wasn't given to.
pub fn Client.stolen_by(self, socket: Str) -> Client { Client { ..self, socket } }

// Returns "" if no reply comes within the limit. One that's merely late is left for `next_reply`.
pub fn Client.ask(self, verb: Str, rest: Str = "", limit: Duration = 2s) -> Text {
  send(@socket, "{verb} {@key} {rest}", limit)
}

pub fn Client.next_reply(self) -> Text { send(@socket, "") }

// Starts a run on the task, sends it one command, and returns its number.
pub fn Client.begin(self, task: Str) -> Int {
  run = number(@ask("START", "task={task}"), "run")
  expect @ask("DRIVE", "{run} 1 0").starts_with("READING")
  run
}

// The same, but stops the run after `length`.
pub fn Client.make_attempt(self, task: Str, length: Duration = 100ms) -> Int {
  run = @begin(task)
  wait(length)
  expect @ask("STOP", "{run}") == "ENDED run={run} why=stopped"
  run
}

pub fn Client.summary(self, run: Int) -> Text { @ask("TRACE", "{run}").lines()[1] }

// Fetches every page of a trace, and returns its lines.
pub fn Client.trace(self, run: Int) -> List<Text> { @all_lines("TRACE", "{run}") }

pub fn Client.all_lines(self, verb: Str, rest: Str) -> List<Text> {
  var lines = List<Text>()
  loop {
    wait(10ms)
    page = @ask(verb, "{rest} {lines.size}")
    for line in page.lines()[1..] { lines.push(line) }
    if lines.size == number(page, "lines") { return lines }
  }
}

// ## Replies

// The value of the first `name=value` in a reply.
pub fn field(reply: Str, name: Str) -> Text {
  for word in reply.words() {
    if word.strip_prefix("{name}=") is some(value) { return value }
  }

  panic("there's no {name} in {reply}")
}

pub fn number(reply: Str, name: Str) -> Int {
  field(reply, name).to_int() else panic("not a number")
}
