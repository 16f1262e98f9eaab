// A whole class on the built server at once, over real sockets. Each student rams an end of the
// rail through the longest delay, and then fetches the trace. This one is in Stet, for its 300
// tasks, so it can't use classroom.py to start the server.
import exec
import io
import net
import settings
import tasks

const class_size = 300
const commands = 100

fn token(student: Int) -> Text { "token-of-student-{student}-0123456789" }

fn receive(socket: net.Socket) -> Text? {
  var bytes = List<u8>()
  :ok(_, _) = tasks.limit_waits(1s, () => Udp.receive(socket, edit bytes, 1200)) else return none
  bytes.utf8_lossy()
}

// Even the loopback drops datagrams when its buffer is full, so this repeats the request.
fn ask(socket: net.Socket, request: Str, expected: Str) -> Text {
  for _ in 0..20 {
    _ = Udp.write(socket, request)
    while receive(socket) is some(reply) {
      if reply.starts_with(expected) { return reply }
    }
  }

  panic("{request} never got {expected}")
}

fn number(reply: Str, name: Str) -> Int {
  value = reply.words().filter_map(word => word.strip_prefix("{name}=")).first()
  value?.to_int() else panic("there's no {name} in {reply}")
}

fn take_a_run(student: Int, port: net.Port) {
  :ok(socket) = Udp.connect("127.0.0.1", port) else panic("there's no socket to spare")
  key = ask(socket, "LOGIN {token(student)}", "WELCOME ").trim().trim_prefix("WELCOME ")
  _ = ask(socket, "START {key} delay=500", "STARTED run=1 ")

  since = Clock.monotonic()
  _ = ask(socket, "DRIVE {key} 1 1 0", "READING run=1 seq=1 ")
  if Clock.monotonic() - since < 500ms { panic("the reply came before the delay was over") }

  push = if student % 2 == 0 { 10_000 } else { -10_000 }
  for sequence in 2..commands {
    _ = Udp.write(socket, "DRIVE {key} 1 {sequence} {push}")
    _ = tasks.sleep(20ms)
  }

  last = ask(socket, "DRIVE {key} 1 {commands} {push}", "READING run=1 seq={commands} ")
  if not (1100 <= number(last, "position") * push.sign() <= 1200) {
    panic("not at the end: {last}")
  }

  _ = ask(socket, "STOP {key} 1", "ENDED run=1 why=stopped")
  page = ask(socket, "TRACE {key} 1", "PAGE run=1 ")
  guardian_ms = number(page, "guardian_ms")
  if guardian_ms == 0 or number(page, "balance_ms") + guardian_ms > number(page, "ms") {
    panic("wrong times: {page}")
  }
}

fn main() {
  program = Env.get("PROGRAM") else panic("PROGRAM isn't set")
  port = settings.port("PORT") else panic("PORT isn't set")
  io.save("roster", List.filled_by(class_size, i => "student-{i} 0 {token(i)}\n").join(""))
  command = exec.any_program(program, ["--listen", "127.0.0.1:{port}", "--roster", "roster"])
  :started(server) = exec.start(command, exec.Start { output: :pipe, error: :inherit })
    else panic("the server didn't start")
  if Exec.stream(server, :output)?.next() is none { panic("the server didn't start") }

  _ = tasks.map_index(class_size, student => take_a_run(student, port))
  if exec.stop(server, :term, 10s) is not :exited(0) { panic("the server didn't stop cleanly") }
}
