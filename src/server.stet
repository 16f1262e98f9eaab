// Receives datagrams, works out who sent each one, and replies.
import codec
import net
import shared_state
import tasks
import server/auth
import server/auth_throttle
import server/config
import server/rate
import ./actions
import ./protocol { Refusal, Reply }
import ./roster { Roster }
import ./sessions { Logins, Sessions }

// This is twice the rig's tick rate, so no useful controller meets it.
const pace = rate.Rate { name: "requests", n: 200, per: 1s, burst: 200 }

data Datagram { sender: net.Peer, bytes: List<u8> }

// Gives each datagram a task of its own. Returns true if it was canceled, and false if the socket
// failed.
pub fn serve(socket: net.Socket, roster: Roster) -> Bool {
  tasks.workers<Datagram>(
    // Delayed commands wait in their tasks, and mustn't make anyone else wait for a free one. Only
    // a student's request ever waits, and never for long, so their pace limits how many there are.
    max_tasks: tasks.unlimited,
    limits: tasks.request_limits,
    () => next_datagram(socket),
    datagram => handle(socket, roster, datagram),
  )
  tasks.is_canceled()
}

fn next_datagram(socket: net.Socket) -> tasks.Next<Datagram> {
  var bytes = List<u8>()
  match Udp.receive(socket, edit bytes, protocol.max_request_size) {
    :ok(_, sender) => :ok(Datagram { sender, bytes })
    :refused | :timed_out => :not_yet
    :closed | :canceled | :malformed => :done
  }
}

fn handle(socket: net.Socket, roster: Roster, datagram: Datagram) {
  // Only the sender hears back, and what they hear is the answer to this request or its refusal.
  claim before answer(_, request) { identical(request, datagram) }
  claim before Udp.reply(_, receiver, bytes) {
    is_answer = any answer returned some(reply) { bytes == protocol.format(reply) }
    is_refusal = any answer failed reason { bytes == protocol.refusal(reason) }
    receiver == datagram.sender
      and (is_answer or (is_refusal and bytes.size <= datagram.bytes.size))
  }

  if not protocol.is_request(datagram.bytes) { return }
  text = protocol.format(answer(roster, datagram) else return) catch reason {
    // The sender may be forged, so a refusal is never longer than its request.
    refusal = protocol.refusal(reason)
    if refusal.size > datagram.bytes.size { return }
    refusal
  }

  // A reply that can't be sent is one more lost datagram.
  _ = Udp.reply(socket, datagram.sender, text)
}

fn answer(roster: Roster, datagram: Datagram) -> Reply? fails Refusal {
  // A request is carried out for the student who owns its key, and only if it came from that key's
  // address.
  claim before actions.perform(roles, student, action) {
    identical(roles, roster)
      and protocol.parse(datagram.bytes) is some(:in_session(key, asked))
      and asked == action
      and any Sessions.student(_, checked, sender) returned some(owner) {
        checked == key and sender == datagram.sender and owner == student
      }
  }

  // A key is only given for the student who owns the token.
  claim before Sessions.log_in(_, student, peer, _) {
    peer == datagram.sender
      and protocol.parse(datagram.bytes) is some(:log_in(token))
      and any owner_of_token(_, checked, _) returned owner { checked == token and owner == student }
  }

  // What comes of the request is passed on unchanged.
  claim if succeeds and result is some(reply) and reply is not :welcome(_) {
    any actions.perform returned some(given) { identical(given, reply) }
  }

  match protocol.parse(datagram.bytes) else fail :syntax {
    :log_in(token) => {
      student = owner_of_token(roster.tokens, token, datagram.sender)
      check_pace(student)
      new_key = codec.hex(Random.bytes(16))
      :welcome(
        shared_state.change(Logins, (all, _) => all.log_in(student, datagram.sender, new_key))
      )
    }
    :in_session(key, action) => {
      student =
        shared_state.read(Logins, all => all.student(key, datagram.sender)) else fail :bad_key
      check_pace(student)
      actions.perform(roster, student, action)
    }
  }
}

fn check_pace(student: Str) fails Refusal {
  if not rate.spend(pace, student, 1) { fail :slow_down }
}

fn owner_of_token(tokens: config.Tokens, token: Str, sender: net.Peer) -> Text fails Refusal {
  endpoint = sender.endpoint() else panic("a UDP sender has an address")
  source = auth_throttle.from_forwarded(endpoint.address).unless_long_token_text(token)
  match auth_throttle.attempt(source, () => auth.verify_token_text(token, tokens)?.subject) {
    :valid(student) => student
    :invalid => fail :bad_token
    :try_later => fail :slow_down
  }
}
