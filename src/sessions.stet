// Who is logged in, and from where.
//
// A datagram's sender can be forged. So a session's key is only ever sent to the address that
// logged in, and only works from there. A request that has it shows that its sender receives at
// that address, and a large reply can't be aimed at someone else.
import net
import shared_state { SharedState, Table, Visitor }

pub const max_sessions_per_student = 8

pub shared port Logins = SharedState<Sessions>

data Session { student: Text, peer: net.Peer }

pub type Sessions {
  by_key: Table<Text, Session> = Table(),
  keys_by_student: Table<Text, List<Text>> = Table(),  // The oldest comes first.
}

fn Sessions.visit_tables(edit self, edit visitor: Visitor) {
  @by_key.visit(edit visitor)
  @keys_by_student.visit(edit visitor)
}

pub fn new() -> SharedState<Sessions> { shared_state.new(Sessions {}, Sessions.visit_tables) }

// Returns the student's key for this address. That's `new_key` unless they already have one, so a
// repeated datagram does no harm.
pub fn Sessions.log_in(edit self, student: Str, peer: net.Peer, new_key: Str) -> Text {
  // The key that's given out is this student's, so nobody is handed someone else's.
  claim @student(result, peer) == student

  // No other key comes to work for anyone new, or from anywhere new.
  claim every key: Text {
    key == new_key or not @by_key.has(key) or @by_key.get(key) == (old @by_key).get(key)
  }

  claim if @by_key.get(new_key) != (old @by_key).get(new_key) { result == new_key }

  session = Session { student, peer }
  edit keys = @keys_by_student.get_or_insert(student, [])
  for key in keys {
    if @by_key.at(key) == session { return key }
  }

  if keys.size == max_sessions_per_student { @by_key.remove(keys.remove(0)) }
  keys.push(new_key)
  @by_key.put(new_key, session)
  new_key
}

// Returns whose key this is, but only to the address that it was given to.
pub fn Sessions.student(self, key: Str, sender: net.Peer) -> Text? {
  claim every owner: Text {
    (result == owner) == (@by_key.get(key) == Session { student: owner, peer: sender })
  }

  session = try @by_key.get(key)
  if session.peer == sender { session.student } else { none }
}
