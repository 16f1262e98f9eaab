// The text of the protocol. A request is one datagram of words, and so is its reply.

pub const max_request_size = 512

pub type Request = log_in(token: Text)

// Why a request wasn't carried out. The client is sent the case's name.
pub type Refusal =
  | syntax     // The request isn't well formed.
  | bad_token  // The token isn't on the roster.
  | slow_down  // There have been too many requests.

const verbs: List<Text> = ["LOGIN"]

// Whether a datagram is meant for this server. No reply begins with a verb, so two servers can't be
// tricked into answering each other forever.
pub fn is_request(datagram: [u8]) -> Bool {
  datagram.words().first() is some(word) and verbs.any(verb => verb.bytes == word)
}

pub fn parse(datagram: [u8]) -> Request? {
  match (try datagram.utf8()).words().list() {
    ["LOGIN", token] => :log_in(token)
    else => none
  }
}

pub fn welcome(key: Str) -> Text { "WELCOME {key}\n" }

pub fn refusal(reason: Refusal) -> Text { "ERR {reason.name}\n" }
