test "any command reads back" (number: RunNumber, command: Command) {
  request = "DRIVE k {number} {command.sequence} {command.push}\r\n"
  expect is_request(request)
  expect parse(request) == :in_session("k", :drive(number, command))
}

test "a number that's out of range is refused, and not clamped" {
  request = each(
    "DRIVE k 1 1 10001",
    "DRIVE k 1 1 -10001",
    "DRIVE k 1 1 0.5",
    "DRIVE k 1 -1 0",
    "DRIVE k 1 9223372036854775808 0",
    "DRIVE k 0 1 0",
    "DRIVE k 1 1",
    "DRIVE k 1 1 0 0",
  )
  expect parse(request) is none
}

test "no reply can be taken for a request" (reply: Reply, reason: Refusal) {
  expect not is_request(format(reply)) and not is_request(refusal(reason))
}
