// pendulum --listen HOST:PORT --roster FILE
//
// A UDP server that gives each student a simulated cart and pole. README.md has the protocol.
import cli
import net
import serving
import tasks
import server/config
import server/rate
import ./lab { Benches }
import ./server
import ./sessions { Logins }

data Options is cli.Cli {
  listen: net.Address,  // where students send their datagrams
  roster: cli.File,     // the students, with a line "NAME 0 TOKEN" for each
}

fn main() {
  options = cli.read<Options>("pendulum")
  roster = config.tokens_from_file(options.roster.path())
  with Logins = sessions.new(), Benches = lab.new(), rate.Rates = rate.Meter.new() {
    _serving = serving.begin()
    socket = net.listen_udp(options.listen.host, options.listen.port)
    Console.line("listening on {options.listen}")
    was_told_to_stop =
      tasks.cancel_when(() => server.serve(socket, roster), () => { _ = Signal.wait_for_term() })
    if not was_told_to_stop { fail config.exit_error(1, "the socket failed") }
  }
}
