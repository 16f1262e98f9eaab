// pendulum --listen HOST:PORT --roster FILE [--data FOLDER]
//
// A UDP server that gives each student a simulated cart and pole. README.md has the protocol.
import cli
import net
import serving
import system
import tasks
import server/config
import server/rate
import server/saved_state
import ./actions
import ./archive { database }
import ./lab { Benches }
import ./pending { Pending }
import ./pole
import ./rig
import ./roster { Roster }
import ./run
import ./saving
import ./server
import ./sessions { Logins }
import ./trace

// The rig only moves, and the score only grows, in the functions whose claims account for it.
claim never uses pole.Pole.swing except [rig.Rig.tick]
claim never uses pole.Pole.knock except [rig.Rig.knock]
claim never uses rig.Rig.knock except [run.Run.tick]
claim never uses rig.Rig.tick except [run.Run.tick]
claim never uses rig.Rig.accept except [run.Run.accept]
claim never uses trace.Trace.add_student_tick except [run.Run.tick]
claim never uses trace.Trace.add_knock except [run.Run.tick]

// The claims on `server.answer` and `actions.perform` keep a student to their own runs. These say
// that there's no way around them.
claim never uses actions.perform except [server.answer]
claim never uses Benches except [actions.perform, saving.keep_saving, saving.end_and_save_all]
claim never uses Pending except [actions.perform, saving.keep_saving, saving.end_and_save_all]
claim never uses archive.Archive.record except [actions.perform]
claim never uses archive.Archive.record_if_newest except [actions.perform]
claim never uses archive.Archive.attempt except [actions.perform]
claim never uses archive.Archive.marks except [actions.perform]
claim never uses Udp.reply except [server.handle]

data Options is cli.Cli {
  listen: net.Address,  // where students send their datagrams
  roster: cli.File,     // the class, with a line "NAME ROLE TOKEN" for each (1 is an instructor)
  data: cli.File?,      // the folder for finished runs and tasks (data by default)
}

fn main() {
  system.private_file_modes()  // so that this machine's other users can't read the traces
  options = cli.read<Options>("pendulum")
  class = roster.read(options.roster.path())
  folder: Path = options.data?.path() else "data"
  with saved_state.Store = database.open_in(folder),
      Logins = sessions.new(),
      Benches = lab.new(),
      Pending = pending.new(),
      rate.Rates = rate.Meter.new() {
    database.upkeep().run(() => serve_until_stopped(options.listen, class))
  }
}

fn serve_until_stopped(address: net.Address, class: Roster) {
  _serving = serving.begin()
  socket = net.listen_udp(address.host, address.port)
  Console.line("listening on {address}")
  (was_told_to_stop, _, _) = tasks.race(
    () => server.serve(socket, class),
    saving.keep_saving,
    () => { _ = Signal.wait_for_term() },
  )
  if not saving.end_and_save_all() {
    fail config.exit_error(1, "some runs or tasks couldn't be saved")
  }

  if not was_told_to_stop { fail config.exit_error(1, "the socket failed") }
}
