import cli
import exec
import io
import logging
import serving
import sockets
import system
import tasks
import unix { SignalKind }
import ./client
import ./config { Config, Name }
import ./control { Control }
import ./daemon { Daemon }
import ./exits { ExitFile }
import ./lifecycle { Lifecycle }
import ./open_files { OpenFiles, operator_places }
import ./programs { Programs }
import ./protocol { Names }
import ./reloader { Reloader }
import ./viewers

// These functions' claims hold for the whole program, since there's no way around them.
claim never uses exec.start except [Programs.start_if_due]
claim never uses Programs.end_run except [Programs.end_run_once_dead, Programs.launch]
claim never uses Lifecycle.mark_alive except [Programs.check_health]
claim never uses Lifecycle.release except [Programs.release_pending]
claim never uses Programs.reconfigure except [Programs.new, Reloader.begin]
claim never uses viewers.Viewer.mark_sent except [Control.offer_lines]
claim never uses viewers.unsubscribe except [Control.dismiss_viewers]
claim never uses Control.dismiss_viewers except [Daemon.pass_on_output]
claim never uses files except [files.read, io.lock, io.append_lines, exec.start]

// Keeps programs running, and lets operators control them and watch their output.
data Options {
  socket: cli.File?,  // the control socket, if it isn't /run/supervisor.sock
  command: Subcommand,
}

type Subcommand =
  | serve(Serve)          // run the programs in a config file
  | list                  // show each program's state
  | start(name: Name)     // start a program, if it isn't running
  | stop(name: Name)      // stop a program, and keep it stopped
  | restart(name: Name)   // stop a program, and start it again
  | attach(names: Names)  // print programs' recent lines, and then each new one
  | reload(Reload)        // read the config again, and change only the programs that differ

data Serve {
  config: cli.File,  // the programs to run, in JSON
  exits: cli.File,   // the file to record each exit in
}

data Reload {
  is_dry_run: Bool,  // only show what would change
}

Options is cli.Cli {
  socket as "-s --socket PATH"
  command as "COMMAND"
}

Serve is cli.Cli {
  config as "--config FILE"
  exits as "--exits FILE"
}

Reload is cli.Cli { is_dry_run as "--dry-run" }

// The signals that would otherwise end the supervisor, and all of its programs with it.
fn stray_signals() -> List<SignalKind> {
  real_time = SignalKind.all.filter(kind => kind.number >= SignalKind.rt0.number)
  real_time + [:usr1, :usr2, :alrm, :vtalrm, :prof, :io, :pwr, :xcpu]
}

fn serve(socket: Path, options: Serve) -> u8 {
  claim before Programs.new(_, _) { io.lock returned _ }
  claim before Programs.new(config, _) {
    last OpenFiles.at_start returned open_files
      and open_files.left_beside(config.programs.size) >= operator_places
  }

  config = Config.read(options.config.path()) catch e { return io.report(2, "supervisor: {e}") }

  open_files = OpenFiles.at_start()
  if open_files.refusal(config.programs.size) is some(reason) {
    return io.report(1, "supervisor: {system.unquoted_line(reason)}")
  }

  // Without this, a log reader that stalls would stall the supervisor and all of its programs.
  _serving = serving.begin()

  // The socket can't keep a second supervisor out, since someone may remove it. The lock ends with
  // this process, and its file is private, so no other user can take it first.
  _lock = io.lock("{socket}.lock", wait: 0s) catch e {
    if e.reason is not :busy { return io.report(1, "supervisor: {e}") }
    return io.report(1, "supervisor: another one is already running for this socket")
  }

  control = Control.listen(socket, open_files) catch e { return io.report(1, "supervisor: {e}") }

  exit_file = ExitFile.open(options.exits.path()) catch e { return io.report(1, "supervisor: {e}") }

  with Log = logging.JsonLogger.new() {
    reloader = Reloader.new(options.config.path())
    var daemon = Daemon.new(Programs.new(config, exit_file), control, reloader)
    if sockets.receive_signals([:term, :int, :quit], signals => daemon.run(signals)) { return 0 }
    logging.error("some exits are only in this log, since they couldn't be recorded")
    1
  }
}

fn main() -> u8 {
  options = cli.read<Options>("supervisor") catch e { return cli.report(e) }
  socket = options.socket?.path() else "/run/supervisor.sock"
  match options.command {
    // Nothing reads this queue. Quitting inside it leaves no moment when its signals could kill.
    :serve(files) => sockets.receive_signals(stray_signals(), _ => tasks.quit(serve(socket, files)))
    :list => client.run(socket, :list)
    :start(name) => client.run(socket, :act(:start, name))
    :stop(name) => client.run(socket, :act(:stop, name))
    :restart(name) => client.run(socket, :act(:restart, name))
    :attach(names) => client.run(socket, :attach(names))
    :reload(reload) => client.run(socket, if reload.is_dry_run { :dry_run } else { :reload })
  }
}
