// TOKENS=ROLE/NAME:TOKEN,… pairq --listen HOST:PORT [--data DIR]
//
// A queue of bandwidth tests between pairs of sites. README.md describes its protocol.
import cli
import net
import system
import tasks
import server/config
import server/listener
import server/saved_state
import ./agent
import ./archive
import ./bandwidth_test { Test }
import ./callers
import ./clock_watch { ClockWatch, Watch, read_clocks }
import ./dispatcher
import ./engineer
import ./presence { Agents, Presence }
import ./release { Release }
import ./series { Series }
import ./state { State, database }
import ./talk
import ./uptime { Stopwatch, Uptime }

// No test is lost, unless an engineer cancels it or an archive confirms its result.
claim never uses Release.mark except [State.cancel, State.confirm]

// Only the scheduler starts a test, so none starts without regard to its agents or its turn.
claim never uses Test.start except [State.dispatch]
claim never uses State.dispatch except [dispatcher.tick]

// Only the dispatcher times a run out, since it allows for the server's own outages.
claim never uses State.time_out_runs except [dispatcher.tick]

// Only the dispatcher queues or skips a round, since it allows for a clock that's in doubt.
claim never uses Series.count_rounds except [dispatcher.tick]

// Each change belongs to one role, whose commands are only reached by signing in.
claim never uses State.load_route except [engineer.respond]
claim never uses State.remove_route except [engineer.respond]
claim never uses State.rename_link except [engineer.respond]
claim never uses State.queue except [engineer.respond]
claim never uses State.enqueue except [State.queue, State.queue_rounds]
claim never uses State.cancel except [engineer.respond]
claim never uses State.add_series except [engineer.respond]
claim never uses State.stop_series except [engineer.respond]
claim never uses State.add_report except [agent.respond]
claim never uses State.fail_attempt except [agent.respond]
claim never uses State.confirm except [archive.respond]
claim never uses engineer.respond except [talk.handle_connection]
claim never uses agent.respond except [talk.handle_connection]
claim never uses archive.respond except [talk.handle_connection]

data Options is cli.Cli {
  listen: net.Address,  // where clients connect
  data: cli.File?,      // the folder that holds the queue (data by default)
}

fn serve(address: net.Address, tokens: config.Tokens) {
  first_slot_at = dispatcher.first_slot_time()
  has_listened = listener.serve(
    address.host,
    address.port,
    talk.options,
    port => Console.line("listening on {address.line_with_port(port)}"),
    connection => talk.handle_connection(edit connection, tokens),
    talk.send_goodbye,
    background: () => dispatcher.run(first_slot_at),
  )
  if not has_listened { tasks.quit(1) }
}

// The exit code is 2 for a bad setting, 3 if the data is in use, 4 if it's damaged, and 1 for any
// other failure.
fn main() {
  system.private_file_modes()  // so that this machine's other users can't read what it saves
  options = cli.read<Options>("pairq")
  tokens = callers.read_tokens()
  folder: Path = options.data?.path() else "data"
  with saved_state.Store = database.open_in(folder),
      Presence = Agents(),
      ClockWatch = Watch(read_clocks()),
      Uptime = Stopwatch(Clock.monotonic()) {
    database.upkeep().run(() => serve(options.listen, tokens))
  }
}
