// cutter --listen HOST:PORT [--bed MM] [--width MM] [--blade METRES] [--speed TIMES]
//
// Plays a conveyor cutting table. README.md describes the protocol.

import cli
import net
import shared_state
import tasks
import server/listener
import ./geometry { millimetre }
import ./state { Setup, Shared, State }
import ./talk

type TableSize = Int where 100 <= it <= 10_000
type BladeLife = Int where 1 <= it <= 1_000_000_000
type Speed = Int where 1 <= it <= 1_000_000

data Options is cli.Cli {
  listen: net.Address,       // where callers connect
  bed: TableSize = 2_000,    // the bed's length, in millimetres
  width: TableSize = 1_600,  // the cloth's width, in millimetres
  blade: BladeLife = 500,    // how many metres a blade cuts before it's dull
  speed: Speed = 1,          // how many times faster than a real table to run
}

// The exit code is 2 for a bad option, and 1 for any other failure.
fn main() {
  options = cli.read<Options>("cutter")
  setup = Setup {
    width: options.width * millimetre,
    bed: options.bed * millimetre,
    blade_life: options.blade * 1_000 * millimetre,
    speed: options.speed,
  }

  with Shared = shared_state.new(State(setup, Clock.monotonic())) {
    has_listened = listener.serve(
      options.listen.host,
      options.listen.port,
      talk.options,
      port => Console.line("listening on {options.listen.line_with_port(port)}"),
      connection => talk.handle_connection(edit connection),
      talk.send_goodbye,
    )
    if not has_listened { tasks.quit(1) }
  }
}
