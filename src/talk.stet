// Handles one connection: it reads each line, parses it, and sends the reply.
import cores
import net
import shared_state
import tasks
import server/listener
import ./machine { Machine }
import ./preview { preview }
import ./protocol
import ./state { Reply, Shared }

const max_line_size = 65_536  // The largest outline takes about 38,000 bytes.

pub const options: listener.Options = listener.Options {
  idle_timeout: 10m,
  request_read_timeout: 30s,
  shutdown_timeout: 4s,
  memory_per_connection: 2 * max_line_size,
  // START WHOLE checks all of a job's outlines in one request, which can outlast the default limit.
  limits: tasks.Limits { cpu: :per_slice(forever) },
}

pub fn handle_connection(edit connection: listener.Connection) {
  // No request gets around the machine's rules by making a new one.
  claim never uses Machine.new

  // Only a line that was read up to its newline is run.
  claim before respond(line) { last listener.Connection.read_line returned line }
  claim never uses shared_state.change except [respond]

  loop {
    connection.mark_idle()  // A shutdown doesn't wait for a connection that is between requests.
    line = connection.read_line(max_line_size) catch reason {
      if reason is :closed | :idle | :draining { refuse_unfinished_line(edit connection) }
      fail reason
    }

    reply = respond(line) catch refusal {
      // The caller may be speaking another protocol, so its later lines mustn't run as commands.
      if refusal.code is :unknown { return connection.send("{refusal.reply()}\n") }
      :line(refusal.reply())
    }

    match reply else continue {
      :line(text) => connection.send("{text}\n")
      :windows(job, mode) => {
        // Judging a job again can take seconds, and other callers needn't wait for it.
        text = cores.compute(() => ("OK {preview(job, mode)}") catch refusal { refusal.reply() })
          else return
        connection.send("{text}\n")
      }
      :drawing(snapshot) => {
        connection.reserve_memory(snapshot.memory_to_draw())

        // A large drawing takes long enough to hold up other callers. It's none only if this
        // connection is being ended.
        svg = cores.compute(() => snapshot.svg()) else return
        connection.send("OK {svg.size + 1}\n{svg}\n")
      }
    }
  }
}

fn respond(line: [u8]) -> Reply? {
  // No draft is dropped, since the table's run up to now would go with it, and be done over.
  claim if fails { shared_state.change never called }

  request = try protocol.parse(line)
  shared_state.change(Shared, (state, _) => {
    state.handle(request, Clock.monotonic()) catch refusal { Reply.line(refusal.reply()) }
  })
}

// Tells the caller of a line that will never get its newline. It isn't run, since an outline that
// was cut short looks like a whole one.
fn refuse_unfinished_line(edit connection: listener.Connection) {
  // The listener allows a byte over the limit, in case that's the start of a CR LF.
  line = connection.buffered().strip_suffix("\r") else connection.buffered()
  if line.has('\n') { return }  // A shutdown ran out of time for lines that were finished.
  if line.size > max_line_size { fail listener.EndReason.too_long }
  if protocol.is_blank_or_comment(line) { return }
  connection.send("ERR syntax the line has no newline at its end, so it wasn't run\n")
  connection.flush()
  connection.mark_idle()  // Otherwise the connection would be reset, as if the reply weren't whole.
}

pub fn send_goodbye(socket: net.Conn, reason: listener.EndReason) {
  match reason {
    :full => _ = Net.write(socket, "ERR busy the server is full\n")
    :too_long => _ = Net.write(socket, "ERR too_big a line may have {max_line_size} bytes\n")
    :draining | :idle | :stopped(_) | :closed | :aborted => {}
  }
}
