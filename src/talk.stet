// Handles one connection: it reads each line, parses it, and sends the reply.
import cores
import net
import shared_state
import tasks
import server/listener
import ./machine { Machine }
import ./preview { preview }
import ./protocol
import ./refusal { Refusal }
import ./state { Reply, Shared }

const max_line_size = 65_536  // The largest outline takes about 38,000 bytes.

// By the time that a reply can't be sent, any hang-up has already arrived. So this wait can be
// short, and it only runs out for a caller who is still connected.
const hang_up_wait = 100ms

// Taking a line moves all the bytes behind it, so a larger read would make short lines slow.
const left_behind_read_size = 4_096

pub const options: listener.Options = listener.Options {
  idle_timeout: 10m,
  request_read_timeout: 30s,
  shutdown_timeout: 4s,
  // Otherwise a busy listener takes callers who have hung up to have given up, and turns them away.
  accept_queue_timeout: forever,
  memory_per_connection: 2 * max_line_size,
  // START WHOLE checks all of a job's outlines in one request, which can outlast the default limit.
  limits: tasks.Limits { cpu: :per_slice(forever) },
}

pub fn handle_connection(edit connection: listener.Connection) {
  // No request gets around the machine's rules by making a new one.
  claim never uses Machine.new

  // Only a line that was read up to its newline is run.
  claim before respond(line) {
    last listener.Connection.read_line returned line or last take_line returned some(line)
  }

  claim never uses shared_state.change except [respond]

  loop {
    connection.mark_idle()  // A shutdown doesn't wait for a connection that is between requests.
    line = connection.read_line(max_line_size) catch reason {
      if reason is :closed | :idle | :draining { refuse_unfinished_line(edit connection) }
      if reason is :aborted { run_lines_left_behind(connection) }
      fail reason
    }

    reply = respond(line) catch refusal { return connection.send(reply_line(refusal)) }
    send_reply(edit connection, reply else continue) catch reason {
      run_lines_left_behind(connection)
      fail reason
    }
  }
}

// Runs one line, and returns its reply or its refusal, or none if it's blank or a comment. It only
// fails with a refusal that ends the connection.
fn respond(line: [u8]) -> Reply? {
  // No draft is dropped, since the table's run up to now would go with it, and be done over.
  claim if fails { shared_state.change never called }

  parsed = protocol.parse(line) catch refusal {
    // The caller may be speaking another protocol, so its later lines mustn't run as commands.
    if refusal.code is :unknown { fail refusal }
    return :line(refusal.reply())
  }

  request = try parsed
  shared_state.change(Shared, (state, _) => {
    state.handle(request, Clock.monotonic()) catch refusal { Reply.line(refusal.reply()) }
  })
}

fn reply_line(refusal: Refusal) -> Text { "{refusal.reply()}\n" }

fn send_reply(edit connection: listener.Connection, reply: Reply) {
  match reply {
    :line(text) => connection.send("{text}\n")
    :windows(job, mode) => {
      // Judging a job again can take seconds, and other callers needn't wait for it.
      text = cores.compute(() => ("OK {preview(job, mode)}") catch refusal { refusal.reply() })
        else fail listener.EndReason.closed
      connection.send("{text}\n")
    }
    :drawing(snapshot) => {
      connection.reserve_memory(snapshot.memory_to_draw())

      // A large drawing takes long enough to hold up other callers. It's none only if this
      // connection is being ended.
      svg = cores.compute(() => snapshot.svg()) else fail listener.EndReason.closed
      connection.send("OK {svg.size + 1}\n{svg}\n")
    }
  }
}

// ## When a connection ends

// Once a reply can't be sent, the listener reads no more lines. If the caller has hung up, all that
// will ever arrive is here, so this reads it from the socket and runs it with no replies.
fn run_lines_left_behind(connection: listener.Connection) {
  hang_up = tasks.limit_waits(hang_up_wait, () => Net.wait_for_close(connection.socket))
  if hang_up is not :closed { return }

  var unread = copy connection.buffered()
  while tasks.yield_now() and not is_first_line_too_long(unread) {
    if take_line(edit unread) is some(line) {
      _ = respond(line) catch _ { return }
    } else if Net.read(connection.socket, edit unread, left_behind_read_size) is not :ok(_) {
      return
    }
  }
}

// This is the limit that `read_line` applies, whether or not the line has its newline yet.
fn is_first_line_too_long(unread: [u8]) -> Bool {
  without_cr(unread.cut('\n').0).size > max_line_size
}

// Removes the first line, if it has its newline, and returns it as `read_line` would.
fn take_line(edit unread: List<u8>) -> List<u8>? {
  claim (result is none) == not (old unread).has('\n')
  claim if result is some(line) {
    not line.has('\n')
      and (old unread == line + ['\n'] + unread or old unread == line + ['\r', '\n'] + unread)
  } else {
    unread == old unread
  }

  end = try unread.find('\n')
  line = copy without_cr(unread[..end])
  unread.remove_range(0, end + 1)
  line
}

// A line's size leaves out its CR LF, and so also a CR that may be the start of one.
fn without_cr(line: [u8]) -> [u8] { line.strip_suffix("\r") else line }

// Tells the caller of a line that will never get its newline. It isn't run, since an outline that
// was cut short looks like a whole one.
fn refuse_unfinished_line(edit connection: listener.Connection) {
  unread = connection.buffered()
  if unread.has('\n') { return }  // A shutdown ran out of time for lines that were finished.
  if is_first_line_too_long(unread) { fail listener.EndReason.too_long }
  if protocol.is_blank_or_comment(unread) { return }
  refusal = Refusal(:syntax, "the line has no newline at its end, so it wasn't run")
  connection.send(reply_line(refusal))
  connection.flush()
  connection.mark_idle()  // Otherwise the connection would be reset, as if the reply weren't whole.
}

pub fn send_goodbye(socket: net.Conn, reason: listener.EndReason) {
  refusal = match reason {
    :full => Refusal(:busy, "the server is full")
    :too_long => Refusal(:too_big, "a line may have {max_line_size} bytes")
    :draining | :idle | :stopped(_) | :closed | :aborted => return
  }

  _ = Net.write(socket, reply_line(refusal))
}
