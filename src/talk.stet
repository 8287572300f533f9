// Handles one connection: it reads each line, parses it, and sends the reply.
import net
import server/listener
import ./owner
import ./protocol
import ./replies
import ./state { database }

const max_line_size = 1_024

pub const options: listener.Options = listener.Options {
  idle_timeout: 30m,  // A crew may have a long way to ski between two points.
  request_read_timeout: 60s,
  shutdown_timeout: 4s,
}

pub fn handle_connection(edit connection: listener.Connection) {
  loop {
    connection.mark_idle()  // A shutdown doesn't wait for a connection that is between requests.
    line = connection.read_line(max_line_size) catch :closed {
      if connection.buffered_size() == 0 { fail listener.EndReason.closed }

      // What's left may have been cut off, so it isn't run, but the client may still be reading.
      return connection.send("{replies.of_rejection(:incomplete)}\n")
    }

    reply = respond(line) catch reason {
      // The client may be speaking another protocol, so its later lines mustn't run as commands.
      if reason is :unknown { return connection.send("{replies.of_rejection(reason)}\n") }
      replies.of_rejection(reason)
    }

    connection.send("{reply}\n")
    connection.flush()  // The next request may wait for the disk, and this reply shouldn't.
  }
}

// A query reads what the owner has saved so far, so it needn't wait in line behind the reports.
fn respond(line: [u8]) -> Text {
  match protocol.parse(line) {
    :report(report) => replies.of_outcome(owner.submit(report))
    :status(id) => replies.of_progress(database.state().progress(id))
    :points(id) => replies.of_points(database.state().points(id))
    :history(id, number) => replies.of_points(database.state().history(id, number))
    :finished(after) => replies.of_rows(database.state().rows_after(after))
  }
}

// The listener calls this whenever a connection ends, unless handle_connection returned normally.
pub fn send_goodbye(socket: net.Conn, reason: listener.EndReason) {
  match reason {
    :full => _ = Net.write(socket, "ERR busy the server has too many connections\n")
    :too_long => _ = Net.write(socket, "ERR long a line has at most {max_line_size} bytes\n")
    :draining | :idle | :stopped(_) | :closed | :aborted => {}
  }
}
