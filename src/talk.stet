// Handles one connection. A change gets its reply only once it's on disk.
import error
import net
import server/listener
import ./airfield { Airfield }
import ./protocol { Command, ParseError, Request }
import ./reports
import ./state

const max_line_size = 1_024

pub const options: listener.Options = listener.Options {
  idle_timeout: forever,  // A panel may be quiet all night. TCP keepalive drops a dead one.
  request_read_timeout: 30s,
  shutdown_timeout: 4s,
}

pub fn handle_connection(edit connection: listener.Connection) {
  loop {
    connection.mark_idle()  // A shutdown doesn't wait for a connection that is between requests.
    line = connection.read_line(max_line_size)
    reply = respond(protocol.parse(line)) catch e {
      match e {
        // The caller may be speaking another protocol, so its later lines mustn't run as commands.
        ParseError(:unknown) => return connection.send("ERR unknown\n")
        ParseError(reason) => "ERR {reason.name}"
        error.Error(failure) => {
          Log.line("can't save a change: {failure}")
          return connection.send("ERR down\n")
        }
      }
    }

    connection.send("{reply}\n")
  }
}

fn respond(request: Request) -> Text {
  match request {
    :query(query) => return reports.answer(state.current(), query)
    :command(command) => state.change(airfield => obey(edit airfield, command))
  }

  "OK"
}

fn obey(edit airfield: Airfield, command: Command) {
  match command {
    :select(direction) => airfield.select(direction)
    :report_visibility(visibility) => airfield.report_visibility(visibility)
    :add_outage(outage) => airfield.add_outage(outage)
    :clear_outage(outage) => airfield.clear_outage(outage)
  }
}

// The listener calls this whenever a connection ends, unless handle_connection returned normally.
pub fn send_goodbye(socket: net.Conn, reason: listener.EndReason) {
  match reason {
    :full => _ = Net.write(socket, "ERR full\n")
    :too_long => _ = Net.write(socket, "ERR long\n")
    :draining | :idle | :stopped(_) | :closed | :aborted => {}
  }
}
