// Handles one connection. A change gets its reply only once it's on disk.
import error
import net
import server/config
import server/listener
import ./airfield { Airfield }
import ./changes
import ./hang_up { Leftovers }
import ./protocol { ParseError, Request }
import ./reports
import ./schedule { Refusal }
import ./sign_in { Electrician }
import ./state

const max_line_size = 1_024

pub const options: listener.Options = listener.Options {
  idle_timeout: forever,  // A panel may be quiet all night. TCP keepalive drops a dead one.
  request_read_timeout: 30s,
  shutdown_timeout: 4s,
  memory_per_connection: 2 * hang_up.read_ahead_size,  // Its buffer grows by doubling.
}

// What a connection remembers between requests.
type Session {
  electrician: Electrician? = none,
  // The status that a watcher was last sent. It's none for other callers.
  last_event: Text? = none,
  // Once the caller has hung up, its lines come from here, and nothing more is sent.
  leftovers: Leftovers? = none,
}

type Denial =
  | denied  // Only the electrician may do that.
  | token   // The token is wrong.

pub fn handle_connection(edit connection: listener.Connection, tokens: config.Tokens) {
  var session = Session {}
  loop {
    line = session.next_line(edit connection)
    reply = session.respond(protocol.parse(line), connection.socket, tokens) catch e {
      match e {
        // The caller may be speaking another protocol, so its later lines mustn't run as commands.
        ParseError(:unknown) => return connection.send("ERR unknown\n")
        ParseError(reason) => "ERR {reason.name}"
        Denial(:denied) => "ERR denied"
        Denial(:token) => return connection.send("ERR token\n")
        Refusal(reason) => "ERR {reason.name}"
        error.Error(failure) => {
          Log.line("can't save a change: {failure}")
          return connection.send("ERR down\n")
        }
      }
    }

    session.send_reply(edit connection, reply)
  }
}

fn Session.send_reply(edit self, edit connection: listener.Connection, reply: Str) {
  if @leftovers is not none { return }
  {
    hang_up.read_ahead(edit connection)
    send_now(edit connection, reply)
  } catch reason {
    @leftovers = hang_up.take_over(connection, reason)
  }
}

// `send` alone holds text back behind requests that have already arrived, and each of those may
// wait for the disk.
fn send_now(edit connection: listener.Connection, text: Str) {
  connection.send("{text}\n")
  connection.flush()
}

fn Session.next_line(edit self, edit connection: listener.Connection) -> List<u8> {
  loop {
    if edit @leftovers is some(leftovers) { return leftovers.read_line(max_line_size) }
    return @wait_for_line(edit connection) catch reason {
      @leftovers = hang_up.take_over(connection, reason)
      continue
    }
  }
}

// Waits for a request, and meanwhile sends a watcher each new status. One that falls behind skips
// to the latest, so it holds nobody up.
fn Session.wait_for_line(edit self, edit connection: listener.Connection) -> List<u8> {
  connection.mark_idle()  // A shutdown doesn't wait for a connection that is between requests.
  if @last_event is none { return connection.read_line(max_line_size) }

  loop {
    airfield = state.current()
    status = reports.status(airfield)
    if @last_event != status {
      send_now(edit connection, "EVENT {status}")
      connection.mark_idle()
      @last_event = status
    }

    news = state.watch_for_change(airfield) catch e {
      Log.line("can't watch the airfield: {e}")
      fail listener.EndReason.aborted
    }

    return connection.read_line_or(max_line_size, news.key, () => news.is_due()) else continue
  }
}

fn Session.respond(edit self, request: Request, socket: net.Conn, tokens: config.Tokens) -> Text {
  // A change is confirmed only once the store has accepted it, and other requests change nothing.
  claim if request is :query(_) | :watch | :sign_in(_) {
    state.change never called
  } else {
    if succeeds { state.change returned _ }
  }

  // A tag comes off only when the electrician asks for that very one.
  claim before Airfield.untag(_, _, circuit) {
    request == :electrician_change(:untag(circuit)) and (old @electrician) is not none
  }

  // A failure is cleared only when the electrician reports that very repair.
  claim before Airfield.repair(_, _, fault) {
    request == :electrician_change(:repair(fault)) and (old @electrician) is not none
  }

  // A limit changes only when the electrician asks for that very one.
  claim before Airfield.set_limit(_, _, setting) {
    request == :electrician_change(:set_limit(setting)) and (old @electrician) is not none
  }

  claim before Airfield.remove_limit(_, _, row, from) {
    request == :electrician_change(:remove_limit(row, from)) and (old @electrician) is not none
  }

  // An inspection starts or moves only as the electrician asks, and ends only when someone asks.
  claim before Airfield.inspect(_, _, row) {
    request == :electrician_change(:inspect(row)) and (old @electrician) is not none
  }

  claim before Airfield.end_inspection(_) { request == :open_change(:end_inspection) }

  // A new airfield would have no tags. The exception is for the store, and not for these closures.
  claim never uses Airfield.new except [state.change, state.current]

  match request {
    // An answer can take some work, and a caller that has hung up won't read it.
    :query(query) => if @leftovers is none { return reports.answer(state.current(), query) }
    :watch => @last_event = ""  // This matches no status, so the first event follows at once.
    :sign_in(token) => @electrician = sign_in.verify(socket, token, tokens) else fail Denial.token
    :open_change(change) => state.change(airfield => changes.obey_anyone(edit airfield, change))
    :electrician_change(change) => {
      electrician = @electrician else fail Denial.denied
      state.change(airfield => changes.obey_electrician(edit airfield, electrician, change))
    }
  }

  "OK"
}

// The listener calls this whenever a connection ends, unless handle_connection returned normally.
pub fn send_goodbye(socket: net.Conn, reason: listener.EndReason) {
  match reason {
    :full => _ = Net.write(socket, "ERR full\n")
    :too_long => _ = Net.write(socket, "ERR long\n")
    :draining | :idle | :stopped(_) | :closed | :aborted => {}
  }
}
