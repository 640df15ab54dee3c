// Handles one connection. A change gets its reply only once it's on disk.
import error
import net
import server/config
import server/listener
import ./airfield { Airfield }
import ./changes
import ./hang_up { Leftovers }
import ./protocol { ParseError, Query, Request }
import ./reports
import ./schedule { Refusal }
import ./sign_in { Electrician }
import ./state

const max_line_size = 1_024

pub const options: listener.Options = listener.Options {
  idle_timeout: forever,  // A panel may be quiet all night. TCP keepalive drops a dead one.
  request_read_timeout: 30s,
  shutdown_timeout: 4s,
  memory_per_connection: 2 * hang_up.read_ahead_size,  // Its buffer grows by doubling.
}

// What a connection remembers between requests.
type Session { electrician: Electrician? = none, watch: Watch = :off }

type Watch =
  | off
  | starting            // The caller has just sent WATCH, and is owed the status as it stands.
  | told(status: Text)  // This is the last status that it was sent.

// What came of a line. Any change has been saved by now, and what's left is to tell the caller.
type Outcome =
  | done
  | asked(Query)
  | refused(word: Text)
  | closing(word: Text)  // The lines after this one aren't obeyed.

type Denial =
  | denied  // Only the electrician may do that.
  | token   // The token is wrong.

pub fn handle_connection(edit connection: listener.Connection, tokens: config.Tokens) {
  // Answers and events change nothing, so the claims on `carry_out` cover all that a caller does.
  claim never uses state.change except [Session.carry_out]

  var session = Session {}
  word = session.converse(edit connection, tokens) catch reason {
    var leftovers = hang_up.take_over(connection, reason)
    return session.obey_leftovers(edit leftovers, connection.socket, tokens)
  }

  connection.send("ERR {word}\n")
}

// ## While the caller is there

// Replies to each line, until one gets an error that closes the connection. Returns its word.
fn Session.converse(
  edit self,
  edit connection: listener.Connection,
  tokens: config.Tokens,
) -> Text {
  loop {
    line = @next_line(edit connection)
    reply: Text = match @obey_line(line, connection.socket, tokens) {
      :done => "OK"
      :asked(query) => reports.answer(state.current(), query)
      :refused(word) => "ERR {word}"
      :closing(word) => return word
    }

    hang_up.read_ahead(edit connection)
    send_now(edit connection, reply)
  }
}

// `send` alone holds text back behind requests that have already arrived, and each of those may
// wait for the disk.
fn send_now(edit connection: listener.Connection, text: Str) {
  connection.send("{text}\n")
  connection.flush()
}

// Waits for a request, and meanwhile sends a watcher each new status. One that falls behind skips
// to the latest, so it holds nobody up.
fn Session.next_line(edit self, edit connection: listener.Connection) -> List<u8> {
  connection.mark_idle()  // A shutdown doesn't wait for a connection that is between requests.
  if @watch is :off { return connection.read_line(max_line_size) }

  loop {
    airfield = state.current()
    status = reports.status(airfield)
    if not (@watch is :told(last) and last == status) {
      send_now(edit connection, "EVENT {status}")
      connection.mark_idle()
      @watch = :told(status)
    }

    news = state.watch_for_change(airfield) catch e {
      Log.line("can't watch the airfield: {e}")
      fail listener.EndReason.aborted
    }

    return connection.read_line_or(max_line_size, news.key, () => news.is_due()) else continue
  }
}

// ## Once it has hung up

// The lines that it left have the same effect as if it had stayed. But nothing is sent, and no
// answer is worked out.
fn Session.obey_leftovers(
  edit self,
  edit leftovers: Leftovers,
  socket: net.Conn,
  tokens: config.Tokens,
) {
  loop {
    line = leftovers.read_line(max_line_size)
    if @obey_line(line, socket, tokens) is :closing(_) { return }
  }
}

// ## One line

fn Session.obey_line(edit self, line: [u8], socket: net.Conn, tokens: config.Tokens) -> Outcome {
  @carry_out(protocol.parse(line), socket, tokens) catch e {
    match e {
      // The caller may be speaking another protocol, so its later lines mustn't run as commands.
      ParseError(:unknown) => :closing("unknown")
      ParseError(reason) => :refused(reason.name)
      Denial(:denied) => :refused("denied")
      Denial(:token) => :closing("token")
      Refusal(reason) => :refused(reason.name)
      error.Error(failure) => {
        Log.line("can't save a change: {failure}")
        :closing("down")
      }
    }
  }
}

fn Session.carry_out(
  edit self,
  request: Request,
  socket: net.Conn,
  tokens: config.Tokens,
) -> Outcome {
  // A change is confirmed only once the store has accepted it, and other requests change nothing.
  claim if request is :query(_) | :watch | :sign_in(_) {
    state.change never called
  } else {
    if succeeds { state.change returned _ }
  }

  // A tag comes off only when the electrician asks for that very one.
  claim before Airfield.untag(_, _, circuit) {
    request == :electrician_change(:untag(circuit)) and (old @electrician) is not none
  }

  // A failure is cleared only when the electrician reports that very repair.
  claim before Airfield.repair(_, _, fault) {
    request == :electrician_change(:repair(fault)) and (old @electrician) is not none
  }

  // A limit changes only when the electrician asks for that very one.
  claim before Airfield.set_limit(_, _, setting) {
    request == :electrician_change(:set_limit(setting)) and (old @electrician) is not none
  }

  claim before Airfield.remove_limit(_, _, row, from) {
    request == :electrician_change(:remove_limit(row, from)) and (old @electrician) is not none
  }

  // An inspection starts or moves only as the electrician asks, and ends only when someone asks.
  claim before Airfield.inspect(_, _, row) {
    request == :electrician_change(:inspect(row)) and (old @electrician) is not none
  }

  claim before Airfield.end_inspection(_) { request == :open_change(:end_inspection) }

  // A new airfield would have no tags. The exception is for the store, and not for these closures.
  claim never uses Airfield.new except [state.change, state.current]

  match request {
    :query(query) => return :asked(query)
    :watch => @watch = :starting
    :sign_in(token) => @electrician = sign_in.verify(socket, token, tokens) else fail Denial.token
    :open_change(change) => state.change(airfield => changes.obey_anyone(edit airfield, change))
    :electrician_change(change) => {
      electrician = @electrician else fail Denial.denied
      state.change(airfield => changes.obey_electrician(edit airfield, electrician, change))
    }
  }

  :done
}

// The listener calls this whenever a connection ends, unless handle_connection returned normally.
pub fn send_goodbye(socket: net.Conn, reason: listener.EndReason) {
  match reason {
    :full => _ = Net.write(socket, "ERR full\n")
    :too_long => _ = Net.write(socket, "ERR long\n")
    :draining | :idle | :stopped(_) | :closed | :aborted => {}
  }
}
