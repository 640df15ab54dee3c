// Keeps the lines that a caller leaves behind when it hangs up.
//
// A reply to a caller that has gone resets the connection, and the listener then refuses to read.
import net
import tasks
import server/listener { EndReason }

pub const read_ahead_size = 64 << 10

// Call this before each reply. Linux keeps unread input through a reset, but a system needn't.
// A caller that waits for each reply leaves the buffer empty, and so costs no system call here.
pub fn read_ahead(edit connection: listener.Connection) {
  while 0 < connection.buffered_size() < read_ahead_size
      and Net.peek(connection.socket) is :has_input {
    connection.fill_buffer() catch :closed { return }
  }
}

pub type Leftovers { socket: net.ConnId, unread: List<u8> }

// Takes over from a connection that has failed. If it failed for any reason but a hang-up, such as
// a time limit, this fails with that reason.
pub fn take_over(connection: listener.Connection, reason: EndReason) -> Leftovers fails EndReason {
  if reason is not :aborted or not has_hung_up(connection.socket) { fail reason }

  Leftovers { socket: connection.socket, unread: copy connection.buffered() }
}

// A caller that's dropped for not reading fails a write in the same way, but is still there.
fn has_hung_up(socket: net.Conn) -> Bool {
  tasks.limit_waits(1s, () => Net.wait_for_close(socket)) is :closed
}

// Reads as `Connection.read_line` does, and fails with `:closed` when no whole line is left.
pub fn Leftovers.read_line(edit self, max_bytes: Size) -> List<u8> fails EndReason {
  // Nothing here waits, so a long batch would otherwise hold up the other callers and the ramps.
  if not tasks.yield_now() { fail EndReason.aborted }

  loop {
    (start, rest) = @unread.cut('\n')
    line = copy (start.strip_suffix("\r") else start)
    if line.size > max_bytes { fail EndReason.too_long }
    if rest is not none {
      @unread.remove_range(0, start.size + 1)
      return line
    }

    :ok(count) = Net.read_some(@socket, edit @unread, max_bytes) else fail EndReason.closed
    if count == 0 { fail EndReason.closed }
  }
}
