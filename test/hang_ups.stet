// Sends batches to the built server and hangs up, since only a real system shows what's left to
// read after a reset. Its path is in PROGRAM, and a free port in PORT.
import exec
import net
import settings
import tasks
import ./panels { Panel, start_server }

fn send_and_hang_up(port: net.Port, requests: [Text], is_reset: Bool) {
  socket = net.connect("127.0.0.1", port)
  if is_reset { Net.reset_on_close(socket) }
  socket.add(requests.map(request => "{request}\r\n").join(""))
}

fn wait_for_status(edit tower: Panel, part: Str) {
  for _ in 0..600 {
    if tower.send("STATUS").contains(part) { return }
    _ = tasks.sleep(50ms)
  }

  panic("the status never had{part}: {tower.send("STATUS")}")
}

// A caller that closes only its sending side still reads its replies. This needs a new airfield,
// and leaves it as it was.
fn send_and_stop_sending(port: net.Port, edit tower: Panel) {
  var caller = Panel(port)
  caller.send_last("FAIL LAMP north 1\nREPAIR LAMP north 1\nSTATUS\nFAIL LAMP north 2")
  status = "OK runway=off state=off visibility=0 brightness=5 09=marginal 27=marginal dark=1"
    + " min09=0 min27=0"
  replies = caller.read_to_end()
  if replies != ["OK", "ERR denied", status] { panic("the caller got {replies}") }
  tower.ask("STATUS", status)

  var electrician = Panel(port)
  electrician.ask("SIGNIN {panels.token}", "OK")
  electrician.ask("REPAIR LAMP north 1", "OK")
}

// Each batch has 60 lines of the greatest length.
fn fail_and_repair_a_row(port: net.Port, edit tower: Panel, is_reset: Bool) {
  for (opening, verb, dark) in [("WATCH", "FAIL", 59), ("SIGNIN {panels.token}", "REPAIR", 0)] {
    requests = [opening] + List.filled_by(59, index => "{verb} LAMP center {index + 1}")
    send_and_hang_up(port, requests.map(request => request.pad_end(1_024)), is_reset)
    wait_for_status(edit tower, " dark={dark} ")
  }
}

fn main() {
  port = settings.port("PORT") else panic("PORT isn't set")
  server = start_server(port)
  var tower = Panel(port)
  send_and_stop_sending(port, edit tower)
  for is_reset in [false, true] { fail_and_repair_a_row(port, edit tower, is_reset) }

  // Many callers hang up at once, and each has its report behind a run of queries.
  _ = tasks.map_index(59, index => {
    requests = List.filled(59, Text("REPAIRS 09")) + ["FAIL LAMP center {index + 1}"]
    send_and_hang_up(port, requests, is_reset: index % 2 == 1)
  })

  wait_for_status(edit tower, " dark=59 ")
  if exec.stop(server, :term, 10s) is not :exited(0) { panic("the server didn't stop cleanly") }
}
