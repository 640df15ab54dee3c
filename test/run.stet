// Runs the built server at its worst: each row has five limits, every lamp fails and every row is
// inspected while 200 panels watch, and then the server is killed. Its path is in PROGRAM, and a
// free port in PORT.
import exec
import net
import settings
import ./panels { Panel, start_server }

const rows: List<(Text, Int)> = [
  ("approach09", 30),
  ("threshold09", 12),
  ("north", 31),
  ("center", 59),
  ("south", 31),
  ("threshold27", 12),
  ("approach27", 30),
]

// The last of each row's limits excuses all but one of its lamps.
fn set_most_limits(port: net.Port) {
  var electrician = Panel(port)
  electrician.ask("SIGNIN {panels.token}", "OK")
  for (row, lamps) in rows {
    for level in 1..=4 {
      electrician.ask("LIMIT {row} {lamps - 5 + level} {lamps} FROM {2_500 * level - 1}", "OK")
    }
  }
}

fn inspect_each_row(port: net.Port, edit watchers: List<Panel>) {
  var electrician = Panel(port)
  electrician.ask("SIGNIN {panels.token}", "OK")
  for (row, _) in rows {
    electrician.ask("INSPECT {row}", "OK")
    for edit watcher in watchers {
      while not watcher.read().ends_with("dark=205 min09=none min27=none inspect={row}") {}
    }
  }
}

fn main() {
  port = settings.port("PORT") else panic("PORT isn't set")
  first = start_server(port)
  set_most_limits(port)
  var watchers = List<Panel>()
  for _ in 0..200 {
    var watcher = Panel(port)
    watcher.ask("WATCH", "OK")
    watchers.push(watcher)
  }

  var tower = Panel(port)
  tower.ask("SELECT 09", "OK")
  for (row, lamps) in rows {
    for number in 1..=lamps { tower.ask("FAIL LAMP {row} {number}", "OK") }
  }

  for edit watcher in watchers {
    while not watcher.read().ends_with("dark=205 min09=none min27=none") {}
  }

  inspect_each_row(port, edit watchers)
  _ = exec.stop(first, :kill, 10s)
  second = start_server(port)
  var electrician = Panel(port)
  status = electrician.send("STATUS")
  if not status.ends_with(" inspect=approach27") { panic("the inspection was lost: {status}") }

  electrician.ask("LIMITS", "OK 35")
  for _ in 0..35 { _ = electrician.read() }

  // In the best weather, each of the six rows needs one lamp.
  electrician.ask("REPAIRS 09 AT {Int.max_value()}", "OK 6")
  for _ in 0..6 { _ = electrician.read() }

  // Runway 09 has 175 lamps, and the limits let 22 of them stay dark.
  electrician.ask("REPAIRS 09", "OK 153")
  jobs = List.filled_by(153, _ => electrician.read())
  electrician.ask("SIGNIN {panels.token}", "OK")
  for job in jobs { electrician.ask(job, "OK") }

  electrician.ask("REPAIRS 09", "OK 0")
  if exec.stop(second, :term, 10s) is not :exited(0) { panic("the server didn't stop cleanly") }
}
