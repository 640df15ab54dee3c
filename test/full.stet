// Fills the built server with callers. It's given few file descriptors, so that doesn't take many.
import exec
import net
import settings
import tasks
import ./panels { Panel, start_server }

const max_files = 128

// Returns none if the server is full.
fn admit(port: net.Port) -> Panel? {
  var panel = Panel(port)
  reply = panel.send("REPAIRS 09")
  if reply == "OK 0" { return panel }
  if reply != "ERR full" { panic("a new caller got {reply}") }

  extra = panel.read() catch :closed { return none }
  panic("a caller that was turned away also got {extra}")
}

fn is_admitted_soon(port: net.Port) -> Bool {
  for _ in 0..100 {
    if admit(port) is not none { return true }
    _ = tasks.sleep(100ms)
  }

  false
}

fn main() {
  port = settings.port("PORT") else panic("PORT isn't set")
  server =
    start_server(port, [exec.ResourceLimit { resource: :files, soft: max_files, hard: max_files }])
  var callers = List<Panel>()
  while admit(port) is some(caller) {
    callers.push(caller)
    if callers.size > max_files { panic("the server never filled up") }
  }

  // Those who got in keep their places, and their changes can still be saved.
  for index, edit caller in callers { caller.ask("VISIBILITY {index}", "OK") }

  _ = callers.pop() else panic("nobody got in")
  if not is_admitted_soon(port) { panic("a caller left, and its place wasn't freed") }
  if exec.stop(server, :term, 10s) is not :exited(0) { panic("the server didn't stop cleanly") }
}
