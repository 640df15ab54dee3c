// Starts the built server and talks to it, for the scripts in this folder.
import exec
import net
import server/listener

pub const token: Literal = "0123456789abcdef0123456789abcdef"

pub fn start_server(port: net.Port, limits: [exec.ResourceLimit] = []) -> exec.Child {
  program = Env.get("PROGRAM") else panic("PROGRAM isn't set")
  command = exec.any_program(program, ["--listen", "127.0.0.1:{port}"])
  tokens = exec.EnvVar { name: "ELECTRICIAN_TOKENS", value: "nikos:{token}" }
  options = exec.Start { output: :pipe, error: :inherit, limits, settings: [tokens] }
  :started(server) = exec.start(command, options) else panic("the server didn't start")
  if Exec.stream(server, :output)?.next() is none { panic("the server didn't start") }
  server
}

pub type Panel { socket: net.Conn, connection: listener.Connection }

pub fn Panel.new(port: net.Port) -> Panel {
  socket = net.connect("127.0.0.1", port)
  connection = listener.wrap_outgoing(socket.id(), 60s)
  Panel { socket, connection }
}

pub fn Panel.read(edit self) -> Text { @connection.read_line(1_024).utf8_lossy() }

// Returns each line that arrives until the server closes the connection.
pub fn Panel.read_to_end(edit self) -> List<Text> {
  var lines = List<Text>()
  loop {
    lines.push(@read() catch :closed { return lines })
  }
}

// Sends this in one write, and closes the sending side.
pub fn Panel.send_last(self, text: Str) {
  @socket.add(text)
  Net.shutdown(@socket)
}

pub fn Panel.send(edit self, request: Str) -> Text {
  @connection.send("{request}\n")
  @read()
}

pub fn Panel.ask(edit self, request: Str, expected: Str) {
  reply = @send(request)
  if reply != expected { panic("{request} got {reply}") }
}
