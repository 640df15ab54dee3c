// These tests run the real main on a simulated network, disk and clock.
import tasks
import server/scenarios {
  checkpoint, power_loss, send_sigterm, set_disk_fault, start, wait, write_bytes,
}

with scenarios

fn with_server(scenario: fn()) {
  scenarios.run(main, settings: ["--listen", "127.0.0.1:8090"], scenario)
}

// Sends a request on the named connection, which stays open. Returns the reply, which is empty if
// there wasn't one.
fn send(connection: Str, request: Str) -> Text {
  write_bytes(connection, "{request}\n", 10s).bytes().utf8_lossy().trim_end()
}

// Sends requests that all have to be accepted.
fn command(connection: Str, requests: [Str]) {
  for request in requests { expect send(connection, request) == "OK" }
}

// Returns one field of the reply to STATUS.
fn status(field: Str) -> Text {
  reply = send("status", "STATUS")
  reply.words().filter_map(word => word.strip_prefix("{field}=")).join(" ")
}

// Returns the steps of a row's two circuits, as in "3 3", from a reply to CIRCUITS.
fn steps_in(listing: Str, row: Str) -> Text {
  lines = listing.lines().filter(line => line.starts_with("{row} "))
  lines.filter_map(line => line.words().get(2)?.trim_prefix("step=")).join(" ")
}

fn steps(row: Str) -> Text { steps_in(send("status", "CIRCUITS"), row) }

// ## Brightness

test "the visibility sets the brightness, and survives a power failure" {
  with_server(() => {
    expect status("brightness") == "5"
    command("tower", ["VISIBILITY 2000"])
    expect status("brightness") == "3"

    power_loss()
    start([])
    expect send("after", "STATUS").contains("visibility=2000 brightness=3")
  })
}

test "circuits ramp up a step at a time, follow the visibility, and ramp down" {
  with_server(() => {
    command("tower", ["VISIBILITY 2000", "SELECT 09"])
    var seen = List.filled_by(25, _ => steps("north"))
    seen.dedup()
    expect seen.last_items(3) == ["1 1", "2 2", "3 3"]
    expect steps("approach09") == "3 3" and steps("approach27") == "0 0"

    command("tower", ["VISIBILITY 300"])
    wait(1s)
    expect steps("center") == "5 5"

    command("tower", ["SELECT off"])
    wait(2500ms)
    expect send("tower", "CIRCUITS").count("step=0") == 14
  })
}

test "while two panels fight over the direction, both approaches are never on" {
  with_server(() => {
    command("tower", ["SELECT 09"])
    wait(1s)
    simulate(only: [], () => {
      _ = tasks.map(["09", "27"], direction => command(direction, ["SELECT {direction}"]))
    })

    command("tower", ["SELECT 27"])
    for _ in 0..55 {
      listing = send("status", "CIRCUITS")
      expect steps_in(listing, "approach09") == "0 0" or steps_in(listing, "approach27") == "0 0"
    }

    expect steps("approach09") == "0 0" and steps("approach27") == "5 5"
  })
}

// ## Failures

test "a failed supply darkens every other lamp at once, and a repaired one ramps up again" {
  with_server(() => {
    command("tower", ["SELECT 09"])
    wait(3s)
    command("tower", ["FAIL SUPPLY b", "FAIL LAMP north 3", "FAIL REGULATOR south a"])
    expect steps("north") == "5 0" and steps("south") == "0 0"
    expect send("tower", "CIRCUITS").contains("south a step=0 target=0 supply=ok regulator=failed")
    expect send("tower", "LAMPS north").lines()[..4] == [
      "OK 31",
      "north 1 lit circuit=a east=0 north=24",
      "north 2 unpowered circuit=b east=60 north=24",
      "north 3 failed circuit=a east=120 north=24",
    ]
    expect send("tower", "LAMPS approach27").contains("29 off circuit=a east=2670 north=0")

    command("tower", ["REPAIR SUPPLY b"])
    expect steps("north") is "5 0" | "5 1"
    wait(2500ms)
    expect steps("north") == "5 5" and steps("south") == "0 5"
  })
}

// ## Connections

test "a bad argument is refused, and a line that isn't a command closes the connection" {
  with_server(() => {
    expect send("tower", "VISIBILITY fog") == "ERR range"
    reply = write_bytes("tower", "HELLO\nVISIBILITY 9000\n", 1s)
    expect reply.bytes() == "ERR unknown\n" and reply.is_closed()
    expect send("long", "VISIBILITY {"0".repeat(2_000)}9") == "ERR long"
    expect status("visibility") == "0"
  })
}

test "a change that can't be saved isn't confirmed or shown" {
  with_server(() => {
    set_disk_fault(:error)
    expect send("tower", "VISIBILITY 9000") == "ERR down"
    expect status("visibility") == "0"
  })
}

test "a shutdown doesn't wait for an idle panel" {
  with_server(() => {
    command("tower", ["VISIBILITY 9000"])
    since = checkpoint()
    send_sigterm()
    expect since.exit_codes() == [0]
    expect checkpoint().at - since.at < 1_000
  })
}
