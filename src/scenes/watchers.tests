// The events that follow WATCH.
import tasks
import server/scenarios { set_disk_fault, wait, write_bytes, write_bytes_until }
import ./helpers {
  both_closed, both_marginal, command, event_with, events, is_dropped_within, send, token,
  with_server,
}

with scenarios

test "a watcher who has been quiet for hours is told of each change, and can still send commands" {
  with_server(() => {
    expect send("electrician", "WATCH").lines() == ["OK", event_with("")]
    wait(3h, jumps: 10)

    command("tower", ["SELECT 09"])
    wait(3s)
    command("tower", ["FAIL LAMP south 9", "FAIL LAMP south 9", "FAIL LAMP south 10"])
    expect events("electrician") == [
      event_with("runway=09 state=ramping"),
      event_with("runway=09 state=usable"),
      event_with("runway=09 state=usable dark=1 {both_marginal}"),
      event_with("runway=09 state=unusable dark=2 {both_closed}"),
    ]
    expect send("electrician", "REPAIRS 09") == "OK 1\nREPAIR LAMP south 10"
  })
}

test "a second WATCH repeats the status, and doesn't double the events" {
  with_server(() => {
    for _ in 0..2 {
      expect send("watcher", "WATCH").lines() == ["OK", event_with("")]
    }

    command("tower", ["VISIBILITY 800"])
    expect events("watcher") == [event_with("visibility=800 brightness=4")]
  })
}

test "after changes that race, a watcher's last event is the true status" {
  with_server(() => {
    _ = send("electrician", "WATCH")
    simulate(only: [], () => {
      _ = tasks.map_index(3, i => command("panel-{i}", ["FAIL LAMP center {i + 1}"]))
    })

    expect events("electrician").last() == send("tower", "STATUS").replace("OK", "EVENT")
  })
}

test "a watcher is warned when a tighter limit makes the runway marginal" {
  with_server(() => {
    _ = send("electrician", "WATCH")
    command("workshop", ["SIGNIN {token}", "LIMIT approach27 0 1"])
    expect events("electrician") == [event_with("27=marginal")]
  })
}

test "a watcher that's partway through a line is still warned" {
  with_server(() => {
    _ = send("electrician", "WATCH")
    _ = write_bytes("electrician", "REPAIRS", 1s)
    command("tower", ["FAIL LAMP south 9"])
    expect events("electrician") == [event_with("dark=1 {both_marginal}")]
  })
}

test "a warning doesn't wait for the watcher's own commands to be saved" {
  with_server(() => {
    command("tower", ["SELECT 09"])
    wait(3s)
    _ = send("tower", "WATCH")

    // These take 20 seconds to save, and the supply fails near the start.
    set_disk_fault(:slow(1s))
    reports = List.filled_by(20, index => "VISIBILITY {index + 1}\n").join("")
    _ = write_bytes("tower", reports, 100ms)
    command("electrician", ["FAIL SUPPLY a"])
    wait(1s)
    expect events("tower").any(event => event.starts_with("EVENT runway=09 state=unusable"))
  })
}

// Enough reports of the visibility for their events to fill a connection that nobody reads.
const flood_size = 1_200

fn flood_with_changes() {
  requests = List.filled_by(flood_size, index => "VISIBILITY {index + 1}\n").join("")
  replies = "OK\n".repeat(flood_size)
  expect write_bytes_until("tower", requests, 10s, reply => reply.bytes() == replies).bytes()
    == replies
}

test "a watcher that stops reading holds nobody up, and skips to the latest status" {
  with_server(() => {
    _ = send("stalled", "WATCH")
    flood_with_changes()

    _ = send("reading", "WATCH")
    command("tower", ["SELECT 09", "FAIL LAMP south 9"])
    wait(3s)
    latest =
      event_with("runway=09 state=usable visibility=1200 brightness=4 dark=1 {both_marginal}")
    expect events("reading").last() == latest

    backlog = events("stalled")
    expect backlog.size < flood_size and backlog.last() == latest
    expect backlog.count(event => event.contains("runway=09")) == 1
  })
}

test "a watcher whose connection stays full for a minute is dropped" {
  with_server(() => {
    _ = send("stalled", "WATCH")
    flood_with_changes()
    wait(65s)
    expect is_dropped_within("stalled", "", 1s)
  })
}

test "an event waits for the end of a listing that's held up partway" {
  with_server(() => {
    listing = send("tower", "LAMPS center") + "\n"
    command("electrician", ["SIGNIN {token}"])
    _ = send("electrician", "WATCH")

    // The slow save keeps the replies back until this caller has stopped reading. They're more than
    // the connection can hold.
    set_disk_fault(:slow(1s))
    requests = "LIMIT north 5 1\n" + "LAMPS center\n".repeat(200)
    expect write_bytes("electrician", requests, 100ms).bytes().is_empty()
    set_disk_fault(:ok)
    wait(2s)
    command("tower", ["VISIBILITY 100"])

    event = event_with("visibility=100") + "\n"
    received = write_bytes("electrician", "", 1s).bytes().utf8_lossy()
    earlier = received.cut_text(event).0.count(listing)
    expect 0 < earlier < 200
    expect received == "OK\n" + listing.repeat(earlier) + event + listing.repeat(200 - earlier)
  })
}
