// Bad, long and slow lines, a disk that fails, and shutdown.
import server/scenarios { checkpoint, close, send_sigterm, set_disk_fault, wait, write_bytes }
import ./helpers {
  check_closes, check_stays_open, command, is_dropped_within, send, status, with_server,
}

with scenarios

test "a bad argument is refused, and a line that isn't a command closes the connection" {
  with_server(() => {
    expect send("tower", "VISIBILITY fog") == "ERR range"
    check_closes("tower", "HELLO\nVISIBILITY 9000", "ERR unknown")
    expect send("long", "VISIBILITY {"0".repeat(2_000)}9") == "ERR long"
    expect status("visibility") == "0"
  })
}

test "each command gets `args` for the wrong words, but one in lower case is unknown" {
  too_many = ["STATUS now", "ROWS north", "LIMITS north", "CIRCUITS north", "WATCH now"]
  too_few = "LAMPS REPAIRS SELECT VISIBILITY LIMIT UNLIMIT FAIL REPAIR SIGNIN TAG UNTAG INSPECT"
  with_server(() => {
    for request in too_many { check_stays_open("tower", [(request, "ERR args")]) }
    for request in too_few.words() { check_stays_open("tower", [(request, "ERR args")]) }

    check_closes("tower", "status", "ERR unknown")
  })
}

test "a reply doesn't wait for later commands to be saved" {
  with_server(() => {
    set_disk_fault(:slow(5s))
    reply = write_bytes("tower", "STATUS\nVISIBILITY 100\n", 1s)
    expect reply.bytes().starts_with("OK runway=off state=off visibility=0 ")
  })
}

test "a line may have 1,024 bytes, and no more" {
  with_server(() => {
    expect send("tower", "VISIBILITY 7".pad_end(1_024)) == "OK"
    expect send("tower", "VISIBILITY 8".pad_end(1_025)) == "ERR long"
    expect status("visibility") == "7"
  })
}

test "a line that has begun has 30 seconds to end, whatever else is sent in that time" {
  opening = each("STATUS", "WATCH")
  more = each("", "0")
  is_busy = each(false, true)
  with_server(() => {
    _ = send("slow", opening)
    wait(100s)
    expect not is_dropped_within("slow", "VISIBILITY 9", 1s)
    for number in 1..=3 {
      if is_busy { command("tower", ["FAIL LAMP center {number}"]) }
      expect not is_dropped_within("slow", more, 9s)
    }

    expect is_dropped_within("slow", "", 3s)
    expect status("visibility") == "0"
  })
}

test "a slow line that ends in time is obeyed, and the next has its own 30 seconds" {
  opening = each("STATUS", "WATCH")
  with_server(() => {
    _ = send("slow", opening)
    for part in ["VISIBILITY 9", "00\nFAIL LAMP north 1", "2\nFAIL LAMP south"] {
      expect not is_dropped_within("slow", part, 25s)
    }

    expect not is_dropped_within("slow", " 3\n", 100s)
    expect status("visibility") == "900" and status("dark") == "2"
  })
}

test "a line that's cut short by a hang-up isn't obeyed" {
  opening = each("STATUS", "WATCH")
  with_server(() => {
    _ = send("tower", opening)
    _ = write_bytes("tower", "VISIBILITY 9000", 1s)
    close("tower")
    wait(1s)
    expect status("visibility") == "0"
  })
}

test "a change that can't be saved isn't confirmed or shown" {
  with_server(() => {
    set_disk_fault(:error)
    expect send("tower", "VISIBILITY 9000") == "ERR down"
    expect status("visibility") == "0"
  })
}

test "a ramp that the disk holds up isn't called usable, and finishes once the disk has room" {
  with_server(() => {
    command("tower", ["SELECT 09"])
    set_disk_fault(:full)
    wait(10s)
    expect status("state") == "ramping"

    set_disk_fault(:ok)
    wait(10s)
    expect status("state") == "usable"
  })
}

test "a shutdown doesn't wait for an idle panel or a watcher" {
  with_server(() => {
    _ = send("electrician", "WATCH")
    command("tower", ["VISIBILITY 9000"])
    since = checkpoint()
    send_sigterm()
    expect since.exit_codes() == [0]
    expect checkpoint().at - since.at < 1_000
  })
}
